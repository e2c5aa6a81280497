import test_tabs { open_tab, role }
import ./steps { box_lens, boxed, carrier, hold, lens_rows, lenses_on_rail, point, reading }

with test_tabs

test "Delete removes the selected part, but not while a field is being edited" {
  tab = open_tab("/")
  tab.press_in("Position", "delete")
  expect lens_rows(tab).size == 2
  tab.press_in("Lens B position", "delete")
  expect tab.is_visible("The final image is at 50.0 cm")
  tab.press("ctrl+z")
  expect lens_rows(tab).size == 2
  tab.press("ctrl+shift+z")
  expect lens_rows(tab).size == 1
}

test "Delete does nothing in the box or in an open menu, and still works in the drawing" {
  tab = open_tab("/")
  box_lens(tab, "Lens B")
  tab.click("Adjust Lens A")
  if each(true, false) {
    tab.focus("Remove Lens B from the box")
  } else {
    tab.click("Demonstrations")
  }

  tab.press("delete")
  expect lenses_on_rail(tab) == ["Lens A"] and boxed(tab) == ["Lens B 8.0 cm 10.0 cm"]
  tab.press("escape")
  tab.press_in("Lens A position", "delete")
  expect lenses_on_rail(tab) == [] and boxed(tab) == ["Lens B 8.0 cm 10.0 cm"]
}

test "a part that's removed in the middle of a drag comes back to where it stood" {
  tab = open_tab("/")
  hold(tab, (620.0, carrier), (700.0, carrier))
  tab.press("delete")
  point(tab, 780.0, carrier)
  tab.pointer_up()
  expect lens_rows(tab).size == 1
  tab.press("ctrl+z")
  point(tab, 800.0, carrier)
  expect reading(tab, "Lens B position") == "62.0 cm"
}

test "the help opens and closes" {
  tab = open_tab("/")
  if each(true, false) { tab.press("?") } else { tab.click("Help") }
  expect tab.is_visible(role(:dialog))
  tab.click("Close")
  expect not tab.is_visible(role(:dialog))
}
