import test_tabs { BrowserTab, css, open_tab, role }
import ./pointing { hold, let_go, point_at }
import ./steps { box_lens, boxed, choose_demo, lens_rows, lenses_on_rail, reading }

with test_tabs

test "Delete removes the selected part, but not while a field is being edited" {
  tab = open_tab("/")
  tab.press_in("Position", "delete")
  expect lens_rows(tab).size == 2
  tab.press_in("Lens B position", "delete")
  expect tab.is_visible("The final image is at 50.0 cm")
  tab.press("ctrl+z")
  expect lens_rows(tab).size == 2
  tab.press("ctrl+shift+z")
  expect lens_rows(tab).size == 1
}

test "Delete does nothing in the box or in an open menu, and still works in the drawing" {
  tab = open_tab("/")
  box_lens(tab, "Lens B")
  tab.click("Adjust Lens A")
  if each(true, false) {
    tab.focus("Remove Lens B from the box")
  } else {
    tab.click("Demonstrations")
  }

  tab.press("delete")
  expect lenses_on_rail(tab) == ["Lens A"] and boxed(tab) == ["Lens B 8.0 cm 10.0 cm"]
  tab.press("escape")
  tab.press_in("Lens A position", "delete")
  expect lenses_on_rail(tab) == [] and boxed(tab) == ["Lens B 8.0 cm 10.0 cm"]
}

// Lens A is selected, Lens B is in the box, and there's an earlier bench.
fn with_box_and_both_menus() -> BrowserTab {
  tab = open_tab("/")
  box_lens(tab, "Lens B")
  choose_demo(tab, "Two-lens relay")
  box_lens(tab, "Lens B")
  tab.click("Adjust Lens A")
  tab
}

test "wherever Tab goes, Delete removes the selected part, except from a field or the box" {
  set_time_limit(120s)
  tab = with_box_and_both_menus()

  // This goes round the page from the drawing's end to its start.
  var idle = List<Text>()
  tab.focus("Adjust the object")
  loop {
    tab.press("tab")
    if tab.count(css(":focus")) == 0 { continue }
    stop = tab.name_of(css(":focus"))
    if stop == "Object position" { break }

    tab.press("delete")
    if lenses_on_rail(tab) == ["Lens A"] {
      idle.push(stop)
    } else {
      tab.press("ctrl+z")
      tab.focus(stop)
    }
  }

  expect idle == [
    "Position", "Focal length", "Diameter", "Picture height", "Way up", "Lenses in the box",
    "Put back Lens B", "Remove Lens B from the box", "Rail length",
  ]
}

test "Delete does nothing on any item of any menu, until that's closed" {
  set_time_limit(120s)
  tab = with_box_and_both_menus()
  expect tab.count(css("[aria-haspopup]")) == 2
  menu = each("Demonstrations", "Earlier benches")
  if each(true, false) { tab.click(menu) } else { tab.press_in(menu, "enter") }
  for _ in 0..=tab.count(role(:menuitem)) {
    tab.press("delete")
    expect lenses_on_rail(tab) == ["Lens A"] and tab.is_visible(role(:menu))
    tab.press("down")
  }

  tab.press("escape")
  tab.press("delete")
  expect lenses_on_rail(tab) == []
}

test "the keyboard stays in a box that's been emptied, where undo works and Delete doesn't" {
  tab = with_box_and_both_menus()
  tab.press_in("Remove Lens B from the box", "enter")
  tab.press("delete")
  expect lenses_on_rail(tab) == ["Lens A"] and boxed(tab) == []
  tab.press("ctrl+z")
  expect boxed(tab) == ["Lens B 8.0 cm 10.0 cm"]
}

test "a part that's removed in the middle of a drag comes back to where it stood" {
  tab = open_tab("/")
  hold(tab, :carrier(620.0), :carrier(700.0))
  tab.press("delete")
  point_at(tab, :carrier(780.0))
  let_go(tab)
  expect lens_rows(tab).size == 1
  tab.press("ctrl+z")
  point_at(tab, :carrier(800.0))
  expect reading(tab, "Lens B position") == "62.0 cm"
}

test "the help opens and closes" {
  tab = open_tab("/")
  if each(true, false) { tab.press("?") } else { tab.click("Help") }
  expect tab.is_visible(role(:dialog))
  tab.click("Close")
  expect not tab.is_visible(role(:dialog))
}
