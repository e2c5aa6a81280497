import test_tabs { css, open_tab }
import ./steps { carrier, choose_demo, fill_in, hold, point, reading, slide }

with test_tabs

test "a whole drag is one step to undo, and a click is none" {
  tab = open_tab("/")
  slide(tab, 620.0, 620.0)
  expect tab.is_disabled("Undo")
  hold(tab, (620.0, carrier), (660.0, carrier))
  point(tab, 700.0, carrier)
  tab.pointer_up()
  tab.click("Undo")
  expect reading(tab, "Lens B position") == "62.0 cm" and tab.is_disabled("Undo")
  tab.click("Redo")
  expect reading(tab, "Lens B position") == "70.0 cm"
}

test "opening a demonstration can be undone, hint and all" {
  tab = open_tab("/")
  fill_in(tab, "Position", "25")
  choose_demo(tab, "Microscope")
  expect tab.texts(css("#hint strong")) == ["Microscope."]
  tab.click("Undo")
  expect tab.value("Position") == "25.0" and tab.texts(css("#hint strong")) == ["Two-lens relay."]
  tab.click("Remove Lens A")
  expect tab.count(css("#hint strong")) == 0
}

test "the bench is still there after a reload" {
  tab = open_tab("/")
  fill_in(tab, "Position", "25")
  tab.reload()
  expect tab.value("Position") == "25.0"
}

test "a tab follows another, and can't undo its work" {
  (first, second) = (open_tab("/"), open_tab("/"))
  fill_in(first, "Position", "25")
  fill_in(second, "Focal length", "12")
  expect (second.value("Position"), first.value("Focal length")) == ("25.0", "12.0")
  expect reading(first, "Lens A position") == "25.0 cm"
  expect first.is_disabled("Undo")
}

test "the page works when its storage is damaged or full" {
  tab = open_tab("/")
  tab.store(:local, "bench", "nonsense")
  tab.reload()
  tab.set_storage_full(true)
  fill_in(tab, "Position", "25")
  expect reading(tab, "Lens A position") == "25.0 cm"
}

test "a bench that a demonstration replaced can still be had after a reload" {
  tab = open_tab("/")
  fill_in(tab, "Focal length", "12.3")
  choose_demo(tab, "Microscope")
  tab.reload()
  expect tab.stored_keys(:local).any(key => (tab.stored(:local, key) else "").contains("[123,60]"))
}
