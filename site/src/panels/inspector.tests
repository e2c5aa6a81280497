// How a field reads what's typed is tested in entries.tests.
import test_tabs { css, open_tab }
import ../pointing { Pointer, at_pixel, click_at, drag }
import ../rules/units { cm, tenths }
import ../steps { choose_demo, fill_in, lens_rows, position_rows, reading }

with test_tabs

test "an entry goes to its own part when another is picked up" {
  tab = open_tab("/")
  tab.type("Focal length", "12")
  drag(tab, :carrier(620.0), :carrier(650.0))
  expect reading(tab, "Lens A focal point F") == "12.0 cm"
  expect (tab.value("Position"), tab.value("Focal length")) == ("65.0", "8.0")
}

test "an entry isn't lost when a finger picks up another part" {
  tab = open_tab("/")
  tab.type("Focal length", "12")
  drag(tab, :carrier(620.0), :carrier(720.0), using: :finger)
  expect reading(tab, "Lens A focal point F") == "12.0 cm" and tab.value("Position") == "72.0"
}

test "an entry isn't lost when a finger taps the distant tree" {
  tab = open_tab("/")
  choose_demo(tab, "Kepler's telescope")
  tab.type("Focal length", "33")
  click_at(tab, :units(20.0, 355.0), using: :finger)
  expect reading(tab, "Lens A focal point F′") == "33.0 cm" and tab.is_visible("Angular height")
}

test "an entry is kept, whatever is pressed next in the drawing" {
  set_time_limit(120s)
  (demo, pointer) =
    (each("Camera and its iris", "Kepler's telescope"), each(Pointer.finger, Pointer.mouse))
  tab = open_tab("/")
  choose_demo(tab, demo)
  for i in 0..tab.count(css("#bench .target")) {
    tab.click("Adjust Lens A")
    tab.type("Diameter", tenths(30 + i))
    (drawing, box) = (tab.bounding_box(css("#bench")), tab.bounding_boxes(css("#bench .target"))[i])
    middle = at_pixel(box.x + box.width / 2.0, box.y + box.height / 2.0, drawing)
    click_at(tab, middle, using: pointer)
    expect reading(tab, "Lens A upper rim") == cm(30 + i)
  }
}

test "a distant object is imaged at the focal point, and comes back to where it was" {
  tab = open_tab("/")
  tab.click("Adjust the object")
  tab.click("Far away, like a tree outside the window")
  fill_in(tab, "Angular height", "5")
  expect lens_rows(tab)[0]
    == "Lens A 10.0 cm infinite 10.0 cm at 40.0 cm real, inverted 0.87 cm tall – Yes"
  tab.click("Far away, like a tree outside the window")
  expect tab.value("Position") == "10.0"
}

test "an object comes back to the rail's zero if a part has since been moved behind its place" {
  tab = open_tab("/")
  tab.click("Adjust the object")
  tab.click("Far away, like a tree outside the window")
  tab.click("Adjust Lens A")
  fill_in(tab, "Position", "5.0")
  tab.click("Adjust the object")
  tab.click("Far away, like a tree outside the window")
  expect reading(tab, "Object position") == "0.0 cm" and reading(tab, "Lens A position") == "5.0 cm"
}

test "every part can be removed" {
  tab = open_tab("/")
  for name in ["Lens A", "Screen", "Lens B", "Opening 1"] {
    tab.click("Adjust {name}")
    tab.click("Remove {name}")
  }

  expect tab.is_visible("Add a lens, and its image will be listed here.")
  expect position_rows(tab).size == 1
}
