import test_tabs { css, open_blank_tab, open_tab }
import ../pointing { Pointer, at_pixel, click_at, drag }
import ../rules/helpers { bench_of }
import ../steps { choose_demo, fill_in, lens_rows, link_to, position_rows, reading }

with test_tabs

test "typed numbers are used exactly" {
  tab = open_tab("/")
  fill_in(tab, "Position", "25.3")
  fill_in(tab, "Focal length", "-5.1")
  fill_in(tab, "Diameter", "7")
  expect tab.is_visible("diverging, f = −5.1 cm, 7.0 cm across")
  expect lens_rows(tab)[0]
    == "Lens A −5.1 cm 15.3 cm −3.8 cm at 21.5 cm virtual, upright 0.50 cm tall 0.25× "
      + "No, the rays only seem to come from it"
}

test "a number may have trailing zeros" {
  tab = open_tab("/")
  fill_in(tab, "Focal length", "2.50")
  expect tab.is_visible("converging, f = 2.5 cm, 6.0 cm across")
  fill_in(tab, "Focal length", "-12.500")
  fill_in(tab, "Diameter", "0.20")
  expect tab.is_visible("diverging, f = −12.5 cm, 0.2 cm across")
}

test "every field goes by a number's value, however many zeros follow it" {
  set_time_limit(120s)
  (demo, thing, field, whole) = each(
    ("Two-lens relay", "the object", "Position", 7),
    ("Two-lens relay", "the object", "Height", 3),
    ("Kepler's telescope", "the object", "Angular height", 4),
    ("Two-lens relay", "Lens A", "Position", 20),
    ("Two-lens relay", "Lens A", "Focal length", -30),
    ("Two-lens relay", "Lens A", "Diameter", 5),
    ("Two-lens relay", "Opening 1", "Position", 40),
    ("Two-lens relay", "Opening 1", "Diameter", 1),
    ("Two-lens relay", "Screen", "Position", 90),
  )
  tab = open_tab("/")
  choose_demo(tab, demo)
  tab.click("Adjust {thing}")
  for tenth, zeros in [1, 0, 2, 30] {
    fill_in(tab, field, "{whole}.{tenth}{"0".repeat(zeros)}")
    tab.focus("Help")
    expect tab.value(field).to_float() == "{whole}.{tenth}".to_float()
  }

  for finer in ["55", "050", "5{"0".repeat(30)}1"] {
    fill_in(tab, field, "{whole}.{finer}")
    expect tab.is_visible("{field} goes in steps of 0.1.") and tab.value(field) == "{whole}.3"
    tab.click("Dismiss")
  }
}

test "a number that won't do is explained, and the field goes back" {
  (field, typed, kept, message) = each(
    ("Position", "36", "30.0", "Something else is already standing there."),
    ("Position", "5", "30.0", "Position has to be from 10.1 to 100.0 cm."),
    ("Focal length", "0", "10.0", "A focal point has to be at least 2.0 cm from its lens."),
    ("Focal length", "2.55", "10.0", "Focal length goes in steps of 0.1."),
    ("Focal length", "3,50", "10.0", "Focal length takes a plain number, such as 7.5."),
    ("Focal length", "1e20", "10.0", "Focal length has to be from −100.0 to 100.0 cm."),
    ("Diameter", "0", "6.0", "Diameter has to be from 0.1 to 10.0 cm."),
  )
  tab = open_tab("/")
  fill_in(tab, field, typed)
  expect tab.is_visible(message) and tab.value(field) == kept
}

test "each field shows its whole number, in a window of any width" {
  set_time_limit(120s)
  tab = open_blank_tab()
  if each(false, true) { tab.add_touch_screen() }
  tab.visit(link_to(bench_of([(1402, :lens(-1000, 100))])))
  tab.type("Picture height", "100.0")
  expect ["Position", "Focal length", "Diameter"].map(field => tab.value(field))
    == ["140.2", "-100.0", "10.0"]

  var widths: List<Int> = [360, 700, 768, 1024, 1100, 1280]
  for width in 370..1500 by 15 { widths.push(width) }

  for width in widths {
    tab.resize(width, 800)
    expect not tab.overflows_horizontally(css("input[role=spinbutton]"))
  }
}

test "a field that's left empty changes nothing" {
  tab = open_tab("/")
  tab.type("Position", "")
  tab.focus("Diameter")
  expect reading(tab, "Lens A position") == "30.0 cm" and tab.value("Position") == "30.0"
}

test "an entry goes to its own part when another is picked up" {
  tab = open_tab("/")
  tab.type("Focal length", "12")
  drag(tab, :carrier(620.0), :carrier(650.0))
  expect reading(tab, "Lens A focal point F") == "12.0 cm"
  expect (tab.value("Position"), tab.value("Focal length")) == ("65.0", "8.0")
}

test "an entry isn't lost when a finger picks up another part" {
  tab = open_tab("/")
  tab.type("Focal length", "12")
  drag(tab, :carrier(620.0), :carrier(720.0), using: :finger)
  expect reading(tab, "Lens A focal point F") == "12.0 cm" and tab.value("Position") == "72.0"
}

test "an entry isn't lost when a finger taps the distant tree" {
  tab = open_tab("/")
  choose_demo(tab, "Kepler's telescope")
  tab.type("Focal length", "33")
  click_at(tab, :units(20.0, 355.0), using: :finger)
  expect reading(tab, "Lens A focal point F′") == "33.0 cm" and tab.is_visible("Angular height")
}

test "an entry is kept, whatever is pressed next in the drawing" {
  set_time_limit(120s)
  (demo, pointer) =
    (each("Camera and its iris", "Kepler's telescope"), each(Pointer.finger, Pointer.mouse))
  tab = open_tab("/")
  choose_demo(tab, demo)
  for i in 0..tab.count(css("#bench .target")) {
    tab.click("Adjust Lens A")
    tab.type("Diameter", tenths(30 + i))
    (drawing, box) = (tab.bounding_box(css("#bench")), tab.bounding_boxes(css("#bench .target"))[i])
    middle = at_pixel(box.x + box.width / 2.0, box.y + box.height / 2.0, drawing)
    click_at(tab, middle, using: pointer)
    expect reading(tab, "Lens A upper rim") == cm(30 + i)
  }
}

test "a distant object is imaged at the focal point, and comes back to where it was" {
  tab = open_tab("/")
  tab.click("Adjust the object")
  tab.click("Far away, like a tree outside the window")
  fill_in(tab, "Angular height", "5")
  expect lens_rows(tab)[0]
    == "Lens A 10.0 cm infinite 10.0 cm at 40.0 cm real, inverted 0.87 cm tall – Yes"
  tab.click("Far away, like a tree outside the window")
  expect tab.value("Position") == "10.0"
}

test "every part can be removed" {
  tab = open_tab("/")
  for name in ["Lens A", "Screen", "Lens B", "Opening 1"] {
    tab.click("Adjust {name}")
    tab.click("Remove {name}")
  }

  expect tab.is_visible("Add a lens, and its image will be listed here.")
  expect position_rows(tab).size == 1
}
