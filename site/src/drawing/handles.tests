import test_tabs { BrowserTab, css, open_tab }
import ../rules/helpers { bench_of, short_bench }
import ../rules/parts { Object }
import ../steps { choose_demo, fill_in, lenses_on_rail, open_bench, place_of, reading }

with test_tabs

// In the drawing's units. A window is 1280 pixels wide, and the drawing 1230.
const pixel = 1200.0 / 1230.0

// A height at which a plate or a post is clear of the arrows and the focal points.
const low = 322.0

fn pull(tab: BrowserTab, from: (F64, F64), to: (F64, F64), by_finger: Bool = false) {
  if by_finger {
    tab.finger_down(css("#bench"), from.0, from.1)
    tab.finger_move(css("#bench"), to.0, to.1)
    tab.finger_up()
  } else {
    tab.point_at(css("#bench"), from.0, from.1)
    tab.pointer_down()
    tab.point_at(css("#bench"), to.0, to.1)
    tab.pointer_up()
  }
}

fn x_of(tab: BrowserTab, name: Str) -> F64 { place_of(tab, "{name} position").0 }

fn pull_left(tab: BrowserTab, name: Str, by_finger: Bool = false) {
  x = x_of(tab, name)
  pull(tab, (x, low), (x - 60.0 * pixel, low), by_finger: by_finger)
}

fn click_at(tab: BrowserTab, x: F64, y: F64) { pull(tab, (x, y), (x, y)) }

fn selected(tab: BrowserTab) -> Text { tab.texts(css("#inspector h2")).join("") }

fn iris_near_its_lens() -> BrowserTab {
  tab = open_tab("/")
  choose_demo(tab, "Camera and its iris")
  fill_in(tab, "Position", "59")
  tab
}

test "an iris that's near its lens is dragged by its plate, whichever was selected" {
  set_time_limit(120s)
  tab = iris_near_its_lens()
  tab.click(each("Adjust Opening 1", "Adjust Lens A"))
  pull_left(tab, "Opening 1", by_finger: each(false, true))
  expect reading(tab, "Opening 1 position") == "53.5 cm"
  expect reading(tab, "Lens A position") == "60.0 cm"
}

test "after a click on that plate, the arrow keys and Delete go to the iris" {
  tab = iris_near_its_lens()
  tab.focus(each("Adjust Opening 1", "Lens A position"))
  click_at(tab, x_of(tab, "Opening 1"), low)
  tab.press("left")
  expect reading(tab, "Opening 1 position") == "58.5 cm"
  tab.press("delete")
  expect lenses_on_rail(tab) == ["Lens A"] and not tab.is_visible("Opening 1 position")
}

test "the iris is narrowed by its own arrows, beside a lens that's as wide" {
  tab = iris_near_its_lens()
  tab.click("Adjust Lens A")
  fill_in(tab, "Diameter", "3")
  (x, y) = place_of(tab, "Opening 1 upper rim")
  pull(tab, (x, y), (x, y + 20.0 * pixel))
  expect reading(tab, "Opening 1 upper rim") == "1.5 cm"
  expect reading(tab, "Lens A upper rim") == "3.0 cm"
}

test "the candle is dragged by its post, beside a selected lens" {
  tab = open_bench(bench_of([(125, :lens(100, 40))], object: Object {}))
  pull_left(tab, "Object")
  expect reading(tab, "Object position") == "0.0 cm"
  expect reading(tab, "Lens A position") == "12.5 cm"
}

fn lenses_in_contact() -> BrowserTab {
  open_bench(short_bench([(400, :lens(100, 40)), (401, :lens(-200, 40))]))
}

test "of two lenses in contact, the selected one is dragged" {
  (name, a, b) = each(("Lens A", "34.5 cm", "40.1 cm"), ("Lens B", "40.0 cm", "34.5 cm"))
  tab = lenses_in_contact()
  tab.click("Adjust {name}")
  pull_left(tab, "Lens A")
  expect reading(tab, "Lens A position") == a and reading(tab, "Lens B position") == b
}

test "a click beside two lenses in contact selects the one on that side" {
  (name, offset) = each(("Lens A", -8.0), ("Lens B", 8.0))
  tab = lenses_in_contact()
  tab.click("Adjust the object")
  click_at(tab, x_of(tab, name) + offset * pixel, low)
  expect selected(tab) == name
}
