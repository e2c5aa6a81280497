import test_tabs { BrowserTab, css, open_tab }
import ../pointing { drag, hold, point_at }
import ../rules/helpers { bench_of, short_bench }
import ../rules/parts { Object }
import ../steps { advice_in, choose_demo, fill_in, open_bench, reading, verdict }

with test_tabs

test "a lens's other place gives a sharp picture of another size" {
  tab = open_tab("/")
  tab.click("Adjust Lens B")

  // Image A is 36 cm from the screen, and 1/12 + 1/24 = 1/8 either way round.
  expect advice_in(tab) == ["Best focus on the screen from", "62.0 cm", "74.0 cm"]
  expect tab.attribute(css(".spot:last-child"), "cx") == "859.2"
  tab.click("Move to 74.0 cm")
  expect verdict(tab) == ["Sharp", "Upright, 1.0 cm tall."]
}

test "the screen is offered each image that it could catch" {
  tab = open_tab("/")
  tab.click("Adjust Screen")
  expect advice_in(tab) == ["Catches an image at", "50.0 cm", "86.0 cm"]
}

test "a magnifying glass has a place for a relaxed eye, and no image for a screen to catch" {
  tab = open_tab("/")
  choose_demo(tab, "Magnifying glass")
  tab.click("Adjust Lens A")
  expect advice_in(tab) == ["Best focus at infinity from", "60.0 cm"]
  tab.click("Add screen")
  expect reading(tab, "Screen position") == "100.0 cm"
  expect advice_in(tab) == ["There's no image to catch at a free place on the rail."]
}

test "a diverging lens alone has no place that sends the image to infinity" {
  tab = open_bench(short_bench([(300, :lens(-100, 40))]))
  tab.click("Adjust Lens A")
  expect advice_in(tab) == ["Moving this alone won't send the image to infinity."]
}

test "a drag clicks into a place that's in focus, unless Shift is held" {
  tab = open_tab("/")

  // The image is now 20 × 9 / 11 = 16.36 cm beyond the lens.
  fill_in(tab, "Focal length", "9")
  drag(tab, :carrier(860.0), :carrier(467.0))
  expect reading(tab, "Screen position") == "46.4 cm"
  tab.key_down("shift")
  drag(tab, :carrier(464.0), :carrier(468.0))
  expect reading(tab, "Screen position") == "46.8 cm"
}

test "the microscope's objective is offered the place where it suits a relaxed eye" {
  tab = open_tab("/")
  choose_demo(tab, "Microscope")

  // Image A has to be at Lens B's F, so u (260 - u) = 48 × 260, and u is 63.52 or 196.48 mm.
  // Or Lens A can be the eyepiece, 48 mm beyond an image at 895.4.
  expect advice_in(tab) == ["Best focus at infinity from", "40.4 cm", "53.6 cm", "94.3 cm"]
}

test "a short eyepiece has a place, though that falls between two millimeters" {
  // Image A is at 607.5 mm, and the eyepiece's F has to be on it.
  tab = open_bench(bench_of([(270, :lens(150, 40)), (900, :lens(50, 40))]))
  tab.click("Adjust Lens B")
  expect tab.is_visible("Move to 65.7 cm") or tab.is_visible("Move to 65.8 cm")
}

// The object is at 10 cm, so an exact focus needs the screen to be at 70 cm or beyond.
fn open_projector(screen: Int) -> BrowserTab {
  open_bench(bench_of([(300, :lens(150, 40)), (screen, :screen)], object: Object {}))
}

test "with no exact focus, a place that's sharp enough is offered" {
  tab = open_projector(699)
  expect advice_in(tab) == ["Sharp enough from", "40.0 cm"]
  expect tab.count(css(".spot")) == 1 and tab.attribute(css(".spot"), "cx") == "276"
  expect verdict(tab)[0] == "Blurred"
  tab.click("Move to 40.0 cm")
  expect tab.is_visible("Sharp") and tab.attribute("Move to 40.0 cm", "aria-pressed") == "true"
}

test "an exact focus comes first, and a place that's not sharp enough isn't offered" {
  expect advice_in(open_projector(700)) == ["Best focus on the screen from", "40.0 cm"]
  tab = open_projector(690)
  expect advice_in(tab) == ["Moving this alone won't focus the screen."]
  expect tab.count(css(".spot")) == 0
}

test "the object may be sharp enough from the very start of the rail" {
  tab = open_projector(598)
  tab.click("Adjust the object")
  expect advice_in(tab) == ["Sharp enough from", "0.0 cm"]
  tab.click("Move to 0.0 cm")
  expect tab.is_visible("Sharp")
}

test "the advice follows a drag of eleven parts on the long rail" {
  // The last lens's F is on the screen, so its image is a hair beyond that, wherever Lens A is.
  tab = open_bench(bench_of([
    (200, :lens(-1000, 100)), (600, :lens(-1000, 100)), (700, :lens(-1000, 100)),
    (900, :lens(-1000, 100)), (1000, :lens(-1000, 100)), (1980, :lens(20, 100)),
    (150, :opening(100)), (400, :opening(100)), (800, :opening(100)), (1100, :opening(20)),
    (2000, :screen),
  ]))

  hold(tab, :carrier(200.0), :carrier(220.0))
  for along in 240..=500 by 20 { point_at(tab, :carrier(F64(along))) }
  expect reading(tab, "Lens A position") == "50.0 cm"
  expect advice_in(tab) == ["Sharp enough from", "0.1 cm"]
}
