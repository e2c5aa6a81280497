import test_tabs { css, open_tab }
import ../steps { fill_in, reading, slide }

with test_tabs

test "a lens's other place gives a sharp picture of another size" {
  tab = open_tab("/")
  tab.click("Adjust Lens B")

  // Image A is 36 cm from the screen, and 1/12 + 1/24 = 1/8 either way round.
  expect tab.texts(css("#advice button")) == ["62.0 cm", "74.0 cm"]
  expect tab.attribute(css(".spot:last-child"), "cx") == "859.2"
  tab.click("Move to 74.0 cm")
  expect tab.texts(css("#screen :is(.badge, p)")) == ["Sharp", "Upright, 1.0 cm tall."]
}

test "a drag clicks into a place that's in focus, unless Shift is held" {
  tab = open_tab("/")

  // The image is now 20 × 9 / 11 = 16.36 cm beyond the lens.
  fill_in(tab, "Focal length", "9")
  slide(tab, 860.0, 467.0)
  expect reading(tab, "Screen position") == "46.4 cm"
  tab.key_down("shift")
  slide(tab, 464.0, 468.0)
  expect reading(tab, "Screen position") == "46.8 cm"
}
