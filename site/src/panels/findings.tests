import test_tabs { css, open_tab }
import ../steps { fill_in }

test "the limit passes to another rim just where the page says that it will" with test_tabs {
  tab = open_tab("/")
  expect tab.texts(css("#findings :is(h2, p)")) == [
    "The final image is at 86.0 cm",
    "It's real, upright and 4.0 cm tall (2.00×). Could a screen catch it? Yes.",
    "Opening 1 limits the light",
    "The steepest ray to get through leaves the foot at 6.1°. "
      + "Widen Opening 1 past 4.2 cm, and Lens A takes over.",
  ]

  tab.click("Adjust Opening 1")
  fill_in(tab, "Diameter", "4.2")
  expect tab.is_visible("Lens A and Opening 1 limit the light equally")
  expect tab.texts(css(".limiting")) == ["A", "1"]
  fill_in(tab, "Diameter", "4.3")
  expect tab.is_visible("Lens A limits the light") and tab.texts(css(".limiting")) == ["A"]
}
