import test_tabs { css, open_tab }
import ../rules/helpers { bench_of }
import ../steps { fill_in, findings_in, open_bench }

test "the limit passes to another rim just where the page says that it will" with test_tabs {
  tab = open_tab("/")
  expect findings_in(tab) == [
    "The final image is at 86.0 cm",
    "It's real, upright and 4.0 cm tall (2.00×). Could a screen catch it? Yes.",
    "Opening 1 limits the light",
    "The steepest ray to get through leaves the foot at 6.1°. "
      + "Widen Opening 1 past 4.2 cm, and Lens A takes over.",
  ]

  tab.click("Adjust Opening 1")
  fill_in(tab, "Diameter", "4.2")
  expect tab.is_visible("Lens A and Opening 1 limit the light equally")
  expect tab.texts(css(".limiting")) == ["A", "1"]
  fill_in(tab, "Diameter", "4.3")
  expect tab.is_visible("Lens A limits the light") and tab.texts(css(".limiting")) == ["A"]
}

test "the final image loses its position once it's over 20 m away, on either side" with test_tabs {
  // With u = 300, v = 300 f / (300 - f).
  (focal, place, description, catching) = each(
    (
      295,
      "at 1800.0 cm",
      "real, inverted and 118.0 cm tall (59.0×)",
      "Yes, past the end of the rail",
    ),
    (
      296,
      "almost at infinity",
      "real, inverted and 3.8° tall",
      "No, the rays leave almost parallel",
    ),
    (300, "at infinity", "upright and 3.8° tall", "No, the rays leave parallel"),
    (
      304,
      "almost at infinity",
      "virtual, upright and 3.8° tall",
      "No, the rays leave almost parallel",
    ),
    (
      305,
      "at −1800.0 cm",
      "virtual, upright and 122.0 cm tall (61.0×)",
      "No, the rays only seem to come from it",
    ),
  )
  tab = open_bench(bench_of([(300, :lens(focal, 50))]))
  expect findings_in(tab)[..2]
    == ["The final image is {place}", "It's {description}. Could a screen catch it? {catching}."]
}
