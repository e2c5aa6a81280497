import test_tabs { css, open_tab }

with test_tabs

test "everything on the rail is labeled with its position" {
  tab = open_tab("/")
  expect tab.texts(css(".rail-labels text")).join(" ")
    == "Object 10.0 cm Lens A 30.0 cm Opening 1 36.0 cm limits the light "
      + "Lens B 62.0 cm Screen 86.0 cm"

  // The opening is at 60 + 360 × 1.08 across, and its edges are 15 × 2.6 from the axis.
  expect tab.attribute(css(".limiting .plate"), "d") == "M448.8 46V151M448.8 229V334"
}
