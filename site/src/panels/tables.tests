import test_tabs { css, open_tab }

test "the report gives each image and each position" with test_tabs {
  tab = open_tab("/")
  expect tab.texts(css("#lenses tbody tr")) == [
    "Lens A 10.0 cm 20.0 cm 20.0 cm at 50.0 cm real, inverted 2.0 cm tall 1.00× Yes",
    "Lens B 8.0 cm 12.0 cm 24.0 cm at 86.0 cm real, upright 4.0 cm tall 2.00× Yes",
  ]

  // The beam is 3 cm wide at the opening, which is 14 cm from the first image. The lenses are 20
  // and 12 cm from that, so there it's 4.29 and 2.57 cm wide.
  expect tab.texts(css("#positions tbody tr")) == [
    "Object 10.0 cm – 2.0 cm tall starts here",
    "Lens A 30.0 cm 20.0 cm converging, f = 10.0 cm, 6.0 cm across fills 71% of its width",
    "Opening 1 36.0 cm 6.0 cm 3.0 cm across fills it, and is limited by it",
    "Lens B 62.0 cm 26.0 cm converging, f = 8.0 cm, 10.0 cm across fills 26% of its width",
    "Screen 86.0 cm 24.0 cm white card ends here",
  ]
}
