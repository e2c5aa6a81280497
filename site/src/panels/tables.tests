import test_tabs { css, open_tab }
import ../rules/helpers { full_bench, short_bench }
import ../steps { lens_rows, open_bench, position_rows }

test "the report gives each image and each position" with test_tabs {
  tab = open_tab("/")
  expect lens_rows(tab) == [
    "Lens A 10.0 cm 20.0 cm 20.0 cm at 50.0 cm real, inverted 2.0 cm tall 1.00× Yes",
    "Lens B 8.0 cm 12.0 cm 24.0 cm at 86.0 cm real, upright 4.0 cm tall 2.00× Yes",
  ]

  // The beam is 3 cm wide at the opening, which is 14 cm from the first image. The lenses are 20
  // and 12 cm from that, so there it's 4.29 and 2.57 cm wide.
  expect position_rows(tab) == [
    "Object 10.0 cm – 2.0 cm tall starts here",
    "Lens A 30.0 cm 20.0 cm converging, f = 10.0 cm, 6.0 cm across fills 71% of its width",
    "Opening 1 36.0 cm 6.0 cm 3.0 cm across fills it, and is limited by it",
    "Lens B 62.0 cm 26.0 cm converging, f = 8.0 cm, 10.0 cm across fills 26% of its width",
    "Screen 86.0 cm 24.0 cm white card ends here",
  ]
}

test "six lenses are listed as light meets them, with words for each infinity" with test_tabs {
  tab = open_bench(full_bench())
  expect tab.texts(css("#lenses thead th")).join(" | ")
    == "Lens | Focal length | Object distance | Image distance | Image | Kind | Size | "
      + "Magnification | Could a screen catch it?"
  expect lens_rows(tab) == [
    "Lens D 10.0 cm 10.0 cm infinite at infinity upright 11.3° tall – No, the rays leave parallel",
    "Lens A 15.0 cm infinite 15.0 cm at 35.0 cm real, inverted 3.0 cm tall 1.50× Yes",
    "Lens F 7.5 cm 15.0 cm 15.0 cm at 65.0 cm real, upright 3.0 cm tall 1.50× "
      + "No, Lens B gets the light first",
    "Lens B −10.0 cm −5.0 cm 10.0 cm at 70.0 cm real, upright 6.0 cm tall 3.00× Yes",
    "Lens E 30.1 cm 30.0 cm almost infinite almost at infinity virtual, upright 11.3° tall – "
      + "No, the rays leave almost parallel",
    "Lens C 40.0 cm almost infinite 40.2 cm at 160.2 cm real, inverted 8.0 cm tall 4.01× Yes",
  ]
}

test "an image that's inside the next lens can't be caught, and nor can that lens's"
    with test_tabs {
  tab = open_bench(short_bench([(300, :lens(100, 40)), (500, :lens(50, 40))]))
  expect lens_rows(tab) == [
    "Lens A 10.0 cm 20.0 cm 20.0 cm at 50.0 cm real, inverted 2.0 cm tall 1.00× "
      + "No, it's inside Lens B",
    "Lens B 5.0 cm 0.0 cm 0.0 cm at 50.0 cm inverted 2.0 cm tall 1.00× No, it's inside Lens B",
  ]
}

test "no heading puts the rows in another order" with test_tabs {
  tab = open_bench(full_bench())
  for table in ["#lenses", "#positions"] {
    rows = tab.texts(css("{table} tbody tr"))
    expect tab.count(css("{table} thead button")) == 0
    for column in 1..=tab.count(css("{table} thead th")) {
      tab.click(css("{table} thead th:nth-child({column})"))
      expect tab.texts(css("{table} tbody tr")) == rows
    }
  }
}
