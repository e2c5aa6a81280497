import test_tabs { css, open_tab }
import ../steps { fill_in, lenses_on_rail }

with test_tabs

test "new lenses go in the widest gaps, until there are six" {
  tab = open_tab("/")
  for _ in 0..4 { tab.click("Add diverging lens") }
  expect lenses_on_rail(tab) == ["Lens E", "Lens A", "Lens F", "Lens C", "Lens B", "Lens D"]
  expect (tab.value("Position"), tab.value("Focal length")) == ("42.0", "-15.0")
  expect tab.is_disabled("Add converging lens") and tab.is_enabled("Add opening")
}

test "the rail can't be shortened from under a part" {
  tab = open_tab("/")
  tab.type("Rail length", "2 m rail")
  fill_in(tab, "Position", "180")
  tab.type("Rail length", "1 m rail")
  expect tab.is_visible("First slide everything to within 1 m.")
  expect tab.value("Rail length") == "long"
}
