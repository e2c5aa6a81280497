import test_tabs { css, open_tab }

with test_tabs

test "a printout has the drawing and the report, and no controls" {
  tab = open_tab("/")
  expect tab.is_visible("Demonstrations") and tab.is_visible("Add opening")
  tab.set_printing(true)
  expect not tab.is_visible("Demonstrations") and not tab.is_visible("Add opening")
  expect tab.is_visible(css("#bench")) and tab.is_visible("Bench positions")
}
