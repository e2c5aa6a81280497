import test_tabs { css, open_tab }

with test_tabs

test "a printout has the drawing and the report, and no controls" {
  tab = open_tab("/")
  expect tab.is_visible("Demonstrations") and tab.is_visible("Add opening")
  tab.set_printing(true)
  expect not tab.is_visible("Demonstrations") and not tab.is_visible("Add opening")
  expect tab.is_visible(css("#bench")) and tab.is_visible("Bench positions")
}

test "the page fits a phone, where only the drawing scrolls sideways" {
  tab = open_tab("/")
  tab.resize(360, 800)
  expect not tab.overflows_horizontally(css("html"))
}

test "nothing that's clicked or typed makes the page panic" {
  set_time_limit(120s)
  open_tab("/").run_random_steps(80)
}
