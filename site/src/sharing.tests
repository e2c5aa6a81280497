import test_tabs { open_tab }
import ./steps { choose_demo, fill_in, lens_rows, reading }

with test_tabs

test "a link opens the same bench in another browser, once" {
  home = open_tab("/")
  choose_demo(home, "Kepler's telescope")
  home.click("Copy a link to this bench")
  (_, some(fragment)) = (home.copied() else "").cut('#') else panic("a link was copied")

  school = open_tab("/#{fragment}", browser: "school")
  expect lens_rows(school) == lens_rows(home)
  school.click("Undo")
  expect school.is_visible("The final image is at 86.0 cm")
  fill_in(school, "Position", "25")
  school.reload()
  expect reading(school, "Lens A position") == "25.0 cm"
}

test "a link that was cut short leaves the bench alone" {
  tab = open_tab("/#bench=%7B%22rail")
  expect tab.is_visible("That link is damaged, so your own bench has been kept.")
  expect tab.is_visible("The final image is at 86.0 cm")
}

test "a link leaves the page at its own address, and not at the top of its site" {
  expect open_tab("/optics.html#bench=%7B%22rail").address() == "/optics.html"
}
