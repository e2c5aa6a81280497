import json
import test_tabs { open_tab }
import ./rules/demos { Demo }
import ./steps { choose_demo, fill_in, lens_rows, reading }

with test_tabs

test "a link opens the same bench in another browser, once" {
  home = open_tab("/")
  choose_demo(home, "Kepler's telescope")
  home.click("Copy a link to this bench")
  (_, some(fragment)) = (home.copied() else "").cut('#') else panic("a link was copied")

  school = open_tab("/#{fragment}", browser: "school")
  expect lens_rows(school) == lens_rows(home)
  school.click("Undo")
  expect school.is_visible("The final image is at 86.0 cm")
  fill_in(school, "Position", "25")
  school.reload()
  expect reading(school, "Lens A position") == "25.0 cm"
}

test "a link that was cut short leaves the bench alone" {
  tab = open_tab("/#bench=%7B%22rail")
  expect tab.is_visible("That link is damaged, so your own bench has been kept.")
  expect tab.is_visible("The final image is at 86.0 cm")
}

test "a link leaves the page at its own address, and not at the top of its site" {
  expect open_tab("/optics.html#bench=%7B%22rail").address() == "/optics.html"
}

// A test can't serve the page from a folder, so a file's name and a query stand in for one.
test "wherever the page is served, it stays there, and so do the links that it copies" {
  home = each("/", "/index.html", "/ray%20optics.html") + each("", "?page=7&room=a%26b")
  linked = each(Demo.relay, Demo.kepler).bench()
  fragment = each("", "#bench=", "#bench={json.encode(linked).percent_encode()}")
  tab = open_tab(home + fragment)
  expect tab.address() == home

  choose_demo(tab, "Microscope")
  tab.click("Copy a link to this bench")
  expect tab.address() == home and (tab.copied() else "").cut('#').0.ends_with(home)
}
