import random
import test_tabs { BrowserTab, css, open_tab, role }
import ./pointing { drag, hold, let_go, point_at }
import ./rules/helpers { bench_of }
import ./steps { choose_demo, fill_in, link_to, open_bench, position_rows, reading }

with test_tabs

test "a whole drag is one step to undo, and a click is none" {
  tab = open_tab("/")
  drag(tab, :carrier(620.0), :carrier(620.0))
  expect tab.is_disabled("Undo")
  hold(tab, :carrier(620.0), :carrier(660.0))
  point_at(tab, :carrier(700.0))
  let_go(tab)
  tab.click("Undo")
  expect reading(tab, "Lens B position") == "62.0 cm" and tab.is_disabled("Undo")
  tab.click("Redo")
  expect reading(tab, "Lens B position") == "70.0 cm"
}

test "opening a demonstration can be undone, hint and all" {
  tab = open_tab("/")
  fill_in(tab, "Position", "25")
  choose_demo(tab, "Microscope")
  expect tab.texts(css("#hint strong")) == ["Microscope."]
  tab.click("Undo")
  expect tab.value("Position") == "25.0" and tab.texts(css("#hint strong")) == ["Two-lens relay."]
  tab.click("Remove Lens A")
  expect tab.count(css("#hint strong")) == 0
}

test "the bench is still there after a reload" {
  tab = open_tab("/")
  fill_in(tab, "Position", "25")
  tab.reload()
  expect tab.value("Position") == "25.0"
}

test "a tab follows another, and can't undo its work" {
  (first, second) = (open_tab("/"), open_tab("/"))
  fill_in(first, "Position", "25")
  fill_in(second, "Focal length", "12")
  expect (second.value("Position"), first.value("Focal length")) == ("25.0", "12.0")
  expect reading(first, "Lens A position") == "25.0 cm"
  expect first.is_disabled("Undo")
}

test "the page works when its storage is damaged or full" {
  tab = open_tab("/")
  tab.store(:local, "bench", "nonsense")
  tab.reload()
  tab.set_storage_full(true)
  fill_in(tab, "Position", "25")
  expect reading(tab, "Lens A position") == "25.0 cm"
}

test "a bench that a demonstration replaced can still be had after a reload" {
  tab = open_tab("/")
  fill_in(tab, "Focal length", "12.3")
  choose_demo(tab, "Microscope")
  tab.reload()
  go_back_to(tab, 0)
  expect tab.value("Focal length") == "12.3"

  // It's listed once, and the demonstrations that weren't changed aren't listed at all.
  choose_demo(tab, "Projector")
  expect listed_benches(tab) == ["4 parts, f = 12.3 at 30.0, 8.0 at 62.0 cm"]
}

test "an earlier bench is listed with its lenses' positions, in the light's order" {
  tab = open_bench(bench_of([(800, :lens(100, 40)), (200, :lens(-150, 40)), (900, :screen)]))
  choose_demo(tab, "Projector")
  expect listed_benches(tab) == ["3 parts, f = −15.0 at 20.0, 10.0 at 80.0 cm"]
  tab.reload()
  expect listed_benches(tab) == ["3 parts, f = −15.0 at 20.0, 10.0 at 80.0 cm"]
}

test "the longest entry can be read whole on a phone" {
  tab = open_bench(bench_of(List.filled_by(6, i => (1000 + 100 * i, :lens(-1000, 40)))))
  tab.resize(320, 640)
  choose_demo(tab, "Projector")
  tab.click("Earlier benches")
  entry = tab.bounding_box(role(:menuitem))
  expect entry.x >= 0.0 and entry.x + entry.width <= 320.0
  expect not tab.overflows_horizontally(role(:menuitem))
    and not tab.overflows_horizontally(role(:menu))
}

type Step =
  | adjust
  | undo
  | demonstrate(Demo)
  | follow_link(offset: u8)
  | reload
  | change_tab
  | go_back

fn session_from(seed: Int) -> List<Step> {
  var rng = random.new(seed)
  var steps: List<Step> = [
    :adjust,
    :adjust,
    :adjust,
    :undo,
    :reload,
    :change_tab,
    :go_back,
    :demonstrate(Demo.all[rng.below(Demo.all.size)]),
    :follow_link(u8(rng.below(256))),
  ]
  rng.shuffle(edit steps)
  steps
}

fn listed_benches(tab: BrowserTab) -> List<Text> {
  if not tab.is_visible("Earlier benches") { return [] }
  tab.click("Earlier benches")
  labels = tab.texts(role(:menuitem))
  tab.press("escape")
  labels
}

fn go_back_to(tab: BrowserTab, index: Int) {
  tab.click("Earlier benches")
  tab.click(css("[role=menuitem]:nth-child({index + 1})"))
}

test "every bench that was replaced can be had again, whatever two tabs do next" {
  set_time_limit(120s)
  steps = session_from(each(0..10))
  var tab = open_tab("/"), other = open_tab("/"), replaced = List<List<Text>>()
  for step in steps {
    before = position_rows(tab)
    match step {
      :adjust => if tab.is_enabled("Add opening") { tab.click("Add opening") }
      :undo => tab.press("ctrl+z")
      :demonstrate(shown) => choose_demo(tab, shown.title)
      :follow_link(offset) => tab.visit(link_to(bench_of([(100 + Int(offset), :opening(20))])))
      :reload => tab.reload()
      :change_tab => (tab, other) = (other, tab)
      :go_back => if tab.is_visible("Earlier benches") { go_back_to(tab, 0) }
    }

    opens_another = step is :demonstrate(_) | :follow_link(_) | :go_back
    if opens_another and position_rows(tab) != before { replaced.push(before) }
  }

  tab.reload()
  replaced.retain(lost => lost != position_rows(tab))

  // This puts the last bench away, so that the list stays still while it's gone through.
  choose_demo(tab, "Empty bench")
  for index in 0..listed_benches(tab).size {
    go_back_to(tab, index)
    replaced.retain(lost => lost != position_rows(tab))
  }

  for shown in Demo.all {
    if shown != :relay and not steps.has(:demonstrate(shown)) { continue }
    choose_demo(tab, shown.title)
    replaced.retain(lost => lost != position_rows(tab))
  }

  expect replaced == []
}
