import test_tabs { css, open_tab, role }
import ../rules/helpers { bench_of, three_lenses }
import ../rules/parts { Object }
import ../steps {
  box_lens, boxed, choose_demo, lenses_on_rail, link_to, open_bench, reading, selected_name,
}

with test_tabs

const only_a: List<Text> = ["Lens A 10.0 cm 4.0 cm"]

test "a boxed lens is in view, but bends no light and isn't in the drawing or the report" {
  tab = open_bench(three_lenses())
  expect boxed(tab) == [] and tab.is_visible("Lens A position")
  box_lens(tab, "Lens A")
  expect boxed(tab) == only_a and not tab.is_visible("Lens A position")
  expect lenses_on_rail(tab) == ["Lens B", "Lens C"]
  expect not tab.has_text(css("#positions"), "Lens A") and tab.count(css("#bench .tint-1")) == 0

  // For Lens B alone, 1/v = 1/5 - 1/40.
  expect tab.is_visible("Image B at 55.7 cm")
}

test "a boxed lens keeps its letter, and counts toward the six" {
  tab = open_bench(three_lenses())
  box_lens(tab, "Lens A")
  tab.click("Add converging lens")
  expect selected_name(tab) == "Lens D"
  for _ in 0..2 { tab.click("Add diverging lens") }
  expect tab.is_disabled("Add converging lens") and tab.is_disabled("Add diverging lens")

  tab.click("Remove Lens A from the box")
  tab.click("Add converging lens")
  expect boxed(tab) == [] and selected_name(tab) == "Lens A"
}

test "a lens is put back as it was, where a new one would go, and each step can be undone" {
  tab = open_bench(three_lenses())
  box_lens(tab, "Lens C")
  tab.click("Put back Lens C")
  expect boxed(tab) == [] and selected_name(tab) == "Lens C"
  expect ["Position", "Focal length", "Diameter"].map(field => tab.value(field))
    == ["70.0", "-10.0", "4.0"]

  box_lens(tab, "Lens B")
  box_lens(tab, "Lens A")
  tab.click("Put back Lens B")
  expect reading(tab, "Lens B position") == "40.0 cm" and boxed(tab) == only_a
  tab.click("Undo")
  expect boxed(tab) == only_a + ["Lens B 5.0 cm 4.0 cm"]
  for _ in 0..2 { tab.click("Undo") }
  expect boxed(tab) == [] and reading(tab, "Lens B position") == "50.0 cm"
}

test "a lens stays in the box if there's no room for it" {
  var bench = bench_of([(2000, :lens(100, 40))], object: Object { position: 1999 })
  bench.put_in_box(bench.parts[0].id())
  _ = bench.add(:screen, 2000)
  tab = open_bench(bench)
  tab.click("Put back Lens A")
  expect tab.is_visible("There's no room beyond the object. Slide it to the left.")
  expect boxed(tab) == only_a
}

test "the box goes with its bench through a reload, a link and the earlier benches" {
  tab = open_bench(three_lenses())
  box_lens(tab, "Lens A")
  tab.reload()
  expect boxed(tab) == only_a

  tab.click("Copy a link to this bench")
  (_, some(fragment)) = (tab.copied() else "").cut('#') else panic("a link was copied")
  expect boxed(open_tab("/#{fragment}", browser: "school")) == only_a

  choose_demo(tab, "Projector")
  expect boxed(tab) == []
  tab.click("Earlier benches")
  tab.click("3 parts, f = 5.0 at 50.0, −10.0 at 70.0 cm")
  expect boxed(tab) == only_a
}

test "a link whose box and rail both have a Lens A is refused" {
  var bench = three_lenses()
  bench.put_in_box(bench.parts[0].id())
  tab = open_tab(link_to(bench).replace("number%22%3A2", "number%22%3A1"))
  expect tab.is_visible("That link is damaged, so your own bench has been kept.")
  expect boxed(tab) == []
}

const older_bench = `{"rail":"short",`
  + `"object":{"position":100,"height":20,"is_distant":false,"angle":20},`
  + `"parts":[{"number":1,"position":370,"shape":{"lens":[160,60]}}]}`

test "a link or a saved bench from before there was a box has an empty one" {
  tab = open_bench(three_lenses())
  box_lens(tab, "Lens B")
  if each(true, false) {
    tab.visit("/#bench={older_bench.percent_encode()}")
  } else {
    tab.store(:local, "bench", `{"bench":` + older_bench + "}")
    tab.reload()
  }

  expect reading(tab, "Lens A position") == "37.0 cm" and boxed(tab) == []
}

test "only a lens can go in the box, and the keyboard keeps its place" {
  tab = open_bench(three_lenses())
  tab.press_in("Put in the box", "enter")
  expect boxed(tab) == only_a and tab.is_focused(css("#inspector"))
  tab.press_in("Put back Lens A", "enter")
  expect boxed(tab) == [] and tab.is_focused(css("#box"))
  tab.click("Adjust Screen")
  expect not tab.is_visible(role(:button, "Put in the box"))
}
