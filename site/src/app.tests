import test_tabs { css, open_tab }
import ./rules/brightness
import ./rules/captions
import ./rules/frame { Frame }
import ./rules/helpers { crowded_bench }
import ./rules/images
import ./rules/report
import ./rules/summary
import ./steps {
  choose_demo, fill_in, findings_in, layouts_listed, open_bench, position_rows, selected_name,
  verdict,
}

with test_tabs

test "the example in README.md runs as shown" {
  tab = open_tab("/")
  choose_demo(tab, "Empty bench")
  expect position_rows(tab) == ["Object 10.0 cm – 2.0 cm tall starts here"]
  tab.click(css("button", text: "Converging lens"))
  expect selected_name(tab) == "Lens A"
  fill_in(tab, "Focal length", "10")
  fill_in(tab, "Diameter", "4")
  tab.type("Picture height", "4")
  tab.click("Find layouts")
  entry = "Lens A at 25.0, screen at 55.0 cm. Inverted, 4.0 cm tall."
  expect layouts_listed(tab) == [entry]

  tab.click(entry)
  expect tab.is_visible("The final image is at 55.0 cm")
    and tab.is_visible("Lens A limits the light")
  expect verdict(tab) == ["Sharp", "Inverted, 4.0 cm tall."]
  expect position_rows(tab) == [
    "Object 10.0 cm – 2.0 cm tall starts here",
    "Lens A 25.0 cm 15.0 cm converging, f = 10.0 cm, 4.0 cm across fills it, and is limited by it",
    "Screen 55.0 cm 30.0 cm white card ends here",
  ]
}

test "a printout has the drawing and the report, and no controls" {
  tab = open_tab("/")
  expect tab.is_visible("Demonstrations") and tab.is_visible("Add opening")
  tab.set_printing(true)
  expect not tab.is_visible("Demonstrations") and not tab.is_visible("Add opening")
  expect tab.is_visible(css("#bench")) and tab.is_visible("Bench positions")
}

test "the page fits a phone, where only the drawing scrolls sideways" {
  tab = open_tab("/")
  tab.resize(360, 800)
  expect not tab.overflows_horizontally(css("html"))
  tab.click("Add opening")
  choose_demo(tab, "Projector")
  expect tab.is_visible("Earlier benches") and not tab.overflows_horizontally(css("html"))
}

test "nothing that's clicked or typed makes the page panic" {
  set_time_limit(120s)
  open_tab("/").run_random_steps(80)
}

// The claims end at the rules' answers, so this checks that the views show those, and all of them.
test "the page shows what the rules say of a crowded bench, and no huge number" {
  set_time_limit(120s)
  bench = crowded_bench(each(0..40))
  tab = open_bench(bench)
  expect tab.texts(css("#lenses tbody :is(th, td)")) == report.lens_rows(bench).flat_map(row => [
    row.lens, row.focal, row.object_distance, row.image_distance, row.place, row.nature, row.size,
    row.magnification, row.catching,
  ])
  expect tab.texts(css("#positions tbody :is(th, td)"))
    == report.position_rows(bench)
      .flat_map(row => [row.name, row.position, row.gap, row.details, row.beam])
  expect findings_in(tab)
    == [summary.final_image(bench), summary.light(bench)].flat_map(finding => [
      finding.headline,
      finding.sentences.join(" "),
    ])

  formed = images.formed_by(bench)
  labels = captions.of_images(formed, Frame { rail: bench.rail })
  expect tab.count(css(".image-labels g")) == formed.size
  for i, image in formed {
    tint = "tint-{image.lens.number}"
    expect tab.texts(css(".image-labels .{tint} text")) == [labels[i].title, labels[i].detail]
    expect tab.count(css(".image.{tint}")) == if image.place is :at(_) { 1 } else { 0 }
  }

  limit = brightness.limit(bench)
  stops = bench.in_order().filter(part => limit?.is_set_by(part) else false)
  expect tab.texts(css(".limiting")).sorted() == stops.map(part => part.id().mark()).sorted()
  expect tab.texts(css(".rail-labels g:has(.limit) .title")) == stops.map(part => part.name())

  // The largest fair number is 2200.0 cm, for an image 20 m past the end of the long rail.
  for word in tab.texts(css("main :is(text, h2, p, th, td)")).join(" ").words() {
    expect word.bytes.count(byte => byte.is_digit()) <= 5 and not word.contains("NaN")
    expect (word.replace("−", "").to_float() else 0.0) <= 2200.0
  }
}
