import test_tabs { css, open_tab }
import ../rules/helpers { bench_of, full_bench, short_bench }
import ../rules/units { cm }
import ../steps { choose_demo, fill_in, open_bench }

with test_tabs

test "everything on the rail is labeled with its position" {
  tab = open_tab("/")
  expect tab.texts(css(".rail-labels text")).join(" ")
    == "Object 10.0 cm Lens A 30.0 cm Opening 1 36.0 cm limits the light "
      + "Lens B 62.0 cm Screen 86.0 cm"

  // The opening is at 60 + 360 × 1.08 across, and its edges are 15 × 2.6 from the axis.
  expect tab.attribute(css(".limiting .plate"), "d") == "M448.8 46V151M448.8 229V334"
}

test "rays bend at each lens, and end at the rim, the plate or the screen that they hit" {
  tab = open_tab("/")

  // The first ray misses Lens A. The second grazes it, but is 21 mm low at Opening 1.
  expect tab.attribute(css("g.foot .ray:nth-of-type(1)"), "points") == "168.0,190.0 384.0,294.0"
  expect tab.attribute(css("g.foot .ray:nth-of-type(2)"), "points")
    == "168.0,190.0 384.0,268.0 448.8,244.6"

  // The final image is 40 mm tall, at 86 cm.
  expect tab.count(css("g.tip .ray:not(.blocked)")) == 5
  expect tab.count(css("g.tip .ray[points$=' 988.8,86.0']")) == 5
}

test "each set of rays has a switch" {
  tab = open_tab("/")
  for label in ["From the tip", "From the foot", "Principal rays"] { tab.click(label) }
  expect tab.count(css(".ray")) == 3 and tab.count(css("g.principal .ray")) == 3
}

test "each image is drawn where it forms, at its size and the right way up" {
  tab = open_tab("/")
  expect tab.attribute(css(".image.tint-1 .figure"), "transform")
    == "translate(600 190) scale(0.52 -0.52)"
  expect tab.attribute(css(".image.tint-2 .figure"), "transform")
    == "translate(988.8 190) scale(0.8 1.04)"
  expect tab.texts(css(".image-labels text")) == [
    "Image A at 50.0 cm",
    "real, inverted, 2.0 cm tall",
    "Image B at 86.0 cm",
    "real, upright, 4.0 cm tall",
  ]
}

test "the beam narrows to the opening, and then to a point at the image" {
  tab = open_tab("/")

  // It's 15 mm either side of the axis at the opening, and 12.86 mm the other way round at Lens B.
  expect tab.attribute(css("g.foot polygon:nth-of-type(3)"), "points")
    == "448.8,229.0 729.6,156.6 729.6,223.4 448.8,151.0"
}

test "an image that the screen keeps the light from is only an outline" {
  tab = open_tab("/")
  tab.click("Adjust Screen")
  fill_in(tab, "Position", "50")
  expect tab.count(css(".unreached")) == 1 and tab.count(css(".unreached.tint-2")) == 1
}

test "a longer rail is drawn to a smaller scale" {
  tab = open_tab("/")
  tab.type("Rail length", "2 m rail")
  expect tab.attribute(css(".tint-1 .carrier"), "transform") == "translate(222 348)"
  expect tab.attribute(css(".ruler text", text: "200"), "x") == "1140"
}

test "the caption of an image that's out of sight points toward it" {
  tab = open_tab("/")
  choose_demo(tab, "Magnifying glass")
  fill_in(tab, "Position", "59")
  expect tab.is_visible("← Image A at −151.0 cm")
}

test "Galileo's telescope has slanting light, a hollow eyepiece and a forestalled image" {
  tab = open_tab("/")
  choose_demo(tab, "Galileo's telescope")

  // At 2°, the ray to the middle of Lens A falls 12.4 mm from the edge of the drawing.
  expect tab.count(css("g.tip .ray[points^='-0.5,157.7 384.0,190.0 ']")) == 1
  expect tab.count(css("g.foot .extension[points^='708.0,'][points$=' 870.0,190.0']")) == 5

  // The lenses are at 384 and 708 across, and only the second is thick at its rim.
  expect tab.count(css(".glass[d^='M385 ']")) == 1 and tab.count(css(".glass[d^='M716.']")) == 1
}

test "all six images have captions, and the two at infinity have no position and no figure" {
  tab = open_bench(full_bench())
  expect tab.texts(css(".image-labels text")) == [
    "← Image E almost at infinity",
    "virtual, upright, 11.3° tall",
    "Image A at 35.0 cm",
    "real, inverted, 3.0 cm tall",
    "Image F at 65.0 cm",
    "real, upright, 3.0 cm tall",
    "Image B at 70.0 cm",
    "real, upright, 6.0 cm tall",
    "Image C at 160.2 cm",
    "real, inverted, 8.0 cm tall",
    "Image D at infinity →",
    "upright, 11.3° tall",
  ]
  expect [1, 2, 3, 4, 5, 6].map(lens => tab.count(css(".image.tint-{lens}"))) == [1, 1, 1, 0, 0, 1]
}

test "a full bench has every plate, hole and label where the rays meet its part" {
  tab = open_bench(full_bench())
  parts = full_bench().in_order()
  expect tab.texts(css(".rail-labels :is(.title, .detail)"))
    == ["Object", "0.0 cm"] + parts.flat_map(part => [part.name(), cm(part.position)])

  // A millimeter is 0.54 across, and 134 / 80.18 up, so that Image C fits. All the holes are 10 cm
  // wide, but for one of 2 cm.
  expect tab.count(css(".plate")) == 10
  for x in [114, 141, 168, 276, 330, 384, 492, 600, 708] {
    expect tab.count(css(".plate[d='M{x} 46V106.44M{x} 273.56V334']")) == 1
  }

  expect tab.count(css(".plate[d='M654 46V173.29M654 206.71V334']")) == 1
  expect tab.count(css("#bench rect.screen[x='924'][y='46'][height='288']")) == 1
}

test "a full bench's images are drawn where they form, at their sizes" {
  tab = open_bench(full_bench())
  expect [1, 6, 2, 3].map(
    lens => tab.attribute(css(".image.tint-{lens} .figure"), "transform") else ""
  )
    == [
      "translate(249 190) scale(0.5014 -0.5014)",
      "translate(411 190) scale(0.5014 0.5014)",
      "translate(438 190) scale(0.8 1.0028)",
      "translate(925.08 190) scale(0.8 -1.34)",
    ]
}

test "an image doesn't change sides or turn over as it passes 20 m" {
  // With u = 300, these images are 17.7 and 22.2 m ahead, and 22.8 and 18.3 m behind.
  (focal, arrow, way_up) = each(
    (295, "→", "inverted"),
    (296, "→", "inverted"),
    (304, "←", "upright"),
    (305, "←", "upright"),
  )
  caption =
    open_bench(bench_of([(300, :lens(focal, 50))])).texts(css(".image-labels text")).join(" ")
  expect caption.contains(arrow) and caption.contains(way_up)
}

test "a 10 cm picture is drawn whole, and the tip's rays meet on the screen, above its carrier" {
  tab = open_bench(short_bench([(160, :lens(50, 40)), (460, :screen)]))
  expect tab.attribute(css(".image .figure"), "transform")
    == "translate(556.8 190) scale(0.8 -1.34)"
  expect tab.count(css("g.tip .ray[points$=' 556.8,324.0']")) == 5

  // The candle and the lens shrink with it.
  expect tab.count(css(".figure[transform='translate(168 190) scale(0.268 0.268)']")) == 1
  expect tab.attribute(css(".plate"), "d") == "M232.8 46V163.2M232.8 216.8V334"
}

test "a 20 cm image is drawn whole, and for a 25 cm one the drawing has its usual scale" {
  tab = open_bench(short_bench([(155, :lens(50, 40))]))
  expect tab.attribute(css(".image .figure"), "transform")
    == "translate(821.4 190) scale(0.8 -1.34)"
  fill_in(tab, "Position", "15.4")
  expect tab.attribute(css(".image .figure"), "transform")
    == "translate(955.32 190) scale(0.8 -6.5)"
  expect tab.attribute(css(".plate"), "d") == "M226.32 46V138M226.32 242V334"
}
