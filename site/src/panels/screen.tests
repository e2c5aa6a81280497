import test_tabs { BrowserTab, css, open_tab }
import ../rules/bench { Bench }
import ../rules/helpers { bench_of, is_near }
import ../rules/parts { Object }
import ../steps { choose_demo, fill_in, lens_rows, open_bench, verdict }

test "the picture follows the screen along the rail" with test_tabs {
  tab = open_tab("/")
  expect verdict(tab) == ["Sharp", "Upright, 4.0 cm tall."]

  tab.click("Adjust Screen")
  fill_in(tab, "Position", "50")
  expect verdict(tab) == ["Sharp", "Inverted, 2.0 cm tall."]
  expect tab.attribute(css("#screen .figure"), "transform") == "translate(0 0) scale(0.2 -0.2)"

  // The cone is 3 cm wide at the opening, and this is a fifth of the way back to that.
  fill_in(tab, "Position", "47.2")
  expect verdict(tab) == ["Blurred", "Inverted, 1.6 cm tall. Each point is a patch 0.60 cm wide."]

  fill_in(tab, "Position", "20")
  expect verdict(tab) == ["It's evenly lit. Put a lens or a small opening in front of it."]
  tab.click("Remove Screen")
  expect verdict(tab) == ["Add a screen to see what it would catch."]
  tab.click("Add screen")
  expect verdict(tab) == ["Sharp", "Upright, 4.0 cm tall."]
}

test "a second lens that's too small crops the picture" with test_tabs {
  tab = open_tab("/")
  tab.click("Adjust Lens B")
  fill_in(tab, "Diameter", "3")

  // The last ray runs level with the rims of Opening 1 and Lens B, 1.5 cm down the 2 cm Image A.
  expect tab.is_visible("Upright, 3.0 cm tall. Only the lowest 75% of the object shows.")
  expect numbers(tab, "#falloff stop:last-child", "stop-opacity")[0] < 0.001
}

test "narrowing the camera's iris sharpens and dims it, as its hint says" with test_tabs {
  tab = open_tab("/")
  choose_demo(tab, "Camera and its iris")
  expect tab.is_visible("Blurred")
  fill_in(tab, "Diameter", "0.2")
  expect tab.is_visible("Sharp") and tab.attribute(css("#screen g[filter]"), "opacity") == "0.3"
}

test "two small holes make a smudge, and not a large, sharp picture" with test_tabs {
  tab = open_bench(
    bench_of([(200, :opening(1)), (300, :opening(1)), (900, :screen)], object: Object {
      height: 50,
    })
  )
  expect verdict(tab) == [
    "Blurred",
    "Inverted, 0.45 cm tall. Only the lowest 3% of the object shows. "
      + "Each point is a patch 0.40 cm wide.",
  ]
}

fn relay(second_diameter: Int, screen: Int) -> Bench {
  bench_of([(200, :lens(100, 40)), (600, :lens(100, second_diameter)), (screen, :screen)])
}

test "the panel goes by the lit part, and the rest of the page by the whole object" with test_tabs {
  tab = open_bench(relay(20, 800))
  expect verdict(tab) == ["Sharp", "Upright, 1.5 cm tall. Only the lowest 75% of the object shows."]
  expect lens_rows(tab)[1].contains(" 2.0 cm tall")
    and tab.has_text(css("#findings"), " 2.0 cm tall")
  expect verdict(open_bench(relay(20, 805))) == [
    "A little soft",
    "Upright, 1.5 cm tall. Only the lowest 75% of the object shows. "
      + "Each point is a patch 0.05 cm wide.",
  ]
  expect verdict(open_bench(relay(20, 650)))
    == ["Only a glow", "Each point is a patch 1.5 cm wide."]
}

test "a picture is whole if one ray from the tip grazes through" with test_tabs {
  expect verdict(open_bench(relay(40, 800))) == ["Sharp", "Upright, 2.0 cm tall."]
}

test "an opening crops a distant object's picture" with test_tabs {
  tree = Object { is_distant: true, angle: 20 }
  bench = bench_of(
    [(200, :lens(400, 60)), (600, :opening(10)), (800, :lens(100, 50)), (1000, :screen)],
    object: tree,
  )
  expect verdict(open_bench(bench))
    == ["Sharp", "Upright, 0.50 cm tall. Only the lowest 36% of the object shows."]
}

test "a sliver is under 1% of the object" with test_tabs {
  candle = Object { height: 50 }
  bench = bench_of([(300, :lens(150, 40)), (900, :opening(1)), (905, :screen)], object: candle)
  expect verdict(open_bench(bench)) == [
    "Blurred",
    "Inverted, 0.05 cm tall. Under 1% of the object shows. "
      + "Each point is a patch 0.03 cm wide.",
  ]
}

test "a cropped picture is never 0% or 100% of the object" {
  expect cropping(0.0049) == " Under 1% of the object shows."
  expect cropping(0.005) == " Only the lowest 1% of the object shows."
  expect cropping(0.9999) == " Only the lowest 99% of the object shows."
}

fn numbers(tab: BrowserTab, selector: Str, attribute: Str) -> List<F64> {
  text = tab.attribute(css(selector), attribute) else panic("{selector} has no {attribute}")
  text.replace("(", " ").replace(")", " ").words().list().filter_map(word => word.to_float())
}

test "the sketch frames the lit part, however large, and masks the rest" with test_tabs {
  // The opening is on Image A, and passes as much of it as its radius. Lens B enlarges that.
  (lens, focal, screen, times) =
    each((600, 100, 800, 1.0), (455, 50, 1005, 10.0), (421, 20, 841, 20.0))
  (opening, candle) = each((10, 20), (80, 50))
  tab = open_bench(
    bench_of(
      [
        (200, :lens(100, 100)),
        (400, :opening(opening)),
        (lens, :lens(focal, 100)),
        (screen, :screen),
      ],
      object: Object { position: 0, height: candle },
    )
  )
  lit = F64(opening) / 2.0 * times
  [_, top, _, side] = numbers(tab, "#screen svg", "viewBox") else panic("a box has four numbers")
  expect is_near(top + side / 2.0, -lit / 2.0) and lit < side <= max(30.0, 2.0 * lit)
  expect is_near(numbers(tab, "#vignette circle", "r")[0], lit)
  expect is_near(numbers(tab, "#screen .figure", "transform")[3] * 100.0, F64(candle) * times)
}
