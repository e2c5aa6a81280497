import test_tabs { css, open_tab }
import ../rules/helpers { bench_of }
import ../rules/parts { Object }
import ../steps { choose_demo, fill_in, open_bench }

test "the picture follows the screen along the rail" with test_tabs {
  tab = open_tab("/")
  verdict = css("#screen :is(.badge, p)")
  expect tab.texts(verdict) == ["Sharp", "Upright, 4.0 cm tall."]

  tab.click("Adjust Screen")
  fill_in(tab, "Position", "50")
  expect tab.texts(verdict) == ["Sharp", "Inverted, 2.0 cm tall."]
  expect tab.attribute(css("#screen .figure"), "transform") == "translate(0 0) scale(0.2 -0.2)"

  // The cone is 3 cm wide at the opening, and this is a fifth of the way back to that.
  fill_in(tab, "Position", "47.2")
  expect tab.texts(verdict)
    == ["Blurred", "Inverted, 1.6 cm tall. Each point is a patch 0.60 cm wide."]

  fill_in(tab, "Position", "20")
  expect tab.texts(verdict) == ["It's evenly lit. Put a lens or a small opening in front of it."]
  tab.click("Remove Screen")
  expect tab.texts(verdict) == ["Add a screen to see what it would catch."]
  tab.click("Add screen")
  expect tab.texts(verdict) == ["Sharp", "Upright, 4.0 cm tall."]
}

test "a second lens that's too small crops the picture" with test_tabs {
  tab = open_tab("/")
  tab.click("Adjust Lens B")
  fill_in(tab, "Diameter", "3")
  expect tab.is_visible("Upright, 4.0 cm tall, but its tip is cut off.")
  expect tab.attribute(css("#falloff stop:last-child"), "stop-opacity") == "0"
}

test "narrowing the camera's iris sharpens and dims it, as its hint says" with test_tabs {
  tab = open_tab("/")
  choose_demo(tab, "Camera and its iris")
  expect tab.is_visible("Blurred")
  fill_in(tab, "Diameter", "0.2")
  expect tab.is_visible("Sharp") and tab.attribute(css("#screen g[filter]"), "opacity") == "0.3"
}

test "two small holes make a smudge, and not a large, sharp picture" with test_tabs {
  tab = open_bench(
    bench_of([(200, :opening(1)), (300, :opening(1)), (900, :screen)], object: Object {
      height: 50,
    })
  )
  expect tab.texts(css("#screen :is(.badge, p)")) == [
    "Blurred",
    "Inverted, 0.45 cm tall. Only the lowest 3% of the object shows. "
      + "Each point is a patch 0.40 cm wide.",
  ]
}
