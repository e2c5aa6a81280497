import test_tabs { css, open_tab, wait }
import ./pointing { Place, drag, hold, let_go, place_of, point_at }
import ./rules/helpers { short_bench }
import ./steps { choose_demo, lens_rows, lenses_on_rail, open_bench, position_rows, reading }

with test_tabs

test "a lens that's dragged past another changes places with it in the report" {
  tab = open_tab("/")
  drag(tab, :carrier(620.0), :carrier(221.0))
  expect reading(tab, "Lens B position") == "22.0 cm"

  // For Lens A, 1/v = 1/10 + 1/16, so v = 6.15 and the image is 6.15/16 of 4 cm tall.
  expect lens_rows(tab) == [
    "Lens B 8.0 cm 12.0 cm 24.0 cm at 46.0 cm real, inverted 4.0 cm tall 2.00× "
      + "No, Lens A gets the light first",
    "Lens A 10.0 cm −16.0 cm 6.2 cm at 36.2 cm real, inverted 1.5 cm tall 0.77× Yes",
  ]
  expect tab.count(css(".image.unreached")) == 1 and tab.count(css(".image.unreached.tint-2")) == 1
}

test "a focal point that's dragged onto the object sends the image to infinity" {
  tab = open_tab("/")
  drag(tab, :point(200.0, 0.0), :point(101.0, 3.0))
  expect lens_rows(tab)[0]
    == "Lens A 20.0 cm 20.0 cm infinite at infinity upright 5.7° tall – No, the rays leave parallel"
  expect tab.is_visible("Image A at infinity →") and tab.count(css(".image")) == 1
}

test "a focal point that's dragged through its lens makes it diverge" {
  tab = open_tab("/")
  drag(tab, :point(400.0, 0.0), :point(100.0, 0.0))
  expect reading(tab, "Lens A focal point F′") == "−20.0 cm"

  // Dashed lines lead back to the tip of a virtual image, which is 1 cm tall at 20 cm.
  expect tab.count(css("g.tip .extension[points$=' 276.0,164.0']")) == 5
}

test "a focal point can be dragged out of the drawing and back" {
  tab = open_tab("/")
  hold(tab, :point(200.0, 0.0), :point(-70.0, 0.0))
  expect reading(tab, "Lens A focal point F") == "37.0 cm"
  point_at(tab, :point(150.0, 0.0))
  let_go(tab)
  expect reading(tab, "Lens A focal point F") == "15.0 cm"
}

test "either of two coinciding focal points can be picked up by its letter" {
  tab = open_tab("/")
  choose_demo(tab, "Kepler's telescope")
  drag(tab, :point(593.0, 8.0), :point(543.0, 8.0))
  expect reading(tab, "Lens A focal point F′") == "35.0 cm"
  expect reading(tab, "Lens B focal point F") == "10.0 cm"
}

test "a rim and the object's tip stay under the pointer" {
  tab = open_tab("/")
  side = each(1.0, -1.0)
  drag(tab, :point(360.0, 18.0 * side), :point(360.0, 28.0 * side))
  expect reading(tab, "Opening 1 upper rim") == "5.0 cm"
  drag(tab, :point(100.0, 25.0), :point(100.0, 35.0))
  expect reading(tab, "Object height") == "3.0 cm"
}

test "the object and a part can't pass each other" {
  tab = open_tab("/")
  drag(tab, :carrier(100.0), :carrier(500.0))
  expect reading(tab, "Object position") == "29.9 cm"
  drag(tab, :carrier(620.0), :carrier(-20.0))
  expect reading(tab, "Lens B position") == "30.1 cm"
}

test "Escape gives up a drag" {
  tab = open_tab("/")
  hold(tab, :carrier(620.0), :carrier(700.0))
  expect reading(tab, "Lens B position") == "70.0 cm"
  tab.press("escape")
  point_at(tab, :carrier(750.0))
  let_go(tab)
  expect reading(tab, "Lens B position") == "62.0 cm"
}

test "a second finger is ignored, and an interrupted touch changes nothing" {
  tab = open_tab("/")
  hold(tab, :carrier(620.0), :carrier(720.0), using: :finger)
  drag(tab, :carrier(300.0), :carrier(222.0), using: :second_finger)
  expect reading(tab, "Lens B position") == "72.0 cm"
    and reading(tab, "Lens A position") == "30.0 cm"
  tab.cancel_touch()
  expect reading(tab, "Lens B position") == "62.0 cm"
}

test "the arrow keys move a handle, and a click doesn't" {
  tab = open_tab("/")
  tab.press_in("Lens B position", "right")
  tab.press("shift+left")
  drag(tab, :carrier(624.0), :carrier(625.0))
  expect reading(tab, "Lens B position") == "62.4 cm"
}

test "an arrow key moves nothing while Ctrl is held" {
  tab = open_tab("/")
  tab.press_in("Lens A position", "ctrl+right")
  expect reading(tab, "Lens A position") == "30.0 cm"
  tab.press("right")
  expect reading(tab, "Lens A position") == "30.5 cm"
}

test "a drag goes by how far the pointer has moved in the window, though the drawing scrolls" {
  // Here the drawing is 820 pixels wide, so 73.8 of them are 10 cm.
  tab = open_tab("/")
  tab.resize(600, 800)
  hold(tab, :carrier(300.0), :carrier(320.0))
  tab.scroll_by(css(".scroller"), 73.8, 0.0)
  point_at(tab, :carrier(550.0))
  expect reading(tab, "Lens A position") == "45.0 cm"
}

test "the report, the captions and the rays keep up in the middle of a drag" {
  tab = open_tab("/")
  hold(tab, :carrier(620.0), :carrier(180.0))
  expect lenses_on_rail(tab) == ["Lens B", "Lens A"]
  expect tab.texts(css(".image-labels .title")) == ["Image A at 40.0 cm", "Image B at infinity →"]
  expect tab.count(css("g.foot .ray[points*=' 254.4,']")) == tab.count(css("g.foot .ray"))

  // This near to Image A, the beam is too narrow for the opening to limit it.
  tab.press("escape")
  let_go(tab)
  hold(tab, :carrier(360.0), :carrier(480.0))
  expect tab.texts(css(".limiting")) == ["A"] and tab.is_visible("Lens A limits the light")
}

test "a part that's removed while it's pressed doesn't come back stuck to the mouse" {
  tab = open_tab("/")
  hold(tab, :carrier(620.0), :carrier(620.0))
  tab.press("delete")
  tab.point_at(css("h1"), 5.0, 5.0)
  let_go(tab)
  tab.press("ctrl+z")
  point_at(tab, :carrier(700.0))
  expect reading(tab, "Lens B position") == "62.0 cm"
}

test "once the button is up, the mouse moves nothing, and what shows is what's saved" {
  set_time_limit(120s)

  // These are a press, a drag, and a drag whose handle shows only while its lens is selected.
  (from, to) = each(
    (Place.carrier(620.0), Place.carrier(620.0)),
    (Place.carrier(620.0), Place.carrier(660.0)),
    (Place.point(200.0, 0.0), Place.point(-50.0, 0.0)),
  )
  key = each("delete", "tab", "ctrl+z", "escape", "right")
  tab = open_tab("/")
  hold(tab, from, to)
  for _ in 0..2 { tab.press(key) }
  tab.point_at(css("h1"), 5.0, 5.0)
  let_go(tab)
  if key == "delete" { tab.press("ctrl+z") }

  settled = position_rows(tab)
  point_at(tab, :carrier(800.0))
  expect position_rows(tab) == settled
  tab.reload()
  expect position_rows(tab) == settled
}

test "a drag goes on outside the drawing, and can be let go there" {
  tab = open_tab("/")
  if each(true, false) {
    hold(tab, :point(200.0, 0.0), :point(150.0, 100.0))
    wait(1s)
    point_at(tab, :point(-50.0, 100.0))
    wait(1s)
    let_go(tab)
  } else {
    hold(tab, :point(200.0, 0.0), :point(150.0, 100.0), using: :finger)
    point_at(tab, :point(-50.0, 100.0), using: :finger)
    wait(1s)
    let_go(tab, using: :finger)
  }

  tab.reload()
  expect reading(tab, "Lens A focal point F") == "35.0 cm"
}

test "the scale holds still during a drag, and fits the image once that's over" {
  tab = open_bench(short_bench([(300, :lens(50, 40))]))
  hold(tab, :carrier(300.0), :carrier(160.0))
  expect tab.is_visible("real, inverted, 10.0 cm tall")
  expect tab.attribute(css(".plate"), "d") == "M232.8 46V138M232.8 242V334"
  let_go(tab)
  expect tab.attribute(css(".plate"), "d") == "M232.8 46V163.2M232.8 216.8V334"
  hold(tab, :carrier(160.0), :carrier(300.0))
  expect tab.attribute(css(".plate"), "d") == "M384 46V163.2M384 216.8V334"
}

test "at the smallest scale, each knob can be picked up and stays under the pointer" {
  set_time_limit(120s)

  // A millimeter is 0.67 up. The opening is on F′, and the object is almost on F.
  tab = open_bench(short_bench([(155, :lens(50, 40)), (205, :opening(2))]))
  (knob, down, expected) = each(
    ("Object height", -6.7, "3.0 cm"),
    ("Lens A upper rim", 6.7, "2.0 cm"),
    ("Lens A lower rim", 6.7, "6.0 cm"),
    ("Opening 1 upper rim", -6.7, "2.2 cm"),
    ("Opening 1 lower rim", 6.7, "2.2 cm"),
  )
  (x, y) = place_of(tab, knob)
  hold(tab, :units(x, y), :units(x, y + down))
  expect reading(tab, knob) == expected and (place_of(tab, knob).1 - y - down).abs() < 0.02
}

test "at the smallest scale, no knob covers a focal point" {
  tab = open_bench(short_bench([(155, :lens(50, 40)), (205, :opening(2))]))
  (from, to) = each((205.0, 255.0), (105.0, 55.0))
  drag(tab, :point(from, 0.0), :point(to, 0.0))
  expect reading(tab, "Lens A focal point F") == "10.0 cm"
}
