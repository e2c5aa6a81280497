import ./beams { Aiming }
import ./helpers { bench_of, crowded_bench, is_near, screened_bench }
import ./parts { Object, Part, Position, Shape }
import ./rays { tip }

fn picture_of(placed: [(Position, Shape)]) -> Picture {
  on_screen(bench_of(placed)) else panic("the bench has a picture")
}

test "halfway to the image, the picture is half as tall and is blurred by half the lens" {
  found = picture_of([(200, :lens(100, 40)), (300, :screen)])
  expect is_near(found.height, -10.0) and is_near(found.blur, 20.0) and found.sharpness == :glow
}

test "a pinhole makes a dim picture with no lens" {
  found = picture_of([(200, :opening(1)), (600, :screen)])
  expect is_near(found.height, -40.0) and is_near(found.blur, 3.0) and found.sharpness == :soft
  expect found.exposure < picture_of([(150, :lens(100, 40)), (450, :screen)]).exposure
}

test "an opening at an intermediate image crops the picture" {
  found =
    picture_of([(200, :lens(100, 20)), (400, :opening(22)), (600, :lens(100, 100)), (800, :screen)])
  expect found.sharpness == :sharp
    and is_near(found.height, 11.0)
    and is_near(found.lit_share, 0.55)
  expect found.falloff.all(share => is_near(share, 1.0))
}

test "a tip that just touches a rim at an image is lit, and a rim behind the screen crops nothing" {
  focal = each(100..300)
  found = picture_of([
    (focal * 2, :lens(focal, 47)),
    (focal * 4, :opening(40)),
    (1500, :screen),
    (1600, :opening(1)),
  ])
  expect found.lit_share == 1.0
}

test "any picture can be drawn" (placed: List<(Position, Shape)>, object: Object) {
  found = on_screen(bench_of([(2000, :screen)] + placed, object: object)) else return
  expect found.height.is_finite() and found.blur.is_finite() and 0.0 < found.exposure <= 1.0
  expect 0.0 < found.lit_share <= 1.0
  expect found.falloff.all(share => 0.0 <= share <= 1.001)
}

test "a screen on the image is sharp, even if rounding to a millimeter leaves it blurred" {
  // The image is 20.41 mm beyond the lens and 0.41 mm tall, and at 20 mm the blur is 2 mm.
  found = picture_of([(1000, :lens(20, 100)), (1020, :screen), (1500, :lens(100, 50))])
  expect found.sharpness == :sharp and is_near(found.blur, 2.0)
  expect picture_of([(1000, :lens(20, 100)), (1021, :screen)]).sharpness == :glow
}

// Whether the middle ray of this point's beam can be followed all the way to the screen.
fn reaches_screen(point: F64, bench: Bench) -> Bool {
  :survives(aims) = beams.from_point(point, bench, 2000).fate else return false
  middle = rays.launch(bench.object, point, (aims.low + aims.high) / 2.0)
  rays.follow(middle, bench, 2000).stopped_by == bench.screen()
}

fn highest_lit_point(bench: Bench) -> F64 {
  if reaches_screen(tip, bench) { return tip }
  var lit = rays.foot, dark = tip
  for _ in 0..50 {
    middle = (lit + dark) / 2.0
    if reaches_screen(middle, bench) { lit = middle } else { dark = middle }
  }

  lit
}

fn expect_judged_by_what_is_lit(bench: Bench) {
  seen = on_screen(bench) else return
  screen = bench.screen() else panic("a picture is on a screen")
  stop = brightness.limit(bench)?.stop else panic("a picture is formed by a rim")
  top = highest_lit_point(bench)
  chief = rays.launch(bench.object, top, Aiming(top, stop.position, bench).aim_for(0.0))
  height = chief.carried_to(screen.position, bench.in_order()).height
  expect is_near(seen.height, height) and is_near(seen.lit_share / top, 1.0)
  expect (seen.lit_share == 1.0) == (top == tip)

  limits_passed = [0.03, 0.15, 1.0].count(limit => seen.blur > limit * height.abs())
  expect seen.sharpness
    == if is_on_image(screen.position, bench) { :sharp } else { Sharpness.all[limits_passed] }
}

test "a picture is measured and graded by the highest point whose light gets there" (seed: Int) {
  expect_judged_by_what_is_lit(crowded_bench(seed))
  expect_judged_by_what_is_lit(screened_bench(seed))
}

test "screened benches have every grade, both whole and cropped" {
  found = List
    .filled_by(500, seed => screened_bench(seed))
    .filter_map(bench => ((try on_screen(bench)).sharpness, reaches_screen(tip, bench)))
  for grade in Sharpness.all {
    expect found.has((grade, true)) and found.has((grade, false))
  }
}

test "of two rims that tie, the first sets the height" {
  focal = each(100..200)
  expect_judged_by_what_is_lit(bench_of([
    (focal, :lens(focal, 40)),
    (500, :lens(170, 40)),
    (657, :screen),
  ]))
}

test "a quick look never rules out a sharp picture, and finds its blur" (seed: Int) {
  var bench = screened_bench(seed)
  screen = bench.screen() else return
  for position in max(0, screen.position - 30)..=min(screen.position + 30, 2000) {
    if not bench.set_part(Part { ..screen, position }) { continue }
    seen = on_screen(bench) else continue
    way = passage.to_screen(bench) else panic("a picture's light has a way to the screen")
    if seen.sharpness == :sharp {
      expect blur_if_promising(way) is some(blur) and is_near(blur, seen.blur)
    }
  }
}
