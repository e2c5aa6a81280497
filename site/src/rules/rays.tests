import ./beams
import ./helpers { bench_of, crowded_bench, is_near }
import ./images
import ./parts { Position, Shape }

test "a ray that's parallel to the axis is bent through the focal point" {
  bench = bench_of([(300, :lens(100, 50))])
  path = follow(launch(bench.object, tip, 0.0), bench, 400)
  expect path.stopped_by is none and is_near(path.end.height, 0.0)
}

test "a ray that two parts would block stops at the first, whichever was added first" {
  bench = bench_of([(400, :opening(10)), (300, :lens(1000, 30))])
  path = follow(launch(bench.object, tip, 0.0), bench, 2000)
  expect path.stopped_by?.name() == "Lens A"
  expect (path.passes.size, path.end.position, path.end.height) == (0, 300, 20.0)
}

test "a ray that grazes a rim gets through, and no ray gets through the screen" {
  bench = bench_of([(300, :opening(40)), (500, :screen), (600, :lens(100, 100))])
  path = follow(launch(bench.object, each(foot, tip), 0.0), bench, 2000)
  expect path.stopped_by?.name() == "Screen"
}

test "each ray from the tip heads for the tip of each image" (
  placed: List<(Position, Shape)>,
  object: Object,
  aim: i8,
) {
  expect_ray_finds_each_tip(bench_of(placed, object: object), aim)
}

test "on a crowded bench, a ray from the tip heads for each image's tip, even at infinity" (
  seed: Int,
  aim: i8,
) {
  bench = crowded_bench(seed)
  expect_ray_finds_each_tip(bench, aim)
  for image in images.formed_by(bench) {
    :slope(slope) = image.extent else continue

    // The angle is that of the ray through the lens's center. That rises to an upright real
    // image, and falls from any other that's upright.
    centered = beams.Aiming(tip, image.lens.position, bench).aim_for(0.0)
    arriving = launch(bench.object, tip, centered).carried_to(image.lens.position, bench.in_order())
    rise = arriving.through(image.lens).slope
    expect is_near(if image.place is :almost_infinity(:real) { rise } else { -rise }, slope)
  }
}

fn expect_ray_finds_each_tip(bench: Bench, aim: i8) {
  start = launch(bench.object, tip, F64(aim) / 100.0)
  for image in images.formed_by(bench) {
    position = image.position() else continue
    leaving = start.carried_to(image.lens.position, bench.in_order()).through(image.lens)

    // The image's position has been rounded by up to half a millimeter.
    expect image.extent is :height(height)
      and (leaving.moved_to(position).height - height).abs() <= leaving.slope.abs() * 0.501 + 1e-6
  }
}
