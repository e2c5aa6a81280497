import ./demos { Demo }
import ./helpers { crowded_bench, is_near, screened_bench, short_bench }
import ./parts { Object }

fn is_usual(bench: Bench) -> Bool { Frame.around(bench).units_per_mm_up == 2.6 }

test "heights shrink only for an image that would run off the drawing" {
  // These are 5.5 and 5.6 cm tall.
  expect is_usual(short_bench([(250, :lens(110, 40))]))
  expect not is_usual(short_bench([(290, :lens(140, 40))]))
  expect is_usual(Demo.relay.bench())
}

test "an image is along the rail from its zero to its end, and needn't be real" {
  // These are 10 cm tall, at 100.0, 100.1, 0.0 and −0.1 cm.
  expect not is_usual(short_bench([(400, :lens(100, 40))], object: Object { position: 280 }))
  expect is_usual(short_bench([(401, :lens(100, 40))], object: Object { position: 281 }))
  expect not is_usual(short_bench([(400, :lens(100, 40))], object: Object { position: 320 }))
  expect is_usual(short_bench([(399, :lens(100, 40))], object: Object { position: 319 }))
}

test "an image is too tall once its caption says more than 20.0 cm" {
  // These are 20.045 and 20.053 cm tall.
  expect not is_usual(short_bench([(220, :lens(98, 40))], object: Object { height: 45 }))
  expect is_usual(short_bench([(179, :lens(64, 40))], object: Object { height: 47 }))
}

test "every image along the rail of up to 20 cm is drawn whole, and no smaller than need be" (
  seed: Int,
) {
  bench = each(crowded_bench(seed), screened_bench(seed))
  var heights = List<F64>()
  for image in images.formed_by(bench) {
    :height(size) = image.extent else continue
    is_along_rail = image.position() is some(at) and 0 <= at <= bench.rail.length
    if is_along_rail and size.abs().round() <= 200.0 { heights.push(size) }
  }

  scale = Frame.around(bench)
  expect heights.all(size => 46.0 <= scale.y(size) <= 334.0)
  expect if heights.all(size => size.abs() * 2.6 <= 144.0) {
    is_usual(bench)
  } else {
    heights.any(size => is_near(scale.y(size.abs()), 56.0))
  }
}
