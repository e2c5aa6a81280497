import ./axial
import ./helpers { crowded_bench }
import ./rays

test "on crowded benches, a traced height or slope is taken for zero just when it's exactly that" {
  var images = 0, parallels = 0
  for seed in 0..3000 {
    bench = crowded_bench(seed)
    var ray = rays.launch(bench.object, rays.foot, 1.0)
    for crossing in axial.crossings(bench) {
      ray = ray.through(crossing.part)
      (height, slope) = (crossing.ray.float_height(), crossing.ray.float_slope())
      expect is_at_image(ray.height) == (height == 0.0)
      expect is_in_focus(ray.height) == (height == 0.0) and is_in_focus(ray.slope) == (slope == 0.0)
      if height == 0.0 { images += 1 }
      if slope == 0.0 { parallels += 1 }
    }
  }

  expect images > 0 and parallels > 0
}

test "a quick look's doubt is wider than any tie" {
  near = 1.0 + doubt / 100.0
  expect is_tighter(near, 1.0) and is_blurrier(near, 1.0) and is_wider(near, 1.0)
}
