import ./bench { Bench }
import ./helpers { bench_of, crowded_bench }
import ./parts { Focal }
import ./rays

test "a caption says which side traced rays meet on, and which way up, however far off" (
  seed: Int,
) {
  expect_captions_follow_rays(crowded_bench(seed))
}

test "a caption agrees with traced rays when the object is near its lens's focal point" (
  focal: Focal,
) {
  expect_captions_follow_rays(bench_of([(focal.abs() + each(-3..=3), :lens(focal, 50))]))
}

fn expect_captions_follow_rays(bench: Bench) {
  (ordered, scale) = (bench.in_order(), Frame { rail: bench.rail })
  for image in images.formed_by(bench) {
    if image.place is :infinity { continue }
    (lens, label) = (image.lens, of_image(image, scale))
    foot =
      rays.launch(bench.object, rays.foot, 1.0).carried_to(lens.position, ordered).through(lens)
    tip = rays.launch(bench.object, rays.tip, 0.0).carried_to(lens.position, ordered).through(lens)
    beyond = -foot.height / foot.slope
    expect label.detail.contains(
      if tip.height + tip.slope * beyond < 0.0 { "inverted" } else { "upright" }
    )
    if beyond.abs() >= 1.0 {
      expect label.detail.starts_with(if beyond > 0.0 { "real" } else { "virtual" })
    }

    if beyond > 3000.0 { expect label.title.ends_with("→") and label.x == frame.width }
    if beyond < -3000.0 { expect label.title.starts_with("←") and label.x == 0.0 }
  }
}
