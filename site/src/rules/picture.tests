import ./helpers { bench_of, is_near }
import ./parts { Object, Position, Shape }

fn picture_of(placed: [(Position, Shape)]) -> Picture {
  on_screen(bench_of(placed)) else panic("the bench has a picture")
}

test "halfway to the image, the picture is half as tall and is blurred by half the lens" {
  found = picture_of([(200, :lens(100, 40)), (300, :screen)])
  expect is_near(found.height, -10.0) and is_near(found.blur, 20.0) and found.sharpness == :glow
}

test "a pinhole makes a dim picture with no lens" {
  found = picture_of([(200, :opening(1)), (600, :screen)])
  expect is_near(found.height, -40.0) and is_near(found.blur, 3.0) and found.sharpness == :soft
  expect found.exposure < picture_of([(150, :lens(100, 40)), (450, :screen)]).exposure
}

test "an opening at an intermediate image crops the picture" {
  found =
    picture_of([(200, :lens(100, 20)), (400, :opening(22)), (600, :lens(100, 100)), (800, :screen)])
  expect found.sharpness == :sharp and is_near(found.height, 20.0)
  expect is_near(found.falloff[5], 1.0) and found.falloff[6] == 0.0
}

test "any picture can be drawn" (placed: List<(Position, Shape)>, object: Object) {
  found = on_screen(bench_of([(2000, :screen)] + placed, object: object)) else return
  expect found.height.is_finite() and found.blur.is_finite() and 0.0 < found.exposure <= 1.0
  expect found.falloff.all(share => 0.0 <= share <= 1.001)
}

test "a screen on the image is sharp, even if rounding to a millimeter leaves it blurred" {
  // The image is 20.41 mm beyond the lens and 0.41 mm tall, and at 20 mm the blur is 2 mm.
  found = picture_of([(1000, :lens(20, 100)), (1020, :screen), (1500, :lens(100, 50))])
  expect found.sharpness == :sharp and is_near(found.blur, 2.0)
  expect picture_of([(1000, :lens(20, 100)), (1021, :screen)]).sharpness == :glow
}
