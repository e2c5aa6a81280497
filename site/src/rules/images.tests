import ./helpers { bench_of, crowded_bench, is_near }
import ./parts { Object, Position, Shape }

// The object is 20 mm tall, and at 0.
fn last_image(placed: [(Position, Shape)]) -> Image {
  formed_by(bench_of(placed)).last() else panic("the bench has a lens")
}

test "an object beyond the focal point has a real, inverted image" {
  image = last_image([(150, :lens(100, 50))])
  expect (image.position(), image.extent, image.catching) == (some(450), :height(-40.0), :on_rail)
}

test "a magnifier and a diverging lens have upright, virtual images" {
  magnified = last_image([(75, :lens(100, 50))])
  expect (magnified.place, magnified.extent) == (:at(-300), :height(80.0))
  shrunk = last_image([(300, :lens(-100, 50))])
  expect (shrunk.place, shrunk.extent, shrunk.catching) == (:at(-75), :height(5.0), :virtual)
}

test "an object at the focal point is imaged at infinity, and one just off it almost is" {
  expect last_image([(300, :lens(300, 50))]).place == :infinity
  expect last_image([(299, :lens(300, 50))]).place == :almost_infinity(:virtual)
  expect last_image([(each(301, 304), :lens(300, 50))]).place == :almost_infinity(:real)
  expect last_image([(305, :lens(300, 50))]).place == :at(18_300)
}

test "a second lens brings an image back from infinity" {
  image = last_image([(100, :lens(100, 50)), (370, :lens(300, 50))])
  expect (image.place, image.extent) == (:at(300), :height(-60.0))
}

test "a real image can't be caught in a lens, or past one" {
  first: (Position, Shape) = (200, :lens(100, 50))
  expect formed_by(bench_of([first, (399, :lens(50, 50))]))[0].catching is :intercepted(_)
  expect formed_by(bench_of([first, (400, :lens(50, 50))])).all(it => it.catching is :inside(_))
  expect formed_by(bench_of([first, (401, :lens(50, 50))]))[0].catching == :on_rail
  expect last_image([first, (300, :opening(1)), (350, :screen)]).catching == :on_rail
  expect last_image([(105, :lens(100, 50))]).catching == :beyond_rail
}

test "the images are those that the lens equation gives, one lens at a time" (
  placed: List<(Position, Shape)>,
) {
  expect_textbook_images(bench_of(placed))
}

test "a crowded bench's images are those that the lens equation gives" (seed: Int) {
  bench = crowded_bench(seed)
  if not bench.object.is_distant { expect_textbook_images(bench) }
}

fn expect_textbook_images(bench: Bench) {
  var position = F64(bench.object.position), height = F64(bench.object.height)
  for image in formed_by(bench) {
    (lens, focal) = (F64(image.lens.position), F64(image.lens.focal() else panic("it's a lens")))
    before = lens - position

    // The textbook's way can't go on from an image at infinity.
    if is_near(before, focal) {
      expect image.position() is none
      return
    }

    after = before * focal / (before - focal)
    (position, height) = (lens + after, height * focal / (focal - before))
    if image.place is :at(distance) {
      expect (F64(distance) - after).abs() <= 0.5001
      expect image.extent is :height(found) and is_near(found, height)
    } else {
      expect after.abs() > 19_999.99
    }
  }
}

test "a telescope magnifies angles by the ratio of its focal lengths" {
  object = Object { is_distant: true }
  images = formed_by(bench_of([(100, :lens(400, 50)), (600, :lens(100, 50))], object: object))
  expect images.map(image => image.place) == [:at(400), :infinity]
  expect images[0].extent is :height(height) and is_near(height, -13.968308)
  expect images[1].extent is :slope(slope) and is_near(slope / object.extent(), -4.0)
}
