import ./helpers { bench_of }
import ./parts { Position, Shape }

fn described(placed: [(Position, Shape)], object: Object = Object { position: 0 }) -> List<Text> {
  images.formed_by(bench_of(placed, object: object)).map(image => {
    scale = magnification(image, object) else "-"
    "{place(image)} | {nature(image)} | {size(image)} | {scale} | {catching(image)}"
  })
}

test "an image at or near infinity gets no position, height or magnification" {
  expect described([(200, :lens(200, 50))])
    == ["at infinity | upright | 5.7° tall | - | No, the rays leave parallel"]
  expect described([(201, :lens(200, 50))])
    == ["almost at infinity | real, inverted | 5.7° tall | - | No, the rays leave almost parallel"]
}

test "a diverging lens intercepts a real image, and throws it farther" {
  expect described([(200, :lens(100, 50)), (350, :lens(-100, 50))]) == [
    "at 40.0 cm | real, inverted | 2.0 cm tall | 1.00× | No, Lens B gets the light first",
    "at 45.0 cm | real, inverted | 4.0 cm tall | 2.00× | Yes",
  ]
}

test "a virtual image can be off the start of the rail" {
  expect described([(75, :lens(100, 50))]) == [
    "at −22.5 cm | virtual, upright | 8.0 cm tall | 4.00× | No, the rays only seem to come from it",
  ]
}

test "a telescope's magnification is one of angles" {
  expect described([(100, :lens(400, 50)), (600, :lens(100, 50))], object: Object {
    is_distant: true,
  })
    == [
      "at 50.0 cm | real, inverted | 1.4 cm tall | - | Yes",
      "at infinity | inverted | 8.0° tall | 4.00× in angle | No, the rays leave parallel",
    ]
}

test "no description has a huge number" (placed: List<(Position, Shape)>, object: Object) {
  for word in described(placed, object: object).join(" ").words() {
    expect word.bytes.count(byte => byte.is_digit()) <= 5
    expect not word.contains("NaN") and not word.starts_with("inf°")
  }
}
