// Where things go in the drawing. Heights are stretched, as in any ray diagram.
import ./bench { Bench, Rail }
import ./images

pub const width = 1200.0
pub const height = 432.0
pub const axis_y = 190.0

// Light is drawn between these two lines, and the plates reach from one to the other.
pub const top = 46.0
pub const bottom = 334.0

pub const rail_y = 348.0

const margin = 60.0
const usual_units_per_mm_up = 2.6

// In millimeters. A caption rounds any height under this to 20.0 cm or less.
const too_tall = 200.5

// An image that the drawing shrinks for is drawn this tall, so that no carrier hides its tip.
const fitted_height = 134.0

// A hundredth of a unit is too fine to see, and keeps the markup short.
pub fn rounded(units: F64) -> F64 { (units * 100.0).round() / 100.0 }

pub data Frame { rail: Rail, units_per_mm_up: F64 = usual_units_per_mm_up }

// Heights shrink only if an image along the rail would run off the drawing, and isn't too tall.
pub fn Frame.around(bench: Bench) -> Frame {
  var tallest = 0.0
  for image in images.formed_by(bench) {
    position = image.position() else continue
    :height(signed) = image.extent else continue
    if 0 <= position <= bench.rail.length and signed.abs() < too_tall {
      tallest = max(tallest, signed.abs())
    }
  }

  usual = Frame { rail: bench.rail }
  if usual.y(tallest) >= top { return usual }
  Frame { ..usual, units_per_mm_up: fitted_height / tallest }
}

pub fn Frame.y(self, millimeters: F64) -> F64 { rounded(axis_y - millimeters * @units_per_mm_up) }

// How tall something of this height is drawn.
pub fn Frame.rise(self, millimeters: F64) -> F64 { rounded(millimeters * @units_per_mm_up) }

// This is 0 at the usual scale, and nears 1 as heights shrink.
pub fn Frame.shrinkage(self) -> F64 { 1.0 - @units_per_mm_up / usual_units_per_mm_up }

pub fn Frame.units_per_mm(self) -> F64 { (width - 2.0 * margin) / F64(@rail.length) }

pub fn Frame.x(self, position: Int) -> F64 { rounded(margin + F64(position) * @units_per_mm()) }

// The positions at the drawing's two edges.
pub fn Frame.first(self) -> Int { -(margin / @units_per_mm()).ceil().to_int_clamped(0, 1000) }
pub fn Frame.last(self) -> Int { @rail.length - @first() }

// Whether there's room to draw something at this position.
pub fn Frame.shows(self, position: Int) -> Bool { 12.0 <= @x(position) <= width - 12.0 }

// Moves labels sideways until their centers are `gap` apart and they're all in the drawing. The
// centers have to be in order. Averaging a push each way keeps a crowd centered where it was.
pub fn spread(centers: [F64], gap: F64) -> List<F64> {
  rightward = pushed_left(pushed_right(centers, gap), gap)
  leftward = pushed_right(pushed_left(centers, gap), gap)
  List.filled_by(centers.size, i => (rightward[i] + leftward[i]) / 2.0)
}

fn pushed_right(centers: [F64], gap: F64) -> List<F64> {
  var pushed = List<F64>()
  for center in centers {
    pushed.push(max(center, (pushed.last() else (-gap / 2.0)) + gap))
  }

  pushed
}

fn pushed_left(centers: [F64], gap: F64) -> List<F64> {
  mirrored(pushed_right(mirrored(centers), gap))
}

fn mirrored(centers: [F64]) -> List<F64> { centers.reversed().map(center => width - center) }

expect spread([0.0, 500.0, 520.0, 900.0], 100.0) == [50.0, 460.0, 560.0, 900.0]

test "a dozen labels never overlap or leave the drawing" (places: List<u8>) {
  centers = places[..min(places.size, 12)].sorted().map(place => F64(place) * 5.0)
  found = spread(centers, 100.0)
  expect found.all(center => 50.0 <= center <= 1150.0)
  for i in 1..found.size { expect found[i] - found[i - 1] >= 100.0 }
}
