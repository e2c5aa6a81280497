// The picture that she asks for.
import ./bench { Bench }
import ./parts { Position }
import ./tolerances { picometer }

pub const tallest_picture = 1000

pub type PictureHeight = Int where 1 <= it <= tallest_picture

pub table WayUp | label: Str {
  either        | "Either"
  upright       | "Upright"
  inverted      | "Inverted"
}

pub data Wish { height: PictureHeight, way_up: WayUp, keeps_screen: Bool = false }

// Where the screen has to stay. This is none if it may go anywhere, as it may if there isn't one.
pub fn Wish.kept_screen(self, bench: Bench) -> Position? {
  if @keeps_screen { bench.screen()?.position } else { none }
}

// How many millimeters taller or shorter than hers a picture may be.
pub fn Wish.leeway(self) -> F64 { F64(@height) * 0.05 + picometer }

// As in a Picture, `height` is negative if it's inverted.
pub fn Wish.is_met_by(self, height: F64) -> Bool {
  measured = match @way_up {
    :either => height.abs()
    :upright => height
    :inverted => -height
  }

  (measured - F64(@height)).abs() <= @leeway()
}

// How far a height is from hers, once it's rounded to whole millimeters.
pub fn Wish.miss(self, height: F64) -> F64 {
  ((height.abs() + picometer).round() - F64(@height)).abs()
}

test "5% off is near enough, either way, and a nanometer more isn't" {
  wish = Wish { height: each(1, 40, 1000), way_up: :either }
  (height, sign) = (F64(wish.height), each(1.0, -1.0))
  expect wish.is_met_by(height * 1.05 * sign) and wish.is_met_by(height * 0.95 * sign)
  expect not wish.is_met_by((height * 1.05 + 1e-6) * sign)
  expect not wish.is_met_by((height * 0.95 - 1e-6) * sign)
}

expect WayUp.all.map(way_up => Wish { height: 40, way_up }.is_met_by(40.0)) == [true, true, false]
expect WayUp.all.map(way_up => Wish { height: 40, way_up }.is_met_by(-40.0)) == [true, false, true]

expect [39.4, 39.5, -40.4, -40.5].map(height => Wish { height: 40, way_up: :either }.miss(height))
  == [1.0, 0.0, 0.0, 1.0]
