// Each number on the bench that can be adjusted is a dial. Dragging, the arrow keys and typing all
// go through here, so they all have the same limits.
import ./bench { Bench }
import ./parts { Focal, Id, Object, Part }
import ./typing { Unit }

pub type Dial =
  | object_position
  | object_height
  | object_angle
  | position(Id)
  | diameter(Id)
  | focal(Id)

pub type Refusal = outside(low: Int, high: Int) | occupied | too_strong | missing

// The part that the dial is on, or none if it's on the object.
pub fn Dial.owner(self) -> Id? {
  match self {
    :position(id) | :diameter(id) | :focal(id) => id
    else => none
  }
}

pub table title(dial: Dial) -> Str {
  :object_position or :position(_) => "Position"
  :object_height                   => "Height"
  :object_angle                    => "Angular height"
  :diameter(_)                     => "Diameter"
  :focal(_)                        => "Focal length"
}

pub fn Dial.unit(self) -> Unit {
  if self is :object_angle { :degrees } else { :centimeters }
}

// This is none if the bench has no such dial.
pub fn Dial.reading(self, bench: Bench) -> Int? {
  match self {
    :object_position => bench.object.position
    :object_height => bench.object.height
    :object_angle => bench.object.angle
    :position(id) => (try bench.part(id)).position
    :diameter(id) => try bench.part(id)?.diameter()
    :focal(id) => try bench.part(id)?.focal()
  }
}

pub fn Dial.limits(self, bench: Bench) -> (Int, Int) {
  match self {
    :object_position => (0, (bench.in_order().first()?.position else bench.rail.length) - 1)
    :object_height => (1, parts.tallest)
    :object_angle => (1, parts.steepest)
    :position(_) => (bench.object.start() + 1, bench.rail.length)
    :diameter(_) => (1, parts.widest)
    :focal(_) => (-parts.longest_focal, parts.longest_focal)
  }
}

// The bench with this dial at exactly `value`.
pub fn Dial.set_to(self, value: Int, take bench: Bench) -> Bench fails Refusal {
  (low, high) = @limits(bench)
  if value < low or value > high { fail Refusal.outside(low, high) }

  object = bench.object
  fits = match self {
    :object_position => bench.set_object(Object { ..object, position: value })
    :object_height => bench.set_object(Object { ..object, height: value })
    :object_angle => bench.set_object(Object { ..object, angle: value })
    :position(id) | :diameter(id) | :focal(id) => {
      changed = @set_on_part(bench.part(id) else fail Refusal.missing, value)
      bench.set_part(changed)
    }
  }

  if not fits { fail Refusal.occupied }
  bench
}

fn Dial.set_on_part(self, part: Part, value: Int) -> Part {
  match (self, part.shape) {
    (:position(_), _) => Part { ..part, position: value }
    (:diameter(_), :opening(_)) => Part { ..part, shape: :opening(value) }
    (:diameter(_), :lens(focal, _)) => Part { ..part, shape: :lens(focal, value) }
    (:focal(_), :lens(_, diameter)) => {
      Part { ..part, shape: :lens(Focal.of(value) else fail Refusal.too_strong, diameter) }
    }
    else => fail Refusal.missing
  }
}

// The bench with this dial as near to `wanted` as its limits allow. If that value is refused, the
// dial goes on to the next that isn't, which is how one part hops over another.
pub fn Dial.eased_to(self, wanted: Int, goes_up: Bool, bench: Bench) -> Bench {
  (low, high) = @limits(bench)
  var value = wanted.clamp(low, high)
  while low <= value <= high {
    return @set_to(value, copy bench) catch _ {
      value += if goes_up { 1 } else { -1 }
      continue
    }
  }

  bench
}
