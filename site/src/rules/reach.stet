// The places where the drawing can be taken hold of. Lengths are in the drawing's units.
import ./bench { Bench }
import ./dials { Dial }
import ./frame { Frame, axis_y }
import ./parts { Id, Part }

// How far from its middle each kind of shape can be pressed.
pub const of_column = 16.0
pub const of_dot = 13.0
pub const of_letter = 11.0

// The way that a handle is pulled to make its dial's value larger.
pub type Pull = right | left | up | down

// A part's handle is a column from (x, y) down to the rail. Arrows and focal points are dots there.
pub data Handle { dial: Dial, pull: Pull, x: F64, y: F64 }

// In the order that they're drawn, with the small ones last, so that no large one covers them.
pub fn handles(bench: Bench, scale: Frame, selected: Id?) -> List<Handle> {
  object = bench.object
  (x, height) = (scale.x(object.position), F64(object.height))
  var found = List<Handle>()
  if not object.is_distant {
    found.push(Handle { dial: :object_position, pull: :right, x, y: scale.y(height) })
  }

  for part in bench.parts {
    dial = Dial.position(part.id())
    found.push(Handle { dial, pull: :right, x: scale.x(part.position), y: frame.top })
  }

  for part in bench.parts {
    found.extend(rims(part, scale))
    found.extend(focal_points(part, scale, part.id() == selected))
  }

  if not object.is_distant {
    y = axis_y - scale.knob_reach(height, 12.0)
    found.push(Handle { dial: :object_height, pull: :up, x, y })
  }

  found
}

// The knobs sit just outside the hole, but never so far out that one covers the carrier.
fn rims(part: Part, scale: Frame) -> List<Handle> {
  diameter = part.diameter() else return []
  (dial, x) = (Dial.diameter(part.id()), scale.x(part.position))
  out = min(scale.knob_reach(F64(diameter) / 2.0, 9.0), 128.0)
  [Handle { dial, pull: :up, x, y: axis_y - out }, Handle { dial, pull: :down, x, y: axis_y + out }]
}

// If the selected lens's focal point is out of sight, its handle waits at the edge of the drawing.
fn focal_points(part: Part, scale: Frame, is_selected: Bool) -> List<Handle> {
  var found = List<Handle>()
  for pull in [Pull.left, :right] {
    position = focal_position(part, pull) else continue
    if is_selected or scale.shows(position) {
      x = scale.x(position).clamp(12.0, frame.width - 12.0)
      found.push(Handle { dial: :focal(part.id()), pull, x, y: axis_y })
    }
  }

  found
}

// F is pulled left, and F′ right.
pub fn focal_position(part: Part, pull: Pull) -> Int? {
  focal = try part.focal()
  part.position + if pull == :right { focal } else { -focal }
}

pub fn Handle.symbol(self) -> Str {
  if @pull == :right { "F′" } else { "F" }
}

// Where a focal point's letter is, from its dot. In a telescope two focal points coincide, and each
// can still be picked up by its letter.
pub fn Handle.letter_offset(self) -> (F64, F64) {
  if @pull == :right { (-8.0, -19.0) } else { (8.0, 19.0) }
}

pub fn Handle.label(self) -> Text {
  owner = @dial.owner()?.name() else "Object"
  match @dial {
    :object_position | :position(_) => "{owner} position"
    :object_height | :object_angle => "{owner} height"
    :diameter(_) => "{owner} {if @pull == :up { "upper" } else { "lower" }} rim"
    :focal(_) => "{owner} focal point {@symbol()}"
  }
}
