// The places where the drawing can be taken hold of, and which of them a press takes. Lengths are
// in the drawing's units.
import ./bench { Bench }
import ./dials { Dial }
import ./frame { Frame, axis_y }
import ./parts { Id, Part }

// How far from its middle each kind of shape can be pressed.
pub const of_column = 16.0
pub const of_dot = 13.0
pub const of_letter = 11.0

// How far a focal point's letter is above or below the axis.
const letter_rise = 19.0

// A focal point's letter can be pressed almost this far from the axis.
const clear_of_letters = letter_rise + of_letter + 2.0

// The selected part wins within this many pixels, so that any of several in contact can be dragged.
const favored_pixels = 4.0

// The way that a handle is pulled to make its dial's value larger.
pub type Pull = right | left | up | down

// A part's handle is a column from (x, y) down to the rail. Arrows and focal points are dots there.
pub data Handle { dial: Dial, pull: Pull, x: F64, y: F64 }

// In the order that they're drawn, with the small ones last, so that no large one covers them.
pub fn handles(bench: Bench, scale: Frame, selected: Id?) -> List<Handle> {
  object = bench.object
  (x, height) = (scale.x(object.position), F64(object.height))
  var found = List<Handle>()
  if not object.is_distant {
    found.push(Handle { dial: :object_position, pull: :right, x, y: scale.y(height) })
  }

  for part in bench.parts {
    dial = Dial.position(part.id())
    found.push(Handle { dial, pull: :right, x: scale.x(part.position), y: frame.top })
  }

  for part in bench.parts {
    found.extend(rims(part, scale))
    found.extend(focal_points(part, scale, part.id() == selected))
  }

  if not object.is_distant {
    y = axis_y - knob_rise(height, 12.0, scale)
    found.push(Handle { dial: :object_height, pull: :up, x, y })
  }

  found
}

// The knobs sit just outside the hole, but never so far out that one covers the carrier.
fn rims(part: Part, scale: Frame) -> List<Handle> {
  diameter = part.diameter() else return []
  (dial, x) = (Dial.diameter(part.id()), scale.x(part.position))
  out = min(knob_rise(F64(diameter) / 2.0, 9.0, scale), 128.0)
  [Handle { dial, pull: :up, x, y: axis_y - out }, Handle { dial, pull: :down, x, y: axis_y + out }]
}

// How far from the axis the knob for this height goes. That's usually `gap` beyond it. As heights
// shrink, knobs close in on the focal points' letters and not on the axis, where they'd be covered.
fn knob_rise(millimeters: F64, gap: F64, scale: Frame) -> F64 {
  extra = (clear_of_letters - gap) * scale.shrinkage()
  frame.rounded(millimeters * scale.units_per_mm_up + gap + extra)
}

// If the selected lens's focal point is out of sight, its handle waits at the edge of the drawing.
fn focal_points(part: Part, scale: Frame, is_selected: Bool) -> List<Handle> {
  var found = List<Handle>()
  for pull in [Pull.left, :right] {
    position = focal_position(part, pull) else continue
    if is_selected or scale.shows(position) {
      x = scale.x(position).clamp(12.0, frame.width - 12.0)
      found.push(Handle { dial: :focal(part.id()), pull, x, y: axis_y })
    }
  }

  found
}

// F is pulled left, and F′ right.
pub fn focal_position(part: Part, pull: Pull) -> Int? {
  focal = try part.focal()
  part.position + if pull == :right { focal } else { -focal }
}

pub fn Handle.symbol(self) -> Str {
  if @pull == :right { "F′" } else { "F" }
}

// Where a focal point's letter is, from its dot. In a telescope two focal points coincide, and each
// can still be picked up by its letter.
pub fn Handle.letter_offset(self) -> (F64, F64) {
  if @pull == :right { (-8.0, -letter_rise) } else { (8.0, letter_rise) }
}

// What tells a handle from the others, wherever it is moved to.
pub fn Handle.id(self) -> Text {
  owner = @dial.owner()?.mark() else "object"
  setting = match @dial {
    :object_position | :position(_) => "position"
    :object_height | :object_angle => "height"
    :diameter(_) => "diameter"
    :focal(_) => "focal"
  }

  "{owner}-{setting}-{@pull.name}"
}

// What a screen reader calls it.
pub fn Handle.label(self) -> Text {
  owner = @dial.owner()?.name() else "Object"
  match @dial {
    :object_position | :position(_) => "{owner} position"
    :object_height | :object_angle => "{owner} height"
    :diameter(_) => "{owner} {if @pull == :up { "upper" } else { "lower" }} rim"
    :focal(_) => "{owner} focal point {@symbol()}"
  }
}

pub fn Handle.is_column(self) -> Bool { @dial is :object_position | :position(_) }

// A column begins a little above its part, and ends a little way into the rail.
pub fn Handle.column_span(self) -> (F64, F64) { (@y - 2.0, frame.rail_y + 1.0) }

// `pixel` is how long one of the window's pixels is in the drawing.
pub data Press { x: F64, y: F64, pixel: F64 }

// This is none if the handle is out of reach.
fn Handle.distance(self, press: Press) -> F64? {
  (across, down) = (press.x - @x, press.y - @y)
  if @is_column() {
    (top, bottom) = @column_span()
    return if top <= press.y <= bottom { within(across.abs(), of_column) } else { none }
  }

  to_dot = within(across.hypot(down), of_dot)
  if @dial is not :focal(_) { return to_dot }
  (letter_x, letter_y) = @letter_offset()
  to_letter = within((across - letter_x).hypot(down - letter_y), of_letter) else return to_dot
  min(to_letter, to_dot else to_letter)
}

fn within(distance: F64, limit: F64) -> F64? {
  if distance <= limit { distance } else { none }
}

// The handle that a press takes. While no part is selected, the object is.
pub fn taken(all: [Handle], press: Press, selected: Id?) -> Handle? {
  claim (result is none) == every handle in all { handle.distance(press) is none }
  claim if result is some(found) { all.has(found) and found.distance(press) is not none }

  // Arrows and focal points come before parts. Then it's the selected one if that's within 4
  // pixels, and otherwise the nearest.
  claim if result is some(found) and found.distance(press) is some(near) {
    every other in all {
      if other.distance(press) is some(far) {
        if found.is_column() != other.is_column() {
          other.is_column()
        } else if other.dial.owner() == selected and far <= 4.0 * press.pixel {
          found.dial.owner() == selected and near <= far
        } else {
          near <= far or (found.dial.owner() == selected and near <= 4.0 * press.pixel)
        }
      }
    }
  }

  // A press at the height of a part never takes one that's farther along the rail from it, unless
  // that's selected and within 4 pixels.
  claim if result is some(found) and found.is_column() {
    (found.dial.owner() == selected and (press.x - found.x).abs() <= 4.0 * press.pixel)
      or every other in all {
        not (other.is_column()
          and other.y <= press.y <= frame.rail_y
          and (press.x - other.x).abs() < (press.x - found.x).abs())
      }
  }

  // A press on a part always takes something.
  claim every handle in all {
    if handle.is_column()
        and handle.y <= press.y <= frame.rail_y
        and (press.x - handle.x).abs() <= 16.0 {
      result is not none
    }
  }

  var best: Handle? = none
  for at, handle in all {
    invariant (best is none) == every other in all[..at] { other.distance(press) is none }
    invariant if best is some(found) {
      all.has(found)
        and found.distance(press) is not none
        and every other in all[..at] { not other.beats(found, press, selected) }
    }

    if handle.distance(press) is none { continue }
    if best is some(found) and found.beats(handle, press, selected) { continue }
    best = handle
  }

  best
}

// A tie goes to the selected one. Otherwise neither wins, and `taken` picks the one that's on top.
fn Handle.beats(self, other: Handle, press: Press, selected: Id?) -> Bool {
  near = @distance(press) else return false
  far = other.distance(press) else return true
  if @is_column() != other.is_column() { return other.is_column() }

  (is_selected, is_other_selected) = (@dial.owner() == selected, other.dial.owner() == selected)
  if is_selected == is_other_selected { return near < far }
  favored = favored_pixels * press.pixel
  if is_selected { near <= favored or near <= far } else { not (far <= favored or far <= near) }
}
