// All the light from one point of the object, as each rim trims it, and the rays to draw in it.
import ./bench { Bench }
import ./parts { Part }
import ./rays { Ray, launch }
import ./tolerances { is_at_image }

// A range of aims, as `rays.launch` takes them.
pub data Span { low: F64, high: F64 }

pub fn Span.width(self) -> F64 { @high - @low }

fn Span.at(self, fraction: F64) -> F64 { @low + @width() * fraction }

// A piece of the beam, which lies between two rays from where they start as far as `end`.
pub data Stretch { one_edge: Ray, other_edge: Ray, end: Int }

// Either some aims get past every rim, or one rim stops the last of them.
pub type Fate = survives(Span) | cut_off(rim: Part)

pub data Beam { stretches: List<Stretch>, fate: Fate }

pub fn from_point(point: F64, bench: Bench, until: Int) -> Beam {
  var span = first_span(point, bench), stretches = List<Stretch>(), passed = List<Part>()
  for part in bench.in_order() {
    stretches.push(stretch(span, point, bench, passed, part.position))
    diameter = part.diameter() else return Beam { stretches, fate: :survives(span) }
    span = trimmed(span, Aiming(point, part.position, bench), rays.clear_radius(diameter))
      else return Beam { stretches, fate: :cut_off(part) }
    passed.push(part)
  }

  stretches.push(stretch(span, point, bench, passed, until))
  Beam { stretches, fate: :survives(span) }
}

fn stretch(span: Span, point: F64, bench: Bench, passed: [Part], end: Int) -> Stretch {
  var one_edge = launch(bench.object, point, span.low)
  var other_edge = launch(bench.object, point, span.high)
  for part in passed {
    one_edge = one_edge.through(part)
    other_edge = other_edge.through(part)
  }

  Stretch { one_edge, other_edge, end }
}

// At one position, the height of a ray from one point is `offset + gain * aim`.
pub data Aiming { offset: F64, gain: F64 }

pub fn Aiming.new(point: F64, position: Int, bench: Bench) -> Aiming {
  parts = bench.in_order()
  Aiming {
    offset: launch(bench.object, point, 0.0).carried_to(position, parts).height,
    gain: launch(bench.object, rays.foot, 1.0).carried_to(position, parts).height,
  }
}

pub fn Aiming.aim_for(self, height: F64) -> F64 { (height - @offset) / @gain }

fn trimmed(span: Span, aiming: Aiming, radius: F64) -> Span? {
  // At an image every ray has the same height, so they all pass or none does.
  if is_at_image(aiming.gain) {
    return if aiming.offset.abs() <= radius { span } else { none }
  }

  (one, other) = (aiming.aim_for(-radius), aiming.aim_for(radius))
  left = Span { low: max(span.low, min(one, other)), high: min(span.high, max(one, other)) }
  if left.width() > 0.0 { left } else { none }
}

// Light goes every way, but only what falls on the first part or just round it is drawn.
fn first_span(point: F64, bench: Bench) -> Span {
  first = bench.in_order().first()
  aiming = Aiming(point, first?.position else bench.rail.length, bench)
  radius = F64(first?.diameter() else 50) / 2.0 + 10.0
  Span { low: aiming.aim_for(-radius), high: aiming.aim_for(radius) }
}

// Five rays across the light that survives, however narrow that is, and some of those that don't.
pub fn fan(point: F64, bench: Bench, fate: Fate) -> List<Ray> {
  whole = first_span(point, bench)
  var aims = List.filled_by(9, i => whole.at(F64(i) / 8.0))
  if fate is :survives(span) {
    margin = whole.width() / 50.0
    aims.retain(aim => aim < span.low - margin or aim > span.high + margin)
    for fraction in [0.001, 0.25, 0.5, 0.75, 0.999] { aims.push(span.at(fraction)) }
  }

  aims.map(aim => launch(bench.object, point, aim))
}

// The textbook's rays from the tip: parallel to the axis, through the center of the first lens, and
// in line with its first focal point. Any that the object doesn't send is left out.
pub fn principal_rays(bench: Bench) -> List<Ray> {
  lens = bench.in_order().first_where(part => part.is_lens()) else return []
  focal = lens.focal() else panic("a lens has a focal length")
  var aims: List<F64> = if bench.object.is_distant { [] } else { [0.0] }
  for target in [lens.position, lens.position - focal] {
    offset = launch(bench.object, rays.tip, 0.0).moved_to(target).height
    gain = launch(bench.object, rays.foot, 1.0).moved_to(target).height
    if gain != 0.0 { aims.push(-offset / gain) }
  }

  aims.map(aim => launch(bench.object, rays.tip, aim))
}
