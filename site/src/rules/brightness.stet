// Which rim limits the brightness. Opticians call it the aperture stop. It needn't be the smallest
// hole, since the beam is wider in some places than in others.
import big { Integer }
import ./axial { Crossing }
import ./bench { Bench }
import ./parts { Part }

// `room / need` is the rim's diameter divided by the axial ray's height there. So it measures the
// widest cone from the object's foot that this rim would let through.
type Rim { part: Part, room: Integer, need: Integer }
  claim @room.value() > 0 and @need.value() >= 0

fn rim_at(crossing: Crossing) -> Rim? {
  room = crossing.ray.scale.abs().mul_int(try crossing.part.diameter())
  Rim { part: crossing.part, room, need: crossing.ray.height.abs() }
}

spec fn passes_less(a: Rim, b: Rim) -> Bool {
  a.room.value() * b.need.value() < b.room.value() * a.need.value()
}

fn Rim.is_tighter_than(self, other: Rim) -> Bool {
  claim result == passes_less(self, other)

  @room.mul(other.need).compare(other.room.mul(@need)) < 0
}

fn Rim.tightness(self) -> F64 { axial.quotient(@need, @room) }

fn tightest(rims: [Rim]) -> Rim? {
  claim (result is none) == rims.is_empty()
  claim if result is some(found) {
    rims.has(found) and every rim in rims { not passes_less(rim, found) }
  }

  var best = try rims.first()
  for rim in rims {
    if rim.is_tighter_than(best) { best = rim }
  }

  best
}

// `share` is how much of a rim's diameter is used by the light that gets all the way through.
pub data Fill { part: Part, share: F64 }

pub data Limit {
  // The rim that limits the light, and any later ones that are exactly as tight.
  stop: Part,
  tied: List<Part>,
  // The tightest of the other rims.
  runner_up: Part?,
  // The largest aim, as `rays.launch` takes it, with which a ray from the foot gets through.
  widest_aim: F64,
  fills: List<Fill>,
}

pub fn Limit.is_set_by(self, part: Part) -> Bool { @stop == part or @tied.has(part) }

// This is none for the screen, and for a part that's beyond it.
pub fn Limit.share_of(self, part: Part) -> F64? {
  @fills.first_where(fill => fill.part == part)?.share
}

// Returns none if light meets no rim. One that's beyond the screen doesn't count.
pub fn limit(bench: Bench) -> Limit? {
  lit = axial.crossings(bench).filter(crossing => bench.is_lit(crossing.part.position))
  rims = lit.filter_map(rim_at)
  stop = try tightest(rims)
  others = rims.filter(rim => rim.part != stop.part)
  Limit {
    stop: stop.part,
    tied: others.filter(rim => not stop.is_tighter_than(rim)).map(rim => rim.part),
    runner_up: tightest(others.filter(rim => stop.is_tighter_than(rim)))?.part,
    widest_aim: 0.5 / stop.tightness(),
    fills: rims.map(rim => Fill { part: rim.part, share: rim.tightness() / stop.tightness() }),
  }
}
