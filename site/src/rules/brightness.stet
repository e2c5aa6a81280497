// Which rim limits the brightness. Opticians call it the aperture stop. It needn't be the smallest
// hole, since the beam is wider in some places than in others.
import big { Integer }
import ./axial { Crossing }
import ./bench { Bench }
import ./parts { Part }

// `room / need` is the rim's diameter divided by the axial ray's height there. So it measures the
// widest cone from the object's foot that this rim would let through.
type Rim { part: Part, room: Integer, need: Integer }
  claim @room.value() > 0 and @need.value() >= 0

// Light meets every lens and opening that has no screen in front of it.
spec fn is_rim_in_light(part: Part, bench: Bench) -> Bool {
  part.shape is not :screen and every other in bench.parts {
    other.shape is not :screen or part.position <= other.position
  }
}

spec fn room_at(crossing: Crossing) -> Int {
  scale = crossing.ray.scale.value()
  match crossing.part.shape {
    :lens(_, diameter) | :opening(diameter) => max(scale, -scale) * diameter
    :screen => 0
  }
}

spec fn need_at(crossing: Crossing) -> Int {
  max(crossing.ray.height.value(), -crossing.ray.height.value())
}

// Whether the hole at `a` is smaller than the one at `b`, for the width of the beam at each.
spec fn pinches_more(a: Crossing, b: Crossing) -> Bool {
  opaque

  room_at(a) * need_at(b) < room_at(b) * need_at(a)
}

spec fn is_measure_of(rim: Rim, crossing: Crossing) -> Bool {
  rim.part == crossing.part
    and rim.room.value() == room_at(crossing)
    and rim.need.value() == need_at(crossing)
}

fn rim_at(crossing: Crossing) -> Rim? {
  claim if result is some(rim) { is_measure_of(rim, crossing) }
  claim (result is none) == (crossing.part.shape is :screen)

  room = crossing.ray.scale.abs().mul_int(try crossing.part.diameter())
  Rim { part: crossing.part, room, need: crossing.ray.height.abs() }
}

spec fn passes_less(a: Rim, b: Rim) -> Bool {
  opaque

  a.room.value() * b.need.value() < b.room.value() * a.need.value()
}

proof fn tightness_is_an_order(a: Rim, between: Rim, b: Rim) {
  claim if passes_less(a, b) { passes_less(a, between) or passes_less(between, b) }
}

fn Rim.is_tighter_than(self, other: Rim) -> Bool {
  claim result == passes_less(self, other)

  @room.mul(other.need).compare(other.room.mul(@need)) < 0
}

fn Rim.tightness(self) -> F64 { axial.quotient(@need, @room) }

fn tightest(rims: [Rim]) -> Rim? {
  claim (result is none) == rims.is_empty()
  claim if result is some(found) {
    rims.has(found) and every rim in rims { not passes_less(rim, found) }
  }

  var best = try rims.first()
  for done, rim in rims {
    invariant rims.has(best) and every seen in rims[..done] { not passes_less(seen, best) }

    // A rim that beats the best so far isn't beaten by an earlier one.
    prove every seen in rims {
      if passes_less(seen, rim) { passes_less(seen, best) or passes_less(best, rim) }
    } by {
      tightness_is_an_order(seen, best, rim)
    }

    if rim.is_tighter_than(best) { best = rim }
  }

  best
}

// `share` is how much of a rim's diameter is used by the light that gets all the way through.
pub data Fill { part: Part, share: F64 }

pub data Limit {
  // The rim that limits the light, and any later ones that are exactly as tight.
  stop: Part,
  tied: List<Part>,
  // The tightest of the other rims, of which there are several if they tie.
  runners_up: List<Part>,
  // The largest aim, as `rays.launch` takes it, with which a ray from the foot gets through.
  widest_aim: F64,
  fills: List<Fill>,
}

pub fn Limit.is_set_by(self, part: Part) -> Bool { @stop == part or @tied.has(part) }

// This is none for the screen, and for a part that's beyond it.
pub fn Limit.share_of(self, part: Part) -> F64? {
  @fills.first_where(fill => fill.part == part)?.share
}

// Returns none if light meets no rim. One that's beyond the screen doesn't count.
pub fn limit(bench: Bench) -> Limit? {
  spec met = axial.crossings(bench).filter(crossing => is_rim_in_light(crossing.part, bench))
  claim (result is none) == every part in bench.parts { not is_rim_in_light(part, bench) }

  // A rim that the light never meets is never named.
  claim if result is some(found) {
    every part in [found.stop] + found.tied {
      bench.parts.has(part) and is_rim_in_light(part, bench)
    }
  }

  // Any other is named just when no rim is tighter, so all of those in a tie are.
  claim if result is some(found) {
    every rim in met {
      found.is_set_by(rim.part) == every other in met { not pinches_more(other, rim) }
    }
  }

  claim if result is some(found) { not found.tied.has(found.stop) }

  // A rim is a runner-up just when it isn't named, and only those that are can be tighter.
  claim if result is some(found) {
    every rim in met {
      found.runners_up.has(rim.part)
        == (not found.is_set_by(rim.part)
          and every other in met { found.is_set_by(other.part) or not pinches_more(other, rim) })
    }
  }

  // Each rim in the light has its share of the beam worked out.
  claim if result is some(found) {
    found.fills.map(fill => fill.part) == met.map(crossing => crossing.part)
      and every part in [found.stop] + found.tied { found.share_of(part) is not none }
  }

  rims = rims_in_light(axial.crossings(bench), bench)
  prove every rim in rims {
    bench.parts.has(rim.part) and is_rim_in_light(rim.part, bench)
  }

  prove every i in 0..rims.size {
    every j in 0..rims.size {
      passes_less(rims[i], rims[j]) == pinches_more(met[i], met[j])
    }
  }

  limit_among(rims)
}

spec fn are_in_order(rims: [Rim]) -> Bool {
  every later in 0..rims.size {
    every earlier in 0..later { rims[earlier].part.position < rims[later].part.position }
  }
}

fn rims_in_light(crossings: [Crossing], bench: Bench) -> List<Rim> {
  spec met = crossings.filter(crossing => is_rim_in_light(crossing.part, bench))
  claim result.size == met.size and every i, rim in result { is_measure_of(rim, met[i]) }

  var rims = List<Rim>()
  for done, crossing in crossings {
    spec met_so_far = crossings[..done].filter(it => is_rim_in_light(it.part, bench))

    invariant rims.size == met_so_far.size
    invariant every i, rim in rims { is_measure_of(rim, met_so_far[i]) }

    if bench.is_lit(crossing.part.position) and rim_at(crossing) is some(rim) { rims.push(rim) }
  }

  rims
}

fn limit_among(rims: [Rim]) -> Limit? {
  proved require are_in_order(rims)
  claim (result is none) == rims.is_empty()
  claim if result is some(found) {
    every part in [found.stop] + found.tied {
      any rim in rims { rim.part == part }
    }
  }

  claim if result is some(found) {
    every rim in rims {
      found.is_set_by(rim.part) == every other in rims { not passes_less(other, rim) }
    }
  }

  claim if result is some(found) {
    every rim in rims {
      found.runners_up.has(rim.part)
        == (not found.is_set_by(rim.part)
          and every other in rims { found.is_set_by(other.part) or not passes_less(other, rim) })
    }
  }

  claim if result is some(found) {
    found.fills.map(fill => fill.part) == rims.map(rim => rim.part)
  }

  claim if result is some(found) { not found.tied.has(found.stop) }

  stop = try tightest(rims)

  // A rim that ties with the stop is as tight as any.
  prove every rim in rims {
    every other in rims {
      if passes_less(other, rim) { passes_less(stop, rim) }
    }
  } by {
    // Nothing beats the stop, so it beats whatever another rim does.
    tightness_is_an_order(other, stop, rim)
  }

  others = rims.filter(rim => rim.part != stop.part)
  tied = others.filter(rim => not stop.is_tighter_than(rim)).map(rim => rim.part)
  prove every a in rims {
    every b in rims {
      if a.part == b.part { identical(a, b) }
    }
  }

  prove every part in tied {
    any rim in rims { rim.part == part and not passes_less(stop, rim) }
  }

  prove every rim in rims {
    if tied.has(rim.part) { not passes_less(stop, rim) }
  }

  Limit {
    stop: stop.part,
    tied,
    runners_up: tightest_apart_from([stop.part] + tied, rims),
    widest_aim: 0.5 / stop.tightness(),
    fills: rims.map(rim => Fill { part: rim.part, share: rim.tightness() / stop.tightness() }),
  }
}

fn tightest_apart_from(named: [Part], rims: [Rim]) -> List<Part> {
  proved require are_in_order(rims)
  claim every rim in rims {
    result.has(rim.part)
      == (not named.has(rim.part)
        and every other in rims { named.has(other.part) or not passes_less(other, rim) })
  }

  var found = List<Part>()
  for done, rim in rims {
    invariant every i, seen in rims {
      found.has(seen.part)
        == (i < done
          and not named.has(seen.part)
          and every other in rims { named.has(other.part) or not passes_less(other, seen) })
    }

    is_beaten = rims.any(other => not named.has(other.part) and other.is_tighter_than(rim))
    if not named.has(rim.part) and not is_beaten { found.push(rim.part) }
  }

  found
}
