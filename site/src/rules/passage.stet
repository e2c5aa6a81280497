// The way from the object to the screen, and how much of the object can send light along it.
// It's all in floats, since the advice follows it from every millimeter of the rail during a drag.
import ./beams { Aiming }
import ./bench { Bench }
import ./rays { launch }
import ./tolerances { is_tighter }

// The ray from `point` with this `aim` meets a hole at `point * offset + aim * gain`.
data Hole { aiming: Aiming, diameter: Int }

pub type Passage {
  holes: List<Hole>,
  // Where rays meet the hole that limits the light, and the screen.
  stop: Aiming,
  pub readonly landing: Aiming,
  // The largest aim with which a ray from the foot gets through. `brightness.limit` has it exactly.
  pub readonly widest_aim: F64,
  // The slope at the screen of the foot's ray whose aim is 1.
  pub readonly final_slope: F64,
}

// This is none if there's no screen, or nothing in front of it.
pub fn to_screen(bench: Bench) -> Passage? {
  if bench.screen() is none { return none }

  var from_tip = launch(bench.object, rays.tip, 0.0)
  var from_foot = launch(bench.object, rays.foot, 1.0)
  var holes = List<Hole>()
  for part in bench.in_order() {
    from_tip = from_tip.through(part)
    from_foot = from_foot.through(part)
    aiming = Aiming { offset: from_tip.height, gain: from_foot.height }
    diameter = part.diameter() else {
      stop = try tightest(holes)
      return Passage {
        holes,
        stop: stop.aiming,
        landing: aiming,
        widest_aim: 0.5 / stop.tightness(),
        final_slope: from_foot.slope,
      }
    }

    holes.push(Hole { aiming, diameter })
  }

  panic("the screen is one of the parts")
}

fn Hole.tightness(self) -> F64 { @aiming.gain.abs() / F64(@diameter) }

// Of holes that tie, this is the first, however their heights were rounded.
fn tightest(holes: [Hole]) -> Hole? {
  var found = try holes.first()
  for hole in holes {
    if is_tighter(hole.tightness(), found.tightness()) { found = hole }
  }

  found
}

// How tall the picture would be if it were all lit. The middle of the tip's patch is where its ray
// through the center of the stop would land.
pub fn Passage.whole_height(self) -> F64 { @landing.offset + @landing.gain * @stop.aim_for(0.0) }

// The part of the object's height, from its foot up, from which any light reaches the screen.
//
// Each hole passes a range of a point's aims, and those ranges share an aim so long as every two of
// them do. They all have the same middle for the foot, and slide steadily apart for higher points.
pub fn Passage.lit_share(self) -> F64 {
  var share = rays.tip
  for i, one in @holes {
    for other in @holes[..i] {
      // Both of these are multiplied by the two gains, since a hole at an image has a gain of 0.
      apart = (one.aiming.offset * other.aiming.gain - other.aiming.offset * one.aiming.gain).abs()
      room = rays.clear_radius(one.diameter) * other.aiming.gain.abs()
        + rays.clear_radius(other.diameter) * one.aiming.gain.abs()
      if apart * share > room { share = room / apart }
    }
  }

  share
}
