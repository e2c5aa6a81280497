// The way from the object to the screen, and how much of the object can send light along it.
import ./beams { Aiming }
import ./bench { Bench }
import ./rays { launch }

// The ray from `point` with this `aim` meets a hole at `point * offset + aim * gain`.
data Hole { aiming: Aiming, diameter: Int }

pub type Passage { holes: List<Hole> }

// This is none if there's no screen.
pub fn to_screen(bench: Bench) -> Passage? {
  var from_tip = launch(bench.object, rays.tip, 0.0)
  var from_foot = launch(bench.object, rays.foot, 1.0)
  var holes = List<Hole>()
  for part in bench.in_order() {
    from_tip = from_tip.through(part)
    from_foot = from_foot.through(part)
    aiming = Aiming { offset: from_tip.height, gain: from_foot.height }
    diameter = part.diameter() else return Passage { holes }
    holes.push(Hole { aiming, diameter })
  }

  none
}

// The part of the object's height, from its foot up, from which any light reaches the screen.
//
// Each hole passes a range of a point's aims, and those ranges share an aim so long as every two of
// them do. They all have the same middle for the foot, and slide steadily apart for higher points.
pub fn Passage.lit_share(self) -> F64 {
  var share = rays.tip
  for i, one in @holes {
    for other in @holes[..i] {
      // Both of these are multiplied by the two gains, since a hole at an image has a gain of 0.
      apart = (one.aiming.offset * other.aiming.gain - other.aiming.offset * one.aiming.gain).abs()
      room = rays.clear_radius(one.diameter) * other.aiming.gain.abs()
        + rays.clear_radius(other.diameter) * one.aiming.gain.abs()
      if apart * share > room { share = room / apart }
    }
  }

  share
}
