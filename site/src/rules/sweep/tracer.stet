// Carries the object's light along the rail a part at a time, so that the sweep can try many places
// for one lens without tracing what's in front of it again.
import ../beams { Span }
import ../parts { Object, Part, Position }
import ../rays
import ../tolerances { is_tighter }

// The object's light as it leaves `position`, much as a Passage has it for a whole bench.
pub data Light {
  position: Position,
  // As `Object.extent` gives it.
  extent: F64,
  // The foot's ray whose aim is 1, multiplied by `scale`. As in an AxialRay, that keeps it in whole
  // numbers, and for two lenses a float holds those exactly.
  foot_height: F64,
  foot_slope: F64,
  scale: F64 = 1.0,
  // The tip's ray whose aim is 0.
  tip_height: F64,
  tip_slope: F64,
  // The tip's ray through the center of the stop, and the foot's widest aim through that hole.
  chief_height: F64 = 0.0,
  chief_slope: F64 = 0.0,
  widest_aim: F64 = any_aim,
  // The tip's aims that have got through. As the panel does, `lit` adds a picometer to each rim,
  // which would be enough to break a tie between two beams.
  lit: Span = Span { low: -any_aim, high: any_aim },
  beam: Span = Span { low: -any_aim, high: any_aim },
}

const any_aim = 1e9

pub fn Light.new(object: Object) -> Light {
  (foot, tip) = (rays.launch(object, rays.foot, 1.0), rays.launch(object, rays.tip, 0.0))
  Light {
    position: object.start(),
    extent: object.extent(),
    foot_height: foot.height,
    foot_slope: foot.slope,
    tip_height: tip.height,
    tip_slope: tip.slope,
  }
}

pub fn Light.is_whole(self) -> Bool { @lit.width() >= 0.0 }

// How wide a hole that's `run` further on would leave the beam. One at an image doesn't narrow it.
pub fn Light.beam_through(self, diameter: Int, run: F64) -> F64 {
  foot_height = @foot_height + @foot_slope * run
  if foot_height == 0.0 { return @beam.width() }

  aim_per_mm = @scale / foot_height
  central_aim = -(@tip_height + @tip_slope * run) * aim_per_mm
  reach = F64(diameter) / 2.0 * aim_per_mm.abs()
  min(@beam.high, central_aim + reach) - max(@beam.low, central_aim - reach)
}

pub fn Light.pass(edit self, part: Part) {
  run = F64(part.position - @position)
  @position = part.position
  @foot_height += @foot_slope * run
  @tip_height += @tip_slope * run
  @chief_height += @chief_slope * run
  @pass_hole(part.diameter() else panic("light goes only through holes"))

  focal = F64(part.focal() else return)
  @tip_slope -= @tip_height / focal
  @chief_slope -= @chief_height / focal
  @foot_slope = @foot_slope * focal - @foot_height
  @foot_height *= focal
  @scale *= focal
}

fn Light.pass_hole(edit self, diameter: Int) {
  // At an image every ray has the same height, so they all pass or none does.
  if @foot_height == 0.0 {
    if @tip_height.abs() > rays.clear_radius(diameter) { @lit.low = any_aim }
    return
  }

  aim_per_mm = @scale / @foot_height
  (central_aim, reach) = (-@tip_height * aim_per_mm, F64(diameter) / 2.0 * aim_per_mm.abs())
  trim(edit @beam, central_aim, reach)
  trim(edit @lit, central_aim, rays.clear_radius(diameter) * aim_per_mm.abs())

  // Of holes that tie, the first is the stop. A reach goes as one over the tightness, so these are
  // the other way round.
  if is_tighter(@widest_aim, reach) {
    @widest_aim = reach
    @chief_height = 0.0
    @chief_slope = @tip_slope + @foot_slope / @scale * central_aim
  }
}

fn trim(edit span: Span, middle: F64, reach: F64) {
  span.low = max(span.low, middle - reach)
  span.high = min(span.high, middle + reach)
}

// The rest of these say what would come of a lens that's `run` further on. They rule out most of
// its places far more quickly than `pass` could, and give plain floats, since a record for each
// place can double the time of a search. The foot's ray is multiplied by `scale` and by the focal
// length, as it would be once past the lens.
//
// They're inline so that each loop has its own copy. Chromium tunes a function to the numbers that
// it has met so far, and sharing these with a free screen's loop slows a kept one's by a third.

pub inline fn Light.foot_height_past(self, focal: F64, run: F64) -> F64 {
  (@foot_height + @foot_slope * run) * focal
}

pub inline fn Light.foot_slope_past(self, focal: F64, run: F64) -> F64 {
  @foot_slope * focal - (@foot_height + @foot_slope * run)
}

// How far beyond the lens the foot's ray meets the axis, to the nearest millimeter. The ray is in
// whole numbers, so an image that's just halfway goes up, as it does in the report.
pub inline fn image_distance(height: F64, slope: F64) -> F64 { (0.5 - height / slope).floor() }

// The height of the picture that's `throw` beyond the lens, if the stop is a hole that the light
// has already passed.
pub inline fn Light.height_by_earlier_stop(self, focal: F64, run: F64, throw: F64) -> F64 {
  at_lens = @chief_height + @chief_slope * run
  at_lens + (@chief_slope - at_lens / focal) * throw
}
