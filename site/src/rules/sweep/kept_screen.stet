// The picture that the last lens of a layout throws on a screen that's kept where it is. That may
// be far from the image, where the blur and the height both depend on which hole is the stop.
import ../parts { Lens, Part, Position }
import ../picture { sharp_share }
import ../tolerances { doubt, is_tighter }
import ../wish { Wish }
import ./tracer { Light, image_distance }

// An opening between the lens and the screen, which is `gap` in front of the screen.
data LaterOpening { gap: F64, diameter: F64 }

// What stays the same while the lens slides along one empty stretch of the rail. A `run` is from
// the light to the lens, and the foot's ray is scaled as `Light.foot_height_past` has it.
pub type Projector {
  light: Light,
  focal: F64,
  diameter: F64,
  // From the light to the screen.
  room: F64,
  later_openings: List<LaterOpening>,
  // By Lagrange's invariant, this is the foot's ray's height at the stop, times the slope there of
  // the tip's ray through its center.
  lagrange: F64,
}

// `beyond` has the openings between the stretch and the screen.
pub fn Projector.new(light: Light, lens: Lens, beyond: [Part], screen: Position) -> Projector {
  Projector {
    light,
    focal: F64(lens.focal),
    diameter: F64(lens.diameter),
    room: F64(screen - light.position),
    later_openings: beyond.map(it => LaterOpening {
      gap: F64(screen - it.position),
      diameter: F64(it.diameter() else panic("an opening has a hole")),
    }),
    lagrange: -light.extent * (light.scale * F64(lens.focal)),
  }
}

// The places in this range that are worth a closer look. Most won't do whether the stop is an
// earlier hole, this lens or a later opening, and so there's no need to find out which it is.
pub fn Projector.shortlist(self, first: Position, last: Position, wish: Wish) -> List<Position> {
  (light, focal, room, lagrange) = (@light, @focal, @room, @lagrange.abs())
  (wanted, leeway, sharp_reach) = (F64(wish.height), wish.leeway() * (1.0 + doubt), @sharp_reach())
  var spots = List<Position>()
  for spot in first..=last {
    run = F64(spot - light.position)
    throw = room - run
    (at_lens, slope) = (light.foot_height_past(focal, run), light.foot_slope_past(focal, run))
    landing = (at_lens + slope * throw).abs()

    // The test for the lens is of `height_by_stop`, multiplied out, since a division is slow.
    if (light.height_by_earlier_stop(focal, run, throw).abs() - wanted).abs() <= leeway
        or (lagrange * throw - wanted * at_lens.abs()).abs() <= leeway * at_lens.abs()
        or landing <= sharp_reach
        or landing <= 0.5 * slope.abs() {
      spots.push(spot)
    }
  }

  spots
}

// If the stop is a later opening, the picture is sharp only when the foot's ray lands this near to
// the axis, or the screen is on the image.
fn Projector.sharp_reach(self) -> F64 {
  var widest = 0.0
  for opening in @later_openings {
    widest = max(widest, @lagrange.abs() * opening.gap / opening.diameter * sharp_share)
  }

  widest * (1.0 + 2.0 * doubt)
}

// `blur` is 0 if the screen is on the image.
pub data Projection { height: F64, blur: F64 }

pub fn Projector.project(self, run: F64) -> Projection {
  (at_lens, slope) = (@light.foot_height_past(@focal, run), @light.foot_slope_past(@focal, run))
  throw = @room - run
  stop = @stop(run, at_lens, slope)
  is_on_image = image_distance(at_lens, slope) == throw
  blur = if is_on_image { 0.0 } else { (at_lens + slope * throw).abs() / stop.tightness }
  Projection { height: stop.picture_height, blur }
}

// If its blur is just on the limit, only the panel can say whether it is.
pub fn Projection.may_be_sharp(self) -> Bool {
  @blur <= @height.abs() * sharp_share * (1.0 + doubt)
}

// `tightness` is the foot's ray's height at the hole, over the hole's diameter.
data Stop { tightness: F64, picture_height: F64 }

// The foot's ray leaves the lens at this height and slope. Of holes that tie, this is the first.
fn Projector.stop(self, run: F64, at_lens: F64, slope: F64) -> Stop {
  throw = @room - run
  var tightness = 0.5 * (@light.scale * @focal).abs() / @light.widest_aim
  var picture_height = @light.height_by_earlier_stop(@focal, run, throw)
  if is_tighter(at_lens.abs(), tightness * @diameter) {
    tightness = at_lens.abs() / @diameter
    picture_height = @height_by_stop(at_lens, throw)
  }

  for opening in @later_openings {
    at_opening = at_lens + slope * throw - slope * opening.gap
    if is_tighter(at_opening.abs(), tightness * opening.diameter) {
      tightness = at_opening.abs() / opening.diameter
      picture_height = @height_by_stop(at_opening, opening.gap)
    }
  }

  Stop { tightness, picture_height }
}

// The picture's height, if the stop is `gap` in front of the screen with no lens between them, and
// the foot's ray meets it at this height.
fn Projector.height_by_stop(self, foot_height: F64, gap: F64) -> F64 {
  @lagrange * gap / foot_height
}
