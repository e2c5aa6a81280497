// The picture that the last lens of a layout throws on a screen that's kept where it is. That may
// be far from the image, where the blur and the height both depend on which hole is the stop.
// What runs for each place is inline, so that no record is made for it.
import ../parts { Lens, Part, Position }
import ../picture { sharp_share }
import ../tolerances { doubt, is_tighter }
import ../wish { Wish }
import ./tracer { Light, image_distance }

// An opening between the lens and the screen, which is `gap` in front of the screen.
data LaterOpening { gap: F64, diameter: F64 }

// What stays the same while the lens slides along one empty stretch of the rail. A `run` is from
// the light to the lens, and the foot's ray is scaled as `Light.foot_height_past` has it.
pub type Projector {
  light: Light,
  focal: F64,
  diameter: F64,
  // From the light to the screen.
  room: F64,
  later_openings: List<LaterOpening>,
  // By Lagrange's invariant, this is the foot's ray's height at the stop, times the slope there of
  // the tip's ray through its center.
  lagrange: F64,
  // As a Stop has it, for the tightest hole that the light has already passed.
  earlier_tightness: F64,
}

// `beyond` has the openings between the stretch and the screen.
pub fn Projector.new(light: Light, lens: Lens, beyond: [Part], screen: Position) -> Projector {
  Projector {
    light,
    focal: F64(lens.focal),
    diameter: F64(lens.diameter),
    room: F64(screen - light.position),
    later_openings: beyond.map(it => LaterOpening {
      gap: F64(screen - it.position),
      diameter: F64(it.diameter() else panic("an opening has a hole")),
    }),
    lagrange: -light.extent * (light.scale * F64(lens.focal)),
    earlier_tightness: 0.5 * (light.scale * F64(lens.focal)).abs() / light.widest_aim,
  }
}

// The places in this range that are worth a closer look. They include all whose picture is sharp,
// as tall as she wants, and no blurrier than `blur_to_beat`. The blur is tested before the height,
// since it takes no division and rules out most places.
pub fn Projector.shortlist(
  self,
  first: Position,
  last: Position,
  wish: Wish,
  blur_to_beat: F64,
) -> List<Position> {
  (light, focal, room) = (@light, @focal, @room)
  heights = Heights(wish)

  // A blur is how far from the axis the foot's ray lands, over the stop's tightness.
  widest_blur =
    min(blur_to_beat, (heights.wanted + heights.leeway) * sharp_share) * (1.0 + 2.0 * doubt)
  (earlier_reach, lens_share) = (widest_blur * @earlier_tightness, widest_blur / @diameter)
  sharp_reach = @sharp_reach()
  var spots = List<Position>()
  for spot in first..=last {
    run = F64(spot - light.position)
    throw = room - run
    (at_lens, slope) = (light.foot_height_past(focal, run), light.foot_slope_past(focal, run))
    at_screen = at_lens + slope * throw
    landing = at_screen.abs()
    may_fit_by_lens_or_earlier = if @is_lens_tighter(at_lens) {
      landing <= lens_share * at_lens.abs() and heights.has(@height_by_stop(at_lens, throw))
    } else {
      landing <= earlier_reach and heights.has(light.height_by_earlier_stop(focal, run, throw))
    }

    if may_fit_by_lens_or_earlier
        or (landing <= sharp_reach and @may_fit_by_opening(at_screen, slope, heights))
        or landing <= 0.5 * slope.abs() {
      spots.push(spot)
    }
  }

  spots
}

// The heights that may be near enough to hers. `sign` is theirs, or 0 if either way up will do.
data Heights { wanted: F64, leeway: F64, sign: F64 }

inline fn Heights.new(wish: Wish) -> Heights {
  sign = match wish.way_up {
    :either => 0.0
    :upright => 1.0
    :inverted => -1.0
  }

  Heights { wanted: F64(wish.height), leeway: wish.leeway() * (1.0 + doubt), sign }
}

inline fn Heights.has(self, height: F64) -> Bool {
  (height.abs() - @wanted).abs() <= @leeway and height * @sign >= 0.0
}

// Whether some later opening would give one of these heights, if it were the stop. With `any` in
// place of this loop, Chromium makes room for the closure at every place, and takes twice as long.
inline fn Projector.may_fit_by_opening(self, at_screen: F64, slope: F64, heights: Heights) -> Bool {
  for opening in @later_openings {
    if heights.has(@height_by_stop(at_screen - slope * opening.gap, opening.gap)) { return true }
  }

  false
}

// If the stop is a later opening, the picture is sharp only when the foot's ray lands this near to
// the axis, or the screen is on the image.
fn Projector.sharp_reach(self) -> F64 {
  var widest = 0.0
  for opening in @later_openings {
    widest = max(widest, @lagrange.abs() * opening.gap / opening.diameter * sharp_share)
  }

  widest * (1.0 + 2.0 * doubt)
}

// `blur` is 0 if the screen is on the image.
pub data Projection { height: F64, blur: F64 }

pub inline fn Projector.project(self, run: F64) -> Projection {
  (at_lens, slope) = (@light.foot_height_past(@focal, run), @light.foot_slope_past(@focal, run))
  throw = @room - run
  stop = @stop(run, at_lens, slope)
  is_on_image = image_distance(at_lens, slope) == throw
  blur = if is_on_image { 0.0 } else { (at_lens + slope * throw).abs() / stop.tightness }
  Projection { height: stop.picture_height, blur }
}

// If its blur is just on the limit, only the panel can say whether it is.
pub inline fn Projection.may_be_sharp(self) -> Bool {
  @blur <= @height.abs() * sharp_share * (1.0 + doubt)
}

// `tightness` is the foot's ray's height at the hole, over the hole's diameter.
data Stop { tightness: F64, picture_height: F64 }

// The foot's ray leaves the lens at this height and slope. Of holes that tie, this is the first.
inline fn Projector.stop(self, run: F64, at_lens: F64, slope: F64) -> Stop {
  throw = @room - run
  var tightness = @earlier_tightness
  var picture_height = @light.height_by_earlier_stop(@focal, run, throw)
  if @is_lens_tighter(at_lens) {
    tightness = at_lens.abs() / @diameter
    picture_height = @height_by_stop(at_lens, throw)
  }

  for opening in @later_openings {
    at_opening = at_lens + slope * throw - slope * opening.gap
    if is_tighter(at_opening.abs(), tightness * opening.diameter) {
      tightness = at_opening.abs() / opening.diameter
      picture_height = @height_by_stop(at_opening, opening.gap)
    }
  }

  Stop { tightness, picture_height }
}

// Whether the lens is tighter than every earlier hole, if the foot's ray meets it at this height.
inline fn Projector.is_lens_tighter(self, at_lens: F64) -> Bool {
  is_tighter(at_lens.abs(), @earlier_tightness * @diameter)
}

// The picture's height, if the stop is `gap` in front of the screen with no lens between them, and
// the foot's ray meets it at this height.
inline fn Projector.height_by_stop(self, foot_height: F64, gap: F64) -> F64 {
  @lagrange * gap / foot_height
}
