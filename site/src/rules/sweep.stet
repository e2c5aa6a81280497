// Tries one or two lenses at every millimeter, to find their best layout. Six lenses have some 60
// million layouts, so this carries the light along the rail in floats, and seldom makes a bench.
import ./arrangement { Layout, arrange, is_wider }
import ./bench { Bench }
import ./parts { Lens, Part, Position }
import ./picture { sharp_share }
import ./sweep/tracer { Light }
import ./wish { Wish }

// The room that a holder needs, in millimeters.
const clearance = 30

// If there's no best layout, `was_any_cropped` says whether one would have done, but that a rim cut
// off the object's tip.
pub data Outcome { best: Layout? = none, was_any_cropped: Bool = false }

// The lenses are hers, in the light's order. It doesn't matter where they are now, or where the
// screen is unless it's kept.
pub fn best_layout(lenses: [Lens], wish: Wish, bench: Bench) -> Outcome {
  claim if result.best is some(best) and wish.kept_screen(bench) is some(screen) {
    best.screen == screen
  }

  kept = wish.kept_screen(bench)
  end = kept else bench.rail.length
  var sweep = Sweep {
    wish,
    bench,
    extent: bench.object.extent(),
    end,
    is_screen_kept: kept is not none,
    openings: bench.openings().filter(opening => opening.position <= end),
  }

  sweep.slide(lenses, [], Light(bench.object))
  sweep.outcome
}

type Sweep {
  wish: Wish,
  bench: Bench,
  extent: F64,
  // Where the screen is if it's kept, and otherwise the rail's end.
  end: Position,
  is_screen_kept: Bool,
  openings: List<Part>,
  outcome: Outcome = Outcome {},
}
  claim if @is_screen_kept and @outcome.best is some(best) { best.screen == @end }

// Slides the first of `lenses` along the rail beyond those that are placed, and the rest beyond it.
fn Sweep.slide(edit self, lenses: [Lens], placed: [Part], leaving: Light) {
  claim @is_screen_kept == old @is_screen_kept and @end == old @end

  var light = copy leaving
  for opening in @openings.filter(it => it.position > light.position) {
    @slide_up_to(opening.position, lenses, placed, light)
    light.pass(opening)
  }

  @slide_up_to(@end, lenses, placed, light)
}

// Does that for one empty stretch, from where the light is to the next opening or the end.
fn Sweep.slide_up_to(edit self, next: Position, lenses: [Lens], placed: [Part], light: Light) {
  if @can_skip(light.beam.width(), light.position) { return }
  if lenses.size == 1 {
    if @is_screen_kept {
      return @slide_last_to_kept_screen(next, lenses[0], placed, light)
    }

    return @slide_last(next, lenses[0], placed, light)
  }

  for spot in light.position + clearance..=next - clearance {
    first = lenses[0].at(spot)
    var leaving = copy light
    leaving.pass(first)
    @slide(lenses[1..], placed + [first], leaving)
  }
}

// Whether a layout can be skipped if its beam is at most this wide, and its screen at least this
// far along. A beam that has been cut off has a negative width, and the margin is for `Light.lit`.
fn Sweep.can_skip(self, beam: F64, screen: Int) -> Bool {
  is_cut_off = beam < -1e-5
  best = @outcome.best else return is_cut_off and @outcome.was_any_cropped
  loses = is_wider(best.beam, beam) or (not is_wider(beam, best.beam) and best.screen < screen)
  is_cut_off or (best.blur == 0.0 and best.miss == 0.0 and loses)
}

// Most of the time is spent here, so a few sums rule out most places before any is judged.
fn Sweep.slide_last(edit self, next: Position, lens: Lens, placed: [Part], light: Light) {
  proved require not @is_screen_kept

  (focal, wanted) = (F64(lens.focal), F64(@wish.height))
  (room, image_times_slope) = (F64(@end - light.position), @extent * light.scale * focal)
  leeway = min(@wish.leeway(), (@outcome.best?.miss else wanted) + 0.5) + 1e-6
  image_leeway = leeway + (wanted + leeway) * 0.018
  for step in clearance..=next - clearance - light.position {
    run = F64(step)
    height = light.foot_height + light.foot_slope * run
    slope = light.foot_slope * focal - height

    // These are whole numbers, so an image that's just halfway goes up, as it does in the report.
    distance = (0.5 - height * focal / slope).floor()
    if not (F64(clearance) <= distance <= room - run) { continue }

    // If the stop is a hole that the light has passed, the picture's tip is at `landing`. Any other
    // is 30 mm or more from the screen, which is within 0.5 mm of the image, and that leaves the
    // picture within 1.8% of the image's height.
    chief_height = light.chief_height + light.chief_slope * run
    landing = chief_height + (light.chief_slope - chief_height / focal) * distance
    image = image_times_slope / slope
    if (landing.abs() - wanted).abs() > leeway and (image.abs() - wanted).abs() > image_leeway {
      continue
    }

    spot = light.position + step
    screen = spot + (distance.to_int() else panic("the screen is on the rail"))
    if not @can_skip(light.beam_through(lens.diameter, run), screen) {
      @judge(placed, lens.at(spot), screen, 0.0, light)
    }
  }
}

// The panel's sums are rounded differently from these, but by far less than this part.
const doubt = 1e-6

// An opening that's `gap` in front of the screen.
data Hole { gap: F64, diameter: F64 }

// A kept screen may be far from the image, where the blur and the height both depend on which hole
// is the stop. Here the foot's ray is multiplied by `scale`, as it would be once past the lens.
fn Sweep.slide_last_to_kept_screen(
  edit self,
  next: Position,
  lens: Lens,
  placed: [Part],
  light: Light,
) {
  (focal, room) = (F64(lens.focal), F64(@end - light.position))
  (scale, wanted, leeway) = (light.scale * focal, F64(@wish.height), @wish.leeway())
  later_holes = @openings.filter(it => it.position >= next).map(it => Hole {
    gap: F64(@end - it.position),
    diameter: F64(it.diameter() else panic("an opening has a hole")),
  })

  // By Lagrange's invariant, this is the foot's ray's height at the stop, times the slope there of
  // the tip's ray through its center. So if the stop is a later hole, the picture is sharp only
  // when the foot's ray lands within `sharp_reach` of the axis, or the screen is on the image.
  lagrange = -@extent * scale
  var sharp_reach = 0.0
  for hole in later_holes {
    reach = lagrange.abs() * hole.gap / hole.diameter * sharp_share * (1.0 + 2.0 * doubt)
    sharp_reach = max(sharp_reach, reach)
  }

  earlier_tightness = 0.5 * scale.abs() / light.widest_aim
  blur_to_beat = (@outcome.best?.blur else wanted) * (1.0 + doubt)
  for step in clearance..=next - clearance - light.position {
    (run, throw) = (F64(step), room - F64(step))
    arriving = light.foot_height + light.foot_slope * run
    (at_lens, slope) = (arriving * focal, light.foot_slope * focal - arriving)
    at_screen = at_lens + slope * throw

    // Most places won't do whether the stop is a hole that the light has passed, this lens or a
    // later hole, and so there's no need to find out which it is.
    chief_height = light.chief_height + light.chief_slope * run
    height_by_earlier = chief_height + (light.chief_slope - chief_height / focal) * throw
    height_by_lens = lagrange * throw / at_lens
    if (height_by_earlier.abs() - wanted).abs() > leeway
        and (height_by_lens.abs() - wanted).abs() > leeway
        and at_screen.abs() > sharp_reach
        and at_screen.abs() > 0.5 * slope.abs() {
      continue
    }

    var tightness = earlier_tightness, height = height_by_earlier
    if at_lens.abs() > tightness * F64(lens.diameter) * (1.0 + 1e-10) {
      tightness = at_lens.abs() / F64(lens.diameter)
      height = height_by_lens
    }

    for hole in later_holes {
      at_hole = at_screen - slope * hole.gap
      if at_hole.abs() > tightness * hole.diameter * (1.0 + 1e-10) {
        tightness = at_hole.abs() / hole.diameter
        height = lagrange * hole.gap / at_hole
      }
    }

    is_on_image = (0.5 - at_lens / slope).floor() == throw
    blur = if is_on_image { 0.0 } else { at_screen.abs() / tightness }
    if blur > blur_to_beat or blur > height.abs() * sharp_share * (1.0 + doubt) { continue }
    if @wish.is_met_by(height) and not @can_skip(light.beam_through(lens.diameter, run), @end) {
      @judge(placed, lens.at(light.position + step), @end, blur, light)
    }
  }
}

fn Sweep.judge(
  edit self,
  placed: [Part],
  last: Part,
  screen: Position,
  blur: F64,
  arriving: Light,
) {
  proved require not @is_screen_kept or screen == @end

  var light = copy arriving
  light.pass(last)
  for opening in @openings {
    if not @is_screen_kept and (opening.position - screen).abs() < clearance { return }
    if last.position < opening.position < screen { light.pass(opening) }
  }

  height = light.chief_height + light.chief_slope * F64(screen - light.position)
  if not @wish.is_met_by(height) { return }
  if not light.is_whole() {
    @outcome.was_any_cropped = true
    return
  }

  found = Layout {
    lenses: placed + [last],
    screen,
    blur,
    miss: @wish.miss(height),
    beam: light.beam.width(),
  }

  if @outcome.best is some(best) and not found.is_better_than(best) { return }

  // If a blur is just on the limit, only the panel knows which way its rounding goes.
  if blur > height.abs() * sharp_share * (1.0 - doubt)
      and picture.on_screen(arrange(found, @bench))?.sharpness != :sharp {
    return
  }

  @outcome.best = found
}
