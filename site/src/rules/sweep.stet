// Tries one or two lenses at every millimeter, to find their best layout. Six lenses have some 60
// million layouts, so this carries the light along the rail in floats, and seldom makes a bench.
import ./arrangement { Layout, arrange }
import ./bench { Bench }
import ./parts { Lens, Part, Position }
import ./picture { sharp_share }
import ./sweep/kept_screen { Projector }
import ./sweep/tracer { Light, image_distance }
import ./tolerances { cut_off_width, doubt, height_doubt, is_wider }
import ./wish { Wish }

// The room that a holder needs, in millimeters.
const clearance = 30

// If there's no best layout, `was_any_cropped` says whether one would have done, but that a rim cut
// off the object's tip.
pub data Outcome { best: Layout? = none, was_any_cropped: Bool = false }

// The lenses are hers, in the light's order. It doesn't matter where they are now, or where the
// screen is unless it's kept.
pub fn best_layout(lenses: [Lens], wish: Wish, bench: Bench) -> Outcome {
  claim if result.best is some(best) and wish.kept_screen(bench) is some(screen) {
    best.screen == screen
  }

  screen: Screen = match wish.kept_screen(bench) {
    some(position) => :kept(position)
    none => :free(bench.rail.length)
  }

  openings = bench.openings().filter(opening => opening.position <= screen.farthest())
  var sweep = Sweep { wish, bench, screen, openings }
  sweep.slide(lenses, [], Light(bench.object))
  sweep.outcome
}

// A free screen goes on the last lens's image, and a kept one stays where it is.
type Screen = free(rail_end: Position) | kept(Position)

// Nothing beyond this can matter to a layout.
fn Screen.farthest(self) -> Position {
  match self {
    :free(position) | :kept(position) => position
  }
}

type Sweep {
  wish: Wish,
  bench: Bench,
  screen: Screen,
  openings: List<Part>,
  outcome: Outcome = Outcome {},
}
  claim if @screen is :kept(kept) and @outcome.best is some(best) { best.screen == kept }

// Slides the first of `lenses` along the rail beyond those that are placed, and the rest beyond it.
fn Sweep.slide(edit self, lenses: [Lens], placed: [Part], leaving: Light) {
  claim @screen == old @screen

  var light = copy leaving
  for opening in @openings.filter(it => it.position > light.position) {
    @slide_up_to(opening.position, lenses, placed, light)
    light.pass(opening)
  }

  @slide_up_to(@screen.farthest(), lenses, placed, light)
}

// The places where a lens has room between two other parts.
data Stretch { first: Position, last: Position }

// Does as `slide` does for one stretch, from where the light is to the next opening or the end.
fn Sweep.slide_up_to(edit self, next: Position, lenses: [Lens], placed: [Part], light: Light) {
  (first, last) = (light.position + clearance, next - clearance)
  if first > last or @can_skip(light.beam.width(), light.position) { return }
  if lenses.size == 1 {
    stretch = Stretch { first, last }
    return match @screen {
      :free(rail_end) => @slide_last_to_free_screen(rail_end, lenses[0], stretch, placed, light)
      :kept(screen) => @slide_last_to_kept_screen(screen, lenses[0], stretch, placed, light)
    }
  }

  for spot in first..=last {
    part = lenses[0].at(spot)
    var leaving = copy light
    leaving.pass(part)
    @slide(lenses[1..], placed + [part], leaving)
  }
}

// Whether a layout can be skipped if its beam is at most this wide, and its screen at least this
// far along. A beam that has been cut off has a negative width.
fn Sweep.can_skip(self, beam: F64, screen: Int) -> Bool {
  is_cut_off = beam < cut_off_width
  best = @outcome.best else return is_cut_off and @outcome.was_any_cropped
  loses = is_wider(best.beam, beam) or (not is_wider(beam, best.beam) and best.screen < screen)
  is_cut_off or (best.blur == 0.0 and best.miss == 0.0 and loses)
}

// Most of the time is spent here, so a few sums rule out most places before any is judged.
fn Sweep.slide_last_to_free_screen(
  edit self,
  rail_end: Position,
  lens: Lens,
  stretch: Stretch,
  placed: [Part],
  light: Light,
) {
  proved require @screen is :free(_)

  (focal, wanted) = (F64(lens.focal), F64(@wish.height))
  (room, image_times_slope) = (F64(rail_end - light.position), light.extent * light.scale * focal)
  leeway = min(@wish.leeway(), (@outcome.best?.miss else wanted) + 0.5) + height_doubt

  // A stop that the light hasn't yet passed is 30 mm or more from the screen, which is within 0.5
  // mm of the image. That leaves the picture within 1.8% of the image's height.
  image_leeway = leeway + (wanted + leeway) * 0.018
  for spot in stretch.first..=stretch.last {
    run = F64(spot - light.position)
    slope = light.foot_slope_past(focal, run)
    distance = image_distance(light.foot_height_past(focal, run), slope)
    if not (F64(clearance) <= distance <= room - run) { continue }

    image_height = image_times_slope / slope
    if (light.height_by_earlier_stop(focal, run, distance).abs() - wanted).abs() > leeway
        and (image_height.abs() - wanted).abs() > image_leeway {
      continue
    }

    screen = spot + (distance.to_int() else panic("the screen is on the rail"))
    if not @can_skip(light.beam_through(lens.diameter, run), screen) and @has_room_at(screen) {
      @judge(placed, lens.at(spot), screen, 0.0, light)
    }
  }
}

// Only a free screen needs this, since a kept one may be as near an opening as she has put it.
fn Sweep.has_room_at(self, screen: Int) -> Bool {
  @openings.all(opening => (opening.position - screen).abs() >= clearance)
}

fn Sweep.slide_last_to_kept_screen(
  edit self,
  screen: Position,
  lens: Lens,
  stretch: Stretch,
  placed: [Part],
  light: Light,
) {
  proved require @screen == :kept(screen)

  beyond = @openings.filter(it => it.position > stretch.last)
  projector = Projector(light, lens, beyond, screen)
  blur_to_beat = (@outcome.best?.blur else F64(@wish.height)) * (1.0 + doubt)
  for spot in projector.shortlist(stretch.first, stretch.last, @wish, blur_to_beat) {
    run = F64(spot - light.position)
    if @can_skip(light.beam_through(lens.diameter, run), screen) { continue }

    shown = projector.project(run)
    if shown.blur <= blur_to_beat and shown.may_be_sharp() and @wish.is_met_by(shown.height) {
      @judge(placed, lens.at(spot), screen, shown.blur, light)
    }
  }
}

// Follows all the light through a layout that has passed the quick sums, and keeps it if it's best.
fn Sweep.judge(
  edit self,
  placed: [Part],
  last: Part,
  screen: Position,
  blur: F64,
  arriving: Light,
) {
  proved require if @screen is :kept(kept) { screen == kept }

  var light = copy arriving
  light.pass(last)
  for opening in @openings {
    if last.position < opening.position < screen { light.pass(opening) }
  }

  height = light.chief_height + light.chief_slope * F64(screen - light.position)
  if not @wish.is_met_by(height) { return }
  if not light.is_whole() {
    @outcome.was_any_cropped = true
    return
  }

  found = Layout {
    lenses: placed + [last],
    screen,
    blur,
    miss: @wish.miss(height),
    beam: light.beam.width(),
  }

  if @outcome.best is some(best) and not found.is_better_than(best) { return }

  // If a blur is just on the limit, only the panel knows which way its rounding goes.
  if blur > height.abs() * sharp_share * (1.0 - doubt)
      and picture.on_screen(arrange(found, @bench))?.sharpness != :sharp {
    return
  }

  @outcome.best = found
}
