// Where one thing could stand to bring the bench into focus, while the rest stay where they are.
import ./bench { Bench }
import ./dials { Dial }
import ./images
import ./passage
import ./picture
import ./rays
import ./tolerances { is_blurrier, is_in_focus }

// A screen can catch any image. Anything else is focused on the screen, or on infinity if there's
// none, as a telescope is for a relaxed eye. Failing an exact focus, a picture may be sharp enough.
pub type Goal = catch_an_image | focus_on_screen | sharp_enough | focus_at_infinity

pub data Advice { goal: Goal, dial: Dial, spots: List<Int> }

// This is none for a dial that moves nothing, or that moves something with no effect on focus.
// With no lens, it's also none unless a pinhole's picture can be made sharp.
pub fn advise(dial: Dial, bench: Bench) -> Advice? {
  // A place that's said to be sharp enough is one from which the panel says "Sharp".
  claim if result is some(given) and given.goal is :sharp_enough {
    given.spots.size == 1 and is_sharp_from(given.spots[0], dial, bench)
  }

  // If moving is said not to focus the screen, no place that passed the quick look is sharp.
  claim if result is some(given) and given.goal is :focus_on_screen and given.spots.is_empty() {
    every tried in trials(dial, bench) {
      tried.blur is none or not is_sharp_from(tried.spot, dial, bench)
    }
  }

  aim: Goal = if bench.screen() is none { :focus_at_infinity } else { :focus_on_screen }
  goal: Goal = match dial {
    :position(id) if id.kind == :screen => :catch_an_image
    :position(id) if id.kind == :lens => aim
    :object_position if not bench.object.is_distant => aim
    else => return none
  }

  advice = pursue(goal, dial, bench)
  if advice.goal is :sharp_enough or bench.parts.any(part => part.is_lens()) {
    advice
  } else {
    none
  }
}

fn pursue(goal: Goal, dial: Dial, bench: Bench) -> Advice {
  if goal is :catch_an_image { return Advice { goal, dial, spots: places_to_catch(bench) } }

  tried = trials(dial, bench)
  spots = roots(tried)
  if spots.is_empty() and sharpest_place(tried, dial, bench) is some(spot) {
    return Advice { goal: :sharp_enough, dial, spots: [spot] }
  }

  Advice { goal, dial, spots }
}

// An opening may be standing on an image.
fn places_to_catch(bench: Bench) -> List<Int> {
  images.formed_by(bench)
    .filter(image => image.catching is :on_rail)
    .filter_map(image => image.position())
    .filter(spot => bench.is_free(spot) or bench.screen()?.position == spot)
}

data Trial {
  spot: Int,
  // The height at the screen of a ray from the object's foot, or with no screen, its final slope.
  error: F64,
  // This is none unless there's a picture that may be sharp.
  blur: F64? = none,
}

// Tries every free millimeter in front of the screen, from left to right.
fn trials(dial: Dial, bench: Bench) -> List<Trial> {
  (low, high) = dial.limits(bench)
  var tried = List<Trial>()
  for spot in low..=min(high, bench.screen()?.position else high) {
    tried.push(trial(spot, dial.set_to(spot, copy bench) catch _ { continue }))
  }

  tried
}

fn trial(spot: Int, moved: Bench) -> Trial {
  if passage.to_screen(moved) is some(way) {
    return Trial { spot, error: way.landing.gain, blur: picture.blur_if_promising(way) }
  }

  // Either there's no screen, or there's nothing in front of it.
  screen = moved.screen()
  end = screen?.position else (moved.rail.length + 1)
  ray = rays.launch(moved.object, rays.foot, 1.0).carried_to(end, moved.in_order())
  Trial { spot, error: if screen is none { ray.slope } else { ray.height } }
}

// The places that are nearest to no error.
fn roots(tried: [Trial]) -> List<Int> {
  var found = List<Int>(), previous: (Int, F64)? = none
  for here in tried {
    // Where two places merge into one, the error touches zero without changing its sign.
    error = if is_in_focus(here.error) { 0.0 } else { here.error }
    if error == 0.0 {
      found.push(here.spot)
    } else if previous is some((last_spot, last_error)) and error * last_error < 0.0 {
      nearer = if error.abs() < last_error.abs() { here.spot } else { last_spot }
      if found.last() != nearer { found.push(nearer) }
    }

    previous = (here.spot, error)
  }

  found
}

data Candidate { spot: Int, blur: F64 }

// Of the places from which the picture is sharp, the one with the narrowest blur. The leftmost wins
// a tie, however the blurs were rounded. Asking the panel is slow, so few places are put to it.
fn sharpest_place(tried: [Trial], dial: Dial, bench: Bench) -> Int? {
  promising = tried.filter_map(it => Candidate { spot: it.spot, blur: try it.blur })
  best =
    try promising.sorted_by(it => it.blur).first_where(it => is_sharp_from(it.spot, dial, bench))
  tied = promising.filter(it => it.spot < best.spot and not is_blurrier(it.blur, best.blur))
  (tied.first_where(it => is_sharp_from(it.spot, dial, bench)) else best).spot
}

fn is_sharp_from(spot: Int, dial: Dial, bench: Bench) -> Bool {
  moved = dial.set_to(spot, copy bench) catch _ { return false }
  picture.on_screen(moved)?.sharpness == :sharp
}
