// Where one thing could stand to bring the bench into focus, while the rest stay where they are.
import ./bench { Bench }
import ./dials { Dial }
import ./images
import ./rays

// A screen can catch any image. Anything else is focused on the screen, or on infinity if there's
// none, as a telescope is for a relaxed eye.
pub type Goal = catch_an_image | focus_on_screen | focus_at_infinity

pub data Advice { goal: Goal, dial: Dial, spots: List<Int> }

// This is none for a dial that moves nothing, or that moves something with no effect on focus.
pub fn advise(dial: Dial, bench: Bench) -> Advice? {
  if not bench.parts.any(part => part.is_lens()) { return none }

  aim: Goal = if bench.screen() is none { :focus_at_infinity } else { :focus_on_screen }
  goal: Goal = match dial {
    :position(id) if id.kind == :screen => :catch_an_image
    :position(id) if id.kind == :lens => aim
    :object_position if not bench.object.is_distant => aim
    else => return none
  }

  spots = if goal is :catch_an_image { places_to_catch(bench) } else { roots(dial, bench) }
  Advice { goal, dial, spots }
}

// An opening may be standing on an image.
fn places_to_catch(bench: Bench) -> List<Int> {
  images.formed_by(bench)
    .filter(image => image.catching is :on_rail)
    .filter_map(image => image.position())
    .filter(spot => bench.is_free(spot) or bench.screen()?.position == spot)
}

// Tries every millimeter in front of the screen, and finds those that are nearest to no error.
fn roots(dial: Dial, bench: Bench) -> List<Int> {
  (low, high) = dial.limits(bench)
  var found = List<Int>(), previous: (Int, F64)? = none
  for spot in low..=min(high, bench.screen()?.position else high) {
    error = focus_error(dial.set_to(spot, copy bench) catch _ { continue })
    if error == 0.0 {
      found.push(spot)
    } else if previous is some((last_spot, last_error)) and error * last_error < 0.0 {
      nearer = if error.abs() < last_error.abs() { spot } else { last_spot }
      if found.last() != nearer { found.push(nearer) }
    }

    previous = (spot, error)
  }

  found
}

// The height at the screen of a ray from the object's foot, or with no screen, its final slope.
fn focus_error(bench: Bench) -> F64 {
  screen = bench.screen()
  end = screen?.position else (bench.rail.length + 1)
  ray = rays.launch(bench.object, rays.foot, 1.0).carried_to(end, bench.in_order())
  error = if screen is none { ray.slope } else { ray.height }

  // Where two places merge into one, the error touches zero without changing its sign.
  if error.abs() < 1e-10 { 0.0 } else { error }
}
