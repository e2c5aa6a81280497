// Turns the pointer's moves and the arrow keys into changes of a dial.
import ./rules/dials { Dial }
import ./rules/frame
import ./rules/reach { Pull }
import ./session

// `x` and `y` are where the press was. Once it has become a drag, `from` is the dial's first value.
type Grip { dial: Dial, pull: Pull, pointer: Int, x: F64, y: F64, from: Int? = none }

// A press that wanders by fewer pixels than this is a click, and moves nothing.
const click_slack = 3.0

// In millimeters. Round numbers make it easy to put an object exactly on a focal point.
const coarse_step = 5

// A drag clicks into a place that's in focus once it's this near, in the drawing's units.
const magnet_reach = 6.0

var grip: Grip? = none

// Anything that ends the session's draft ends the drag too.
pub live held: Dial? = if session.has_draft { @grip?.dial } else { none }

pub fn grab(dial: Dial, pull: Pull, event: PointerEvent) {
  is_second_finger = @held is not none and @grip?.pointer != event.id
  if event.button != 0 or is_second_finger { return }

  @grip = Grip { dial, pull, pointer: event.id, x: event.client_x, y: event.client_y }

  // A finger doesn't take the focus as a mouse does, so what's typed in a field would be lost.
  if event.touch { Window.focus("bench") }
}

// The event has to be the whole drawing's, whose width gives the scale.
pub fn move(event: PointerEvent) {
  press = grip_of(event) else return
  (right, up) = (event.client_x - press.x, press.y - event.client_y)
  if press.from is none and right.hypot(up) < click_slack { return }

  from = press.from else (press.dial.reading(session.bench) else return)
  @grip = Grip { ..press, from }
  session.select(press.dial.owner())

  units_per_pixel = frame.width / event.width
  moved = pulled(press.pull, right * units_per_pixel, up * units_per_pixel)
  turn(press, from, moved, event.shift)
}

fn turn(press: Grip, from: Int, moved: F64, is_fine: Bool) {
  dial = press.dial

  // Both rims move, so a diameter changes by twice as much as the one that's held.
  wanted = F64(from) + if dial is :diameter(_) { 2.0 * moved } else { moved }
  magnet = if is_fine { none } else { spot_near(wanted, dial) }
  value = magnet else nearest(wanted, step_for(press.pull, is_fine))

  // A focal point stays on the pointer's side of its lens, and a part stops short of another.
  goes_up = if dial is :focal(_) { wanted >= 0.0 } else { value < from }
  session.preview(dial.eased_to(value, goes_up, session.bench))
}

fn spot_near(wanted: F64, dial: Dial) -> Int? {
  advice = try session.advice
  if advice.dial != dial { return none }
  reach = magnet_reach / session.scale.units_per_mm()
  advice.spots.first_where(spot => (F64(spot) - wanted).abs() <= reach)
}

pub fn release(event: PointerEvent) {
  press = grip_of(event) else return
  session.select(press.dial.owner())
  session.commit(session.bench)
  @grip = none
}

pub fn cancel(event: PointerEvent) {
  if grip_of(event) is none { return }
  session.drop_draft()
  @grip = none
}

pub fn press_key(dial: Dial, pull: Pull, event: KeyEvent) {
  if event.alt or event.ctrl or event.meta { return }
  direction = match event.key {
    "ArrowRight" | "ArrowUp" => 1
    "ArrowLeft" | "ArrowDown" => -1
    else => return
  }

  event.prevent_default()
  wanted = (dial.reading(session.bench) else return) + direction * step_for(pull, event.shift)
  session.commit(dial.eased_to(wanted, direction > 0, session.bench))
}

fn grip_of(event: PointerEvent) -> Grip? {
  press = try @grip
  was_given_up = press.from is not none and not session.has_draft
  if press.pointer == event.id and not was_given_up { press } else { none }
}

// Converts a move in the drawing's units to millimeters on the dial.
fn pulled(pull: Pull, right: F64, up: F64) -> F64 {
  match pull {
    :right => right / session.scale.units_per_mm()
    :left => -right / session.scale.units_per_mm()
    :up => up / session.scale.units_per_mm_up
    :down => -up / session.scale.units_per_mm_up
  }
}

fn step_for(pull: Pull, is_fine: Bool) -> Int {
  if is_fine or pull is :up | :down { 1 } else { coarse_step }
}

fn nearest(value: F64, step: Int) -> Int {
  (value / F64(step)).round().to_int_clamped(-100_000, 100_000) * step
}
