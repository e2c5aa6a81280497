// Turns the pointer's moves and the arrow keys into changes of a dial.
import browser
import page
import ./rules/dials { Dial }
import ./rules/frame
import ./rules/reach { Handle, Press, Pull }
import ./session

// A handle that a pointer has hold of. Unlike a Press, its start is in the window's pixels, so that
// a drawing that scrolls under the pointer doesn't add to the drag.
type Grip {
  handle: Handle,
  pointer: Int,
  start_client_x: F64,
  start_client_y: F64,
  // The dial's first value, once the press has become a drag.
  from: Int? = none,
}

// A press that wanders by fewer pixels than this is a click, and moves nothing.
const click_slack = 3.0

// In millimeters. Round numbers make it easy to put an object exactly on a focal point.
const coarse_step = 5

// A drag clicks into a place that's in focus once it's this near, in the drawing's units.
const magnet_units = 6.0

var grip: Grip? = none
var drawing: SVGElement? = none

// The press that the mouse would make, while it's over the drawing.
var mouse: Press? = none

// Anything that ends the session's draft ends the drag too.
pub live held: Dial? = if session.has_draft { @grip?.handle.dial } else { none }

// The handle that's held, or that a press would take where the mouse is.
pub live aimed: Handle? = if @held is not none {
  @grip?.handle
} else if @mouse is some(press) {
  taken_by(press)
} else {
  none
}

pub fn attach(element: SVGElement) { @drawing = element }

// The browser gives a press to the handle that's drawn on top, which is `hit`. It may stretch a
// finger's reach a little, and then that one is taken if no other is in reach.
pub fn grab(hit: Handle, event: PointerEvent) {
  is_second_finger = @held is not none and @grip?.pointer != event.id
  if is_second_finger { return }

  handle = taken_by(press_at(event)) else hit
  if event.touch {
    // A finger doesn't take the focus as a mouse does, so what's typed in a field would be lost.
    Window.focus("bench")
  } else if handle.id() != hit.id() {
    // The browser would focus the other one, and so select it.
    event.prevent_default()
    focus_in_place(handle)
  }

  if event.button != 0 { return }
  @grip = Grip {
    handle,
    pointer: event.id,
    start_client_x: event.client_x,
    start_client_y: event.client_y,
  }
}

// `Window.focus` would scroll the page under her pointer, to show the whole handle.
fn focus_in_place(handle: Handle) {
  @drawing?.query_selector("#handle-{handle.id()}")?.focus(prevent_scroll: true)
}

fn taken_by(press: Press) -> Handle? { reach.taken(session.handles, press, session.selected?.id()) }

// This is the one place where the window's pixels are measured against the drawing's units.
fn press_at(event: PointerEvent) -> Press {
  box = page.rect("#bench") else panic("the pointer is on the drawing")
  pixel = frame.width / box.width
  Press { x: (event.client_x - box.x) * pixel, y: (event.client_y - box.y) * pixel, pixel }
}

pub fn move(event: PointerEvent) {
  press = press_at(event)
  @mouse = if event.touch { none } else { press }
  gripped = grip_of(event) else return
  (right, up) = (event.client_x - gripped.start_client_x, gripped.start_client_y - event.client_y)
  if gripped.from is none and right.hypot(up) < click_slack { return }

  handle = gripped.handle
  from = gripped.from else (handle.dial.reading(session.bench) else return)
  @grip = Grip { ..gripped, from }
  session.select(handle.dial.owner())
  turn(handle, from, pulled(handle.pull, right * press.pixel, up * press.pixel), event.shift)
}

fn turn(handle: Handle, from: Int, moved: F64, is_fine: Bool) {
  dial = handle.dial

  // Both rims move, so a diameter changes by twice as much as the one that's held.
  wanted = F64(from) + if dial is :diameter(_) { 2.0 * moved } else { moved }
  magnet = if is_fine { none } else { spot_near(wanted, dial) }
  value = magnet else nearest(wanted, step_for(handle.pull, is_fine))

  // A focal point stays on the pointer's side of its lens, and a part stops short of another.
  goes_up = if dial is :focal(_) { wanted >= 0.0 } else { value < from }
  session.preview(dial.eased_to(value, goes_up, session.bench))
}

fn spot_near(wanted: F64, dial: Dial) -> Int? {
  advice = try session.advice
  if advice.dial != dial { return none }
  magnet_mm = magnet_units / session.scale.units_per_mm()
  advice.spots.first_where(spot => (F64(spot) - wanted).abs() <= magnet_mm)
}

pub fn release(event: PointerEvent) {
  released = grip_of(event) else return
  session.select(released.handle.dial.owner())
  session.commit(session.bench)
  @grip = none
}

pub fn cancel(event: PointerEvent) {
  @mouse = none
  if grip_of(event) is none { return }
  session.drop_draft()
  @grip = none
}

pub fn press_key(dial: Dial, pull: Pull, event: KeyEvent) {
  if event.alt or event.ctrl or event.meta { return }
  direction = match event.key {
    "ArrowRight" | "ArrowUp" => 1
    "ArrowLeft" | "ArrowDown" => -1
    else => return
  }

  event.prevent_default()
  wanted = (dial.reading(session.bench) else return) + direction * step_for(pull, event.shift)
  session.commit(dial.eased_to(wanted, direction > 0, session.bench))
}

fn grip_of(event: PointerEvent) -> Grip? {
  gripped = try @grip
  was_given_up = gripped.from is not none and not session.has_draft
  if gripped.pointer == event.id and not was_given_up { gripped } else { none }
}

// Converts a move in the drawing's units to millimeters on the dial.
fn pulled(pull: Pull, right: F64, up: F64) -> F64 {
  match pull {
    :right => right / session.scale.units_per_mm()
    :left => -right / session.scale.units_per_mm()
    :up => up / session.scale.units_per_mm_up
    :down => -up / session.scale.units_per_mm_up
  }
}

fn step_for(pull: Pull, is_fine: Bool) -> Int {
  if is_fine or pull is :up | :down { 1 } else { coarse_step }
}

fn nearest(value: F64, step: Int) -> Int {
  (value / F64(step)).round().to_int_clamped(-100_000, 100_000) * step
}
