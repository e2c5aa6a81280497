// How the page tests press and drag in the drawing.
import test_tabs { BoundingBox, BrowserTab, css }
import ./rules/bench { Rail }

// A `carrier` or a `point` is in millimeters along whichever rail is showing, and a point's height
// is as the usual scale draws it. `units` are the drawing's own.
pub type Place = carrier(along: F64) | point(along: F64, above: F64) | units(x: F64, y: F64)

pub type Pointer = mouse | finger | second_finger

pub fn point_at(tab: BrowserTab, place: Place, using: Pointer = :mouse) {
  (x, y) = in_units(tab, place)
  match using {
    :mouse => tab.point_at(css("#bench"), x, y)
    else => tab.finger_move(css("#bench"), x, y, finger: using.finger_number())
  }
}

pub fn press_at(tab: BrowserTab, place: Place, using: Pointer = :mouse) {
  if using is :mouse {
    point_at(tab, place)
    tab.pointer_down()
  } else {
    (x, y) = in_units(tab, place)
    tab.finger_down(css("#bench"), x, y, finger: using.finger_number())
  }
}

pub fn let_go(tab: BrowserTab, using: Pointer = :mouse) {
  if using is :mouse { tab.pointer_up() } else { tab.finger_up(finger: using.finger_number()) }
}

pub fn click_at(tab: BrowserTab, place: Place, using: Pointer = :mouse) {
  press_at(tab, place, using: using)
  let_go(tab, using: using)
}

// Begins a drag, and doesn't let go.
pub fn hold(tab: BrowserTab, from: Place, to: Place, using: Pointer = :mouse) {
  press_at(tab, from, using: using)
  point_at(tab, to, using: using)
}

pub fn drag(tab: BrowserTab, from: Place, to: Place, using: Pointer = :mouse) {
  hold(tab, from, to, using: using)
  let_go(tab, using: using)
}

// Where a handle is, in the drawing's units.
pub fn place_of(tab: BrowserTab, handle: Str) -> (F64, F64) {
  transform = tab.attribute(handle, "transform") else panic("a handle has a place")
  (x, y) = transform.replace("translate(", "").replace(")", "").cut(' ')
  (x.to_float() else panic("no x"), y?.to_float() else panic("no y"))
}

// The place that's at this pixel of the window, given where the drawing is in that.
pub fn at_pixel(x: F64, y: F64, drawing: BoundingBox) -> Place {
  pixel = 1200.0 / drawing.width
  :units((x - drawing.x) * pixel, (y - drawing.y) * pixel)
}

fn in_units(tab: BrowserTab, place: Place) -> (F64, F64) {
  match place {
    :carrier(along) => (x_on_rail(tab, along), 335.6)
    :point(along, above) => (x_on_rail(tab, along), 190.0 - above * 2.6)
    :units(x, y) => (x, y)
  }
}

fn x_on_rail(tab: BrowserTab, along: F64) -> F64 {
  rail = Rail.from_name(tab.value("Rail length")) else panic("a rail is chosen")
  60.0 + along * (1080.0 / F64(rail.length))
}

fn Pointer.finger_number(self) -> Int {
  if self is :second_finger { 2 } else { 1 }
}
