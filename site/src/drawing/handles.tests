import random { Rng }
import test_tabs { BoundingBox, BrowserTab, css, open_tab }
import ../pointing { Place, Pointer, at_pixel, click_at, drag, hold, place_of, point_at }
import ../rules/bench { Bench }
import ../rules/helpers { bench_of, short_bench }
import ../rules/parts { Object, Position, Shape }
import ../steps { choose_demo, fill_in, lenses_on_rail, open_bench, reading, selected_name }

with test_tabs

// In the drawing's units. A window is 1280 pixels wide, and the drawing 1230.
const pixel = 1200.0 / 1230.0

// A height at which a plate or a post is clear of the arrows and the focal points.
const low = 322.0

// On the plate or the post of the part with this name, or some pixels to the right of it.
fn low_on(tab: BrowserTab, name: Str, pixels: F64 = 0.0) -> Place {
  :units(place_of(tab, "{name} position").0 + pixels * pixel, low)
}

fn drag_left(tab: BrowserTab, name: Str, using: Pointer = :mouse) {
  drag(tab, low_on(tab, name), low_on(tab, name, pixels: -60.0), using: using)
}

fn iris_near_its_lens() -> BrowserTab {
  tab = open_tab("/")
  choose_demo(tab, "Camera and its iris")
  fill_in(tab, "Position", "59")
  tab
}

test "an iris that's near its lens is dragged by its plate, whichever was selected" {
  set_time_limit(120s)
  tab = iris_near_its_lens()
  tab.click(each("Adjust Opening 1", "Adjust Lens A"))
  drag_left(tab, "Opening 1", using: each(Pointer.mouse, Pointer.finger))
  expect reading(tab, "Opening 1 position") == "53.5 cm"
  expect reading(tab, "Lens A position") == "60.0 cm"
}

test "after a click on an iris that's near its lens, the arrow keys and Delete go to the iris" {
  tab = iris_near_its_lens()
  tab.focus(each("Adjust Opening 1", "Lens A position"))
  click_at(tab, low_on(tab, "Opening 1"))
  tab.press("left")
  expect reading(tab, "Opening 1 position") == "58.5 cm"
  tab.press("delete")
  expect lenses_on_rail(tab) == ["Lens A"] and not tab.is_visible("Opening 1 position")
}

test "the iris is narrowed by its own arrows, beside a lens that's as wide" {
  tab = iris_near_its_lens()
  tab.click("Adjust Lens A")
  fill_in(tab, "Diameter", "3")
  (x, y) = place_of(tab, "Opening 1 upper rim")
  drag(tab, :units(x, y), :units(x, y + 20.0 * pixel))
  expect reading(tab, "Opening 1 upper rim") == "1.5 cm"
  expect reading(tab, "Lens A upper rim") == "3.0 cm"
}

test "the candle is dragged by its post, beside a selected lens" {
  tab = open_bench(bench_of([(125, :lens(100, 40))], object: Object {}))
  drag_left(tab, "Object")
  expect reading(tab, "Object position") == "0.0 cm"
  expect reading(tab, "Lens A position") == "12.5 cm"
}

fn lenses_in_contact() -> BrowserTab {
  open_bench(short_bench([(400, :lens(100, 40)), (401, :lens(-200, 40))]))
}

test "of two lenses in contact, the selected one is dragged" {
  (name, a, b) = each(("Lens A", "34.5 cm", "40.1 cm"), ("Lens B", "40.0 cm", "34.5 cm"))
  tab = lenses_in_contact()
  tab.click("Adjust {name}")
  drag_left(tab, "Lens A")
  expect reading(tab, "Lens A position") == a and reading(tab, "Lens B position") == b
}

test "a click beside two lenses in contact selects the one on that side" {
  (name, offset) = each(("Lens A", -8.0), ("Lens B", 8.0))
  tab = lenses_in_contact()
  tab.click("Adjust the object")
  click_at(tab, low_on(tab, name, pixels: offset))
  expect selected_name(tab) == name
}

// The candle, two lenses, two openings and the screen, each up to 2.5 cm from the one before.
fn huddle(edit rng: Rng) -> Bench {
  var shapes: List<Shape> = [:screen], placed = List<(Position, Shape)>(), position = 200
  for _ in 0..2 {
    shapes.push(:opening(1 + rng.below(30)))
    shapes.push(:lens((20 + rng.below(30)) * (1 - 2 * rng.below(2)), 1 + rng.below(30)))
  }

  rng.shuffle(edit shapes)
  for shape in shapes {
    position += 1 + rng.below(1 + rng.below(25))
    placed.push((position, shape))
  }

  rng.shuffle(edit placed)
  object = Object { position: 200, height: 1 + rng.below(20) }
  if rng.chance(0.5) {
    short_bench(placed, object: object)
  } else {
    bench_of(placed, object: object)
  }
}

// A shape by which a handle can be taken, where the browser has drawn it.
data Drawn { owner: Text, label: Text, box: BoundingBox }

const handle_names: List<Text> = [
  "position", "height", "upper rim", "lower rim", "focal point F", "focal point F′",
]

fn drawn_shapes(tab: BrowserTab, owners: [Text]) -> List<Drawn> {
  var found = List<Drawn>()
  for owner in owners {
    for name in handle_names {
      label = "{owner} {name}"
      shapes = css("[aria-label='{label}'] :is(.target, .letter-target)")
      if tab.count(shapes) == 0 { continue }
      for box in tab.bounding_boxes(shapes) { found.push(Drawn { owner, label, box }) }
    }
  }

  found
}

fn Drawn.is_part(self) -> Bool { @label.ends_with("position") }

// In pixels. This is none if the point is out of reach.
fn Drawn.distance(self, x: F64, y: F64) -> F64? {
  (across, down) = (x - @box.x - @box.width / 2.0, y - @box.y - @box.height / 2.0)
  distance = if @is_part() { across.abs() } else { across.hypot(down) }
  if distance <= @box.width / 2.0 and down.abs() <= @box.height / 2.0 { distance } else { none }
}

// The rule in README.md. There are several answers only if they tie.
fn may_take(shapes: [Drawn], x: F64, y: F64, chosen: Str) -> List<Text> {
  var left = shapes.filter_map(shape => shape.distance(x, y).map(distance => (shape, distance)))
  if left.any(it => not it.0.is_part()) { left.retain(it => not it.0.is_part()) }
  if left.any(it => it.0.owner == chosen and it.1 <= 4.0) {
    left.retain(it => it.0.owner == chosen)
  }

  left.filter(it => left.all(other => it.1 <= other.1 + 0.01)).map(it => it.0.label)
}

test "in a huddle, a mouse or a finger takes what the rule says, in a window of any width" {
  set_time_limit(120s)
  seed = each(0..6)
  var rng = random.new(seed)
  bench = huddle(edit rng)
  tab = open_bench(bench)
  tab.resize([1280, 700, 1600][seed % 3], 1000)
  owners = bench.parts.map(part => part.name()) + ["Object"]
  (drawing, shapes) = (tab.bounding_box(css("#bench")), drawn_shapes(tab, owners))
  for _ in 0..16 {
    // The press is at a whole pixel near some shape's middle.
    aim = shapes[rng.below(shapes.size)]
    x = (aim.box.x + aim.box.width / 2.0).round() + F64(rng.below(9) - 4)
    y = (aim.box.y + aim.box.height * (0.25 + rng.float() / 2.0)).round()
    place = at_pixel(x, y, drawing)

    chosen = owners[rng.below(owners.size)]
    tab.focus("{chosen} position")
    allowed = may_take(shapes, x, y, chosen)
    if rng.chance(0.5) {
      hold(tab, place, at_pixel(x + 20.0, y, drawing), using: :finger)
      expect allowed.any(label => tab.count(css(".held[aria-label='{label}']")) == 1)
      tab.cancel_touch()
    } else {
      click_at(tab, place)
      taken = tab.name_of(css(":focus"))
      expect allowed.has(taken) and taken.starts_with(selected_name(tab))
    }
  }
}

test "the handle that lights up under the mouse is the one that a press would take" {
  tab = iris_near_its_lens()
  for name in ["Opening 1", "Lens A"] {
    point_at(tab, low_on(tab, name))
    expect tab.name_of(css(".aimed")) == "{name} position"
  }

  point_at(tab, :units(400.0, low))
  expect tab.count(css(".aimed")) == 0
  tab.hover("Screen position")
  expect tab.count(css(".aimed")) == 1
  tab.hover("Help")
  expect tab.count(css(".aimed")) == 0
}

test "a press on a part that's under another takes the keyboard from a field or the box" {
  tab = iris_near_its_lens()
  tab.click("Adjust Lens A")
  is_typing = each(true, false)
  if is_typing { tab.type("Focal length", "12") } else { tab.focus(css("#box")) }
  click_at(tab, low_on(tab, "Opening 1"))
  expect tab.is_focused("Opening 1 position") and selected_name(tab) == "Opening 1"
  expect reading(tab, "Lens A focal point F") == if is_typing { "12.0 cm" } else { "15.0 cm" }
}

test "of two focal points that coincide, each is taken by its letter, and the selected one by its dot" {
  tab = open_tab("/")
  choose_demo(tab, "Kepler's telescope")
  (x, y) = place_of(tab, "Lens A focal point F′")
  for (lens, label) in [("Lens A", "Lens A focal point F′"), ("Lens B", "Lens B focal point F")] {
    for (across, down, taken) in [
      (0.0, 0.0, label),
      (-8.0, -19.0, "Lens A focal point F′"),
      (8.0, 19.0, "Lens B focal point F"),
    ] {
      tab.click("Adjust {lens}")
      click_at(tab, :units(x + across, y + down))
      expect tab.is_focused(taken)
    }
  }
}

test "a press takes the arrows that she saw, though her entry then changes the scale" {
  // With f = 5.0, the image is 10 cm tall, and heights shrink.
  tab = open_bench(short_bench([(160, :lens(200, 40)), (700, :opening(80))]))
  (x, y) = place_of(tab, "Opening 1 upper rim")
  tab.type("Focal length", "5")
  drag(tab, :units(x, y), :units(x, y + 13.4), using: each(Pointer.mouse, Pointer.finger))
  expect reading(tab, "Opening 1 upper rim") == "6.0 cm"
}

test "a press doesn't scroll the page, though the part that it takes is partly out of sight" {
  tab = iris_near_its_lens()
  tab.resize(1280, 300)
  name = each("Opening 1", "Lens A")
  point_at(tab, low_on(tab, name))
  before = tab.bounding_box(css("#bench"))
  expect tab.bounding_box("{name} position").y < 0.0
  tab.pointer_down()
  expect tab.is_focused("{name} position") and tab.bounding_box(css("#bench")) == before
}
