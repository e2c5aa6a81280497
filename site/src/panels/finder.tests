import test_tabs { BrowserTab, css, open_tab }
import ../rules/helpers { bench_of, short_bench, three_lenses }
import ../rules/parts { Focal, Object, Position, Shape }
import ../steps {
  box_lens, boxed, choose_demo, fill_in, finder_status, layouts_listed, lenses_on_rail, open_bench,
  reading, verdict,
}

with test_tabs

const nothing = "No layout of one or two lenses gives that picture."

const nothing_there =
  "No layout of one or two lenses gives that picture with the screen where it is."

const keep = "Keep the screen where it is"
const only_a = "Lens A at 25.0, screen at 55.0 cm. Inverted, 4.0 cm tall."

const five: List<Text> = [
  "Lens B at 16.0, screen at 46.0 cm. Inverted, 10.0 cm tall.",
  "Lens A at 22.0, screen at 82.0 cm. Inverted, 10.0 cm tall.",
  "Lens C at 13.1, Lens B at 16.5, screen at 54.1 cm. Inverted, 10.0 cm tall.",
  "Lens B at 13.6, Lens A at 17.9, screen at 41.9 cm. Inverted, 10.0 cm tall.",
  "Lens B at 18.5, Lens C at 23.5, screen at 48.5 cm. Inverted, 10.0 cm tall.",
]

fn ask_for(tab: BrowserTab, height: Str, way_up: Str = "Either") {
  tab.type("Picture height", height)
  tab.type("Way up", way_up)
  tab.click("Find layouts")
}

fn one_lens() -> BrowserTab { open_bench(short_bench([(300, :lens(100, 40))])) }

test "asking changes nothing, and pressing an entry adds the screen, as one step to undo" {
  tab = one_lens()
  tab.reload()
  ask_for(tab, "4.0", way_up: "Inverted")
  expect layouts_listed(tab) == [only_a] and tab.is_disabled("Undo")
  expect reading(tab, "Lens A position") == "30.0 cm" and tab.is_enabled("Add screen")

  for _ in 0..2 { tab.click(only_a) }
  expect verdict(tab) == ["Sharp", "Inverted, 4.0 cm tall."]
  expect reading(tab, "Screen position") == "55.0 cm"
  expect tab.attribute(only_a, "aria-pressed") == "true"

  tab.click("Undo")
  expect reading(tab, "Lens A position") == "30.0 cm" and tab.is_enabled("Add screen")
  expect tab.is_disabled("Undo") and tab.attribute(only_a, "aria-pressed") == "false"
}

test "with no layout the page says so, and says if only a rim is in the way" {
  tab = one_lens()
  ask_for(tab, "4.0", way_up: "Upright")
  expect finder_status(tab) == nothing and layouts_listed(tab) == []

  cropping = open_bench(short_bench([(400, :lens(100, 40)), (500, :opening(10))]))
  ask_for(cropping, "4.0")
  expect finder_status(cropping) == "{nothing} Some would, but they cut off part of the object."

  // That stops being true once the opening is wider.
  cropping.click("Adjust Opening 1")
  fill_in(cropping, "Diameter", "10")
  expect not finder_status(cropping).contains("No layout")
}

test "a height that won't do is explained, and finds nothing" {
  (text, message) = each(
    ("0", "Picture height has to be from 0.1 to 100.0 cm."),
    ("100.1", "Picture height has to be from 0.1 to 100.0 cm."),
    ("-4", "Picture height has to be from 0.1 to 100.0 cm."),
    ("", "Picture height has to be from 0.1 to 100.0 cm."),
    ("4.05", "Picture height goes in steps of 0.1."),
    ("1e20", "Picture height has to be from 0.1 to 100.0 cm."),
    ("1,00", "Picture height takes a plain number, such as 7.5."),
  )
  tab = one_lens()
  ask_for(tab, "4.00")
  expect layouts_listed(tab) == [only_a]
  ask_for(tab, text)
  expect tab.is_visible(message) and layouts_listed(tab) == [] and finder_status(tab) != nothing
  tab.click("Find layouts")
  expect layouts_listed(tab) == []
  ask_for(tab, "4")
  expect layouts_listed(tab) == [only_a]
}

test "the least and the greatest heights are taken" {
  tab = one_lens()
  ask_for(tab, each("0.1", "100.0"))
  expect finder_status(tab) == nothing
}

test "the list stays while its entries are tried, and the unused lenses go in the box" {
  tab = open_bench(three_lenses())
  ask_for(tab, "10.0")
  expect layouts_listed(tab) == five
  tab.click(five[0])
  expect lenses_on_rail(tab) == ["Lens B"]
  expect boxed(tab) == ["Lens A 10.0 cm 4.0 cm", "Lens C −10.0 cm 4.0 cm"]
  tab.click(five[2])
  expect lenses_on_rail(tab) == ["Lens C", "Lens B"] and boxed(tab) == ["Lens A 10.0 cm 4.0 cm"]
  tab.click("Find layouts")
  expect layouts_listed(tab) == five

  for entry in five {
    tab.click(entry)
    expect verdict(tab) == ["Sharp", "Inverted, 10.0 cm tall."]
    expect lenses_on_rail(tab).size + boxed(tab).size == 3
  }

  tab.click("Adjust the object")
  fill_in(tab, "Height", "3.0")
  expect layouts_listed(tab) == []
}

type Change =
  | slide_lens
  | box_a_lens
  | remove_screen
  | refocus
  | add_lens
  | discard_lens
  | add_opening
  | lengthen_rail
  | send_object_away
  | demonstrate
  | other_tab
  | retype
  | turn_over

test "the list goes at any change that could make it untrue, and at no other" {
  set_time_limit(120s)
  change = Change.all[each(0..Change.all.size)]
  tab = open_bench(three_lenses())
  ask_for(tab, "10")
  match change {
    :slide_lens => tab.press_in("Lens A position", "right")
    :box_a_lens => box_lens(tab, "Lens A")
    :remove_screen => tab.press_in("Screen position", "delete")
    :refocus => fill_in(tab, "Focal length", "10.1")
    :add_lens => tab.click("Add converging lens")
    :discard_lens => {
      tab.click(five[0])
      tab.click("Remove Lens C from the box")
    }
    :add_opening => tab.click("Add opening")
    :lengthen_rail => tab.type("Rail length", "2 m rail")
    :send_object_away => {
      tab.click("Adjust the object")
      tab.click("Far away, like a tree outside the window")
    }
    :demonstrate => choose_demo(tab, "Projector")
    :other_tab => fill_in(open_tab("/"), "Diameter", "1")
    :retype => tab.type("Picture height", "9")
    :turn_over => tab.type("Way up", "Upright")
  }

  expect layouts_listed(tab)
    == if change is :slide_lens | :box_a_lens | :remove_screen { five } else { [] }
}

test "an entry that's tapped while a new focal length is waiting sets nothing up" {
  tab = open_bench(three_lenses())
  ask_for(tab, "10")
  tab.type("Focal length", "12")
  if each(true, false) { tab.tap(five[1]) } else { tab.click(five[1]) }
  expect reading(tab, "Lens A focal point F") == "12.0 cm" and layouts_listed(tab) == []
  expect reading(tab, "Lens A position") == "30.0 cm"
}

test "layouts can be found and set up by keyboard" {
  tab = open_bench(three_lenses())
  fill_in(tab, "Picture height", "10")
  for _ in 0..5 { tab.press("tab") }
  expect tab.is_focused(five[1])
  tab.press("enter")
  expect lenses_on_rail(tab) == ["Lens A"] and tab.is_focused(five[1])
}

test "the longest entries and a full box fit a phone" {
  set_time_limit(120s)
  tab = open_bench(
    bench_of(
      List.filled_by(6, i => (1900 + i, :lens(if i == 0 { -1000 } else { 50 + i }, 100))),
      object: Object { position: 1100 },
    )
  )
  tab.resize(320, 640)
  ask_for(tab, "10", way_up: "Upright")
  tab.tap(css("#finder li:first-child button"))
  expect layouts_listed(tab).size == 5 and boxed(tab).size == 4
  expect not tab.overflows_horizontally(css("html"))
    and not tab.overflows_horizontally(css("#finder"))
  tab.tap("Put back Lens A")
  expect boxed(tab).size == 3
}

// The slow model gave these, in seven minutes.
test "six lenses on the 2 m rail get the five best of all their layouts" {
  set_time_limit(120s)
  tab = open_bench(bench_of([
    (200, :lens(50, 40)), (400, :lens(100, 30)), (600, :lens(150, 60)), (700, :opening(60)),
    (800, :lens(300, 50)), (1000, :lens(-100, 40)), (1200, :lens(-200, 100)),
  ]))
  ask_for(tab, "15", way_up: "Upright")
  expect layouts_listed(tab) == [
    "Lens C at 48.1, Lens A at 75.2, screen at 162.9 cm. Upright, 15.0 cm tall.",
    "Lens B at 33.7, Lens A at 53.2, screen at 147.3 cm. Upright, 15.0 cm tall.",
    "Lens A at 10.3, Lens C at 36.9, screen at 171.4 cm. Upright, 15.0 cm tall.",
    "Lens D at 73.6, Lens A at 129.7, screen at 189.3 cm. Upright, 15.0 cm tall.",
    "Lens C at 37.9, Lens B at 73.6, screen at 197.9 cm. Upright, 15.0 cm tall.",
  ]
}

fn with_screen_at(position: Position) -> BrowserTab {
  open_bench(short_bench([(300, :lens(100, 40)), (position, :screen)]))
}

test "with the screen kept, pressing an entry moves only the lens, as one step to undo" {
  tab = with_screen_at(820)
  tab.reload()
  tab.click(keep)
  ask_for(tab, "10.0")
  expect layouts_listed(tab) == ["Lens A at 22.0, screen at 82.0 cm. Inverted, 10.0 cm tall."]

  small = "Lens A at 70.0, screen at 82.0 cm. Inverted, 0.40 cm tall."
  ask_for(tab, "0.4")
  tab.click(small)
  expect layouts_listed(tab) == [small] and reading(tab, "Lens A position") == "70.0 cm"
  expect reading(tab, "Screen position") == "82.0 cm"
  tab.click("Undo")
  expect reading(tab, "Lens A position") == "30.0 cm" and tab.is_disabled("Undo")
  expect reading(tab, "Screen position") == "82.0 cm"
}

test "a kept screen may be a little off the image, and still sharp" {
  tab = with_screen_at(900)
  tab.click(keep)
  ask_for(tab, "11.5")
  expect layouts_listed(tab) == ["Lens A at 21.7, screen at 90.0 cm. Inverted, 11.7 cm tall."]
  tab.click(css("#finder li button"))
  expect verdict(tab) == ["Sharp", "Inverted, 11.7 cm tall."]
  expect tab.is_visible("The final image is at 90.5 cm")
}

test "turning the switch that keeps the screen, either way, takes the answer away" {
  tab = with_screen_at(820)
  ask_for(tab, "4.0")
  expect layouts_listed(tab) == [only_a]
  tab.click(keep)
  expect layouts_listed(tab) == []
    and finder_status(tab) == "Find where one or two of your lenses should stand."
  tab.click("Find layouts")
  expect layouts_listed(tab) == [] and finder_status(tab) == nothing_there
  tab.click(keep)
  expect finder_status(tab) == "Find where one or two of your lenses, and the screen, should stand."
  tab.click("Find layouts")
  expect layouts_listed(tab) == [only_a]
}

test "with the screen kept, the list goes when the screen is moved or removed, but not a lens" {
  tab = with_screen_at(820)
  tab.click(keep)
  ask_for(tab, "10.0")
  tab.press_in("Lens A position", "right")
  expect layouts_listed(tab).size == 1
  tab.press_in("Screen position", each("right", "delete"))
  expect layouts_listed(tab) == []
  tab.click("Undo")
  expect layouts_listed(tab).size == 1
}

test "with no screen the switch that keeps it is disabled, and has no effect until there's one" {
  expect one_lens().is_disabled(keep)

  tab = open_bench(three_lenses())
  tab.click(keep)
  tab.press_in("Screen position", "delete")
  ask_for(tab, "10.0")
  expect tab.is_disabled(keep) and layouts_listed(tab) == five

  // The other entries would move the screen that this one adds.
  tab.press_in(five[0], "enter")
  expect reading(tab, "Screen position") == "46.0 cm" and layouts_listed(tab) == []
  expect tab.is_enabled(keep) and tab.is_checked(keep) and tab.is_focused(css("#finder"))
}

test "the switch that keeps the screen is off when the page opens, and isn't saved or linked" {
  tab = with_screen_at(820)
  expect not tab.is_checked(keep)
  tab.click(keep)
  expect tab.is_checked(keep)
  tab.click("Copy a link to this bench")
  link = tab.copied() else panic("the link was copied")
  expect not open_tab("/#{link.cut('#').1 else ""}", browser: "phone").is_checked(keep)
  tab.reload()
  expect not tab.is_checked(keep)
}

test "the switch that keeps the screen works by keyboard" {
  tab = with_screen_at(820)
  tab.type("Picture height", "4")
  for _ in 0..2 { tab.press("tab") }
  expect tab.is_focused(keep)
  for key in ["space", "tab", "enter"] { tab.press(key) }
  expect tab.is_checked(keep) and finder_status(tab) == nothing_there
}

test "the switch that keeps the screen fits a phone, and takes a tap" {
  tab = with_screen_at(820)
  tab.resize(320, 640)
  tab.tap(keep)
  ask_for(tab, "4")
  expect finder_status(tab) == nothing_there
  expect not tab.overflows_horizontally(css("html"))
    and not tab.overflows_horizontally(css("#finder"))
}

// Six lenses on the 2 m rail, with a screen near its end. Searches are timed by hand on these.
fn open_kit(
  focals: [Focal] = [50, 100, 150, 200, -100, -200],
  openings: [(Position, Shape)] = [],
) -> BrowserTab {
  var placed: List<(Position, Shape)> = [(1900, :screen)]
  for i, focal in focals { placed.push((300 + 200 * i, :lens(focal, 40 + 5 * i))) }
  open_bench(bench_of(placed + openings, object: Object {}))
}

const kit_kept: List<Text> = [
  "Lens E at 30.9, Lens D at 47.4, screen at 190.0 cm. Inverted, 4.0 cm tall.",
  "Lens A at 34.5, Lens C at 57.7, screen at 190.0 cm. Upright, 4.0 cm tall.",
  "Lens D at 85.6, Lens B at 124.6, screen at 190.0 cm. Upright, 4.0 cm tall.",
  "Lens C at 51.0, Lens D at 100.4, screen at 190.0 cm. Upright, 4.0 cm tall.",
  "Lens C at 107.0, Lens A at 130.2, screen at 190.0 cm. Upright, 4.0 cm tall.",
]

const kit_free: List<Text> = [
  "Lens A at 16.7, Lens E at 27.0, screen at 185.3 cm. Inverted, 99.0 cm tall.",
  "Lens A at 16.0, Lens F at 28.1, screen at 198.6 cm. Inverted, 95.3 cm tall.",
]

fn ask_twice_and_turn_the_switch(tab: BrowserTab) {
  ask_for(tab, "4.0")
  ask_for(tab, "100.0")
  tab.click(keep)
}

test "six lenses get the same list for a kept screen, whether or not it was free before" {
  set_time_limit(120s)
  tab = open_kit()
  if each(true, false) { ask_twice_and_turn_the_switch(tab) } else { tab.click(keep) }
  ask_for(tab, "4.0")
  expect layouts_listed(tab) == kit_kept
}

test "six lenses get the same list for a free screen, whether or not it was kept before" {
  set_time_limit(120s)
  tab = open_kit()
  if each(true, false) {
    tab.click(keep)
    ask_twice_and_turn_the_switch(tab)
  } else {
    ask_for(tab, "4.0")
  }

  ask_for(tab, "100.0")
  expect layouts_listed(tab) == kit_free
}

test "six lenses and four openings get their list for a screen that was free and is now kept" {
  set_time_limit(120s)
  tab = open_kit(openings: [
    (450, :opening(60)), (850, :opening(50)), (1250, :opening(80)), (1650, :opening(40)),
  ])
  ask_twice_and_turn_the_switch(tab)
  ask_for(tab, "4.0")
  expect layouts_listed(tab) == [
    "Lens C at 107.0, Lens A at 130.2, screen at 190.0 cm. Upright, 4.0 cm tall.",
    "Lens D at 69.1, Lens C at 118.3, screen at 190.0 cm. Upright, 3.9 cm tall.",
    "Lens D at 113.5, Lens A at 143.9, screen at 190.0 cm. Upright, 3.9 cm tall.",
    "Lens C at 52.1, Lens D at 101.2, screen at 190.0 cm. Upright, 3.8 cm tall.",
    "Lens C at 79.1, Lens B at 109.7, screen at 190.0 cm. Upright, 3.9 cm tall.",
  ]
}

test "six converging lenses get their list for a screen that was free and is now kept" {
  set_time_limit(120s)
  tab = open_kit(focals: [50, 75, 100, 150, 200, 300])
  ask_twice_and_turn_the_switch(tab)
  ask_for(tab, "4.0")
  expect layouts_listed(tab) == [
    "Lens B at 43.7, Lens D at 70.5, screen at 190.0 cm. Upright, 4.0 cm tall.",
    "Lens F at 86.2, Lens C at 148.9, screen at 190.0 cm. Upright, 4.0 cm tall.",
    "Lens A at 34.5, Lens D at 57.7, screen at 190.0 cm. Upright, 4.0 cm tall.",
    "Lens D at 51.0, Lens E at 100.4, screen at 190.0 cm. Upright, 4.0 cm tall.",
    "Lens E at 85.6, Lens C at 124.6, screen at 190.0 cm. Upright, 4.0 cm tall.",
  ]
}
