import random { Rng }
import test_tabs { BrowserTab, css, open_blank_tab, open_tab }
import ../rules/helpers { bench_of, short_bench }
import ../steps {
  choose_demo, fill_in, finder_status, layouts_listed, lens_rows, link_to, open_bench,
  position_rows, reading,
}

with test_tabs

const not_plain = "Focal length takes a plain number, such as 7.5."

fn warnings(tab: BrowserTab) -> List<Text> {
  tab.texts(css(".toast, #notices")).map(text => text.trim_suffix(" ×"))
}

fn focal_length(tab: BrowserTab) -> Text? { reading(tab, "Lens A focal point F") }

fn paste_over(tab: BrowserTab, field: Str, text: Str) {
  tab.press_in(field, "ctrl+a")
  tab.paste(field, text)
  tab.press("enter")
}

// Deletes the field's first few characters, and types in their place.
fn retype_start(tab: BrowserTab, field: Str, count: Int, text: Str) {
  tab.press_in(field, "home")
  for _ in 0..count { tab.press("delete") }
  for key in text.chars { tab.press("{key}") }
  tab.press("enter")
}

test "typed numbers are used exactly" {
  tab = open_tab("/")
  fill_in(tab, "Position", "25.3")
  fill_in(tab, "Focal length", "-5.1")
  fill_in(tab, "Diameter", "7")
  expect tab.is_visible("diverging, f = −5.1 cm, 7.0 cm across")
  expect lens_rows(tab)[0]
    == "Lens A −5.1 cm 15.3 cm −3.8 cm at 21.5 cm virtual, upright 0.50 cm tall 0.25× "
      + "No, the rays only seem to come from it"
}

test "a number may have trailing zeros" {
  tab = open_tab("/")
  fill_in(tab, "Focal length", "2.50")
  expect tab.is_visible("converging, f = 2.5 cm, 6.0 cm across")
  fill_in(tab, "Focal length", "-12.500")
  fill_in(tab, "Diameter", "0.20")
  expect tab.is_visible("diverging, f = −12.5 cm, 0.2 cm across")
}

test "a number that won't do is explained, and the field goes back" {
  (field, typed, kept, message) = each(
    ("Position", "36", "30.0", "Something else is already standing there."),
    ("Position", "5", "30.0", "Position has to be from 10.1 to 100.0 cm."),
    ("Focal length", "0", "10.0", "A focal point has to be at least 2.0 cm from its lens."),
    ("Focal length", "2.55", "10.0", "Focal length goes in steps of 0.1."),
    ("Focal length", "3,50", "10.0", "Focal length takes a plain number, such as 7.5."),
    ("Focal length", "1e20", "10.0", "Focal length has to be from −100.0 to 100.0 cm."),
    ("Diameter", "0", "6.0", "Diameter has to be from 0.1 to 10.0 cm."),
  )
  tab = open_tab("/")
  fill_in(tab, field, typed)
  expect tab.is_visible(message) and tab.value(field) == kept
}

test "an angle that's out of range is refused in degrees, and the field goes back" {
  tab = open_tab("/")
  choose_demo(tab, "Kepler's telescope")
  tab.click("Adjust the object")
  fill_in(tab, "Angular height", "10.1")
  expect warnings(tab) == ["Angular height has to be from 0.1 to 10.0 degrees."]
  expect tab.value("Angular height") == "2.5"
}

test "a field that's left empty changes nothing" {
  tab = open_tab("/")
  tab.type("Position", "")
  tab.focus("Diameter")
  expect reading(tab, "Lens A position") == "30.0 cm" and tab.value("Position") == "30.0"
}

test "a focal length that's pasted from the report keeps its minus sign" {
  tab = open_tab("/")
  paste_over(tab, "Focal length", "−15.0 cm")
  expect tab.is_visible("diverging, f = −15.0 cm, 6.0 cm across") and warnings(tab) == []
}

test "a dash is a minus sign, and a comma before one digit is a decimal point" {
  (typed, taken) = each(("–12", "−12.0 cm"), ("7,5", "7.5 cm"))
  tab = open_tab("/")
  fill_in(tab, "Focal length", typed)
  expect focal_length(tab) == taken and warnings(tab) == []
}

test "a comma that she has erased doesn't count" {
  tab = open_tab("/")
  tab.type("Focal length", "7,5")
  for key in ["ctrl+a", "8", "enter"] { tab.press(key) }
  expect focal_length(tab) == "8.0 cm" and warnings(tab) == []
}

test "a stray character or comma is refused" {
  tab = open_tab("/")
  fill_in(tab, "Focal length", each("7½", "50 mm", "1 5", "1,000", "7,5.0"))
  expect focal_length(tab) == "10.0 cm" and warnings(tab) == [not_plain]
}

test "a comma that's typed in front of the old point is refused" {
  tab = open_tab("/")
  retype_start(tab, "Focal length", 2, "7,5")
  expect focal_length(tab) == "10.0 cm" and warnings(tab) == [not_plain]
}

test "a pasted position below zero is refused as a typed one is" {
  tab = open_tab("/")
  paste_over(tab, "Position", each("-30", "−30.0 cm"))
  expect warnings(tab) == ["Position has to be from 10.1 to 100.0 cm."]
  expect reading(tab, "Lens A position") == "30.0 cm"
}

test "a picture's height may have a decimal comma, but not beside a point" {
  tab = open_bench(short_bench([(300, :lens(100, 40))]))
  tab.click("Dismiss")
  fill_in(tab, "Picture height", "1,5")
  expect layouts_listed(tab) == ["Lens A at 33.0, screen at 50.7 cm. Inverted, 1.5 cm tall."]

  tab.type("Picture height", "4.0")
  retype_start(tab, "Picture height", 1, "1,5")
  expect warnings(tab) == ["Picture height takes a plain number, such as 7.5."]
  expect layouts_listed(tab) == []
}

// Opens a bench that has one of the fields, in a browser whose decimal mark may be a comma. The
// answer has the field's title and unit, and a whole number that it takes with any tenths added.
fn open_each_field() -> (BrowserTab, Text, Text, Int) {
  (demo, thing, field, unit, whole) = each(
    ("Two-lens relay", "the object", "Position", "cm", 7),
    ("Two-lens relay", "the object", "Height", "cm", 3),
    ("Kepler's telescope", "the object", "Angular height", "degrees", 4),
    ("Two-lens relay", "Lens A", "Position", "cm", 20),
    ("Two-lens relay", "Lens A", "Focal length", "cm", 7),
    ("Two-lens relay", "Lens A", "Focal length", "cm", -30),
    ("Two-lens relay", "Lens A", "Diameter", "cm", 5),
    ("Two-lens relay", "Opening 1", "Position", "cm", 40),
    ("Two-lens relay", "Opening 1", "Diameter", "cm", 1),
    ("Two-lens relay", "Screen", "Position", "cm", 90),
    ("Projector", "Lens A", "Picture height", "cm", 1),
  )
  tab = open_blank_tab()
  tab.set_language(each("en-US", "de"))
  tab.visit("/")
  choose_demo(tab, demo)
  tab.click("Adjust {thing}")
  (tab, field, unit, whole)
}

fn any_of(choices: [Str], edit rng: Rng) -> Text { choices[rng.below(choices.size)] }

// Types or pastes the text over something that she has thought better of.
fn enter_somehow(tab: BrowserTab, field: Str, text: Str, edit rng: Rng) {
  tab.type(field, any_of(["", "9,9", "−", "x"], edit rng))
  if rng.chance(0.5) { paste_over(tab, field, text) } else { fill_in(tab, field, text) }
}

// The bench, the list of layouts and the warnings, which this then dismisses.
fn outcome(tab: BrowserTab) -> (List<Text>, List<Text>, List<Text>) {
  warned = warnings(tab)
  for _ in warned { tab.click("Dismiss") }
  (position_rows(tab), layouts_listed(tab), warned)
}

test "every field goes by a number's value, however many zeros follow it" {
  set_time_limit(120s)
  (tab, field, _, whole) = open_each_field()
  for tenth, zeros in [1, 0, 2, 30] {
    fill_in(tab, field, "{whole}.{tenth}{"0".repeat(zeros)}")
    tab.focus("Help")
    expect tab.value(field).to_float() == "{whole}.{tenth}".to_float()
  }

  // A refusal clears the picture's height, and puts any other field back.
  left = if field == "Picture height" { "" } else { "{whole}.3" }
  for finer in ["55", "050", "5{"0".repeat(30)}1"] {
    fill_in(tab, field, "{whole}.{finer}")
    expect tab.is_visible("{field} goes in steps of 0.1.") and tab.value(field) == left
    tab.click("Dismiss")
  }
}

test "in every field, a number does the same however it's written and entered" {
  set_time_limit(120s)
  (tab, field, unit, signed) = open_each_field()
  whole = signed.abs()
  var rng = random.new(whole)
  for tenth, sign in ["", "-", "−", "–", "+", ""] {
    (before, between, after) = (
      any_of(["", " "], edit rng),
      any_of(["", " ", "\u{a0}"], edit rng),
      any_of(["", unit, "{unit} "], edit rng),
    )
    mark = any_of([".", ","], edit rng)

    // Each starts from another number, so that neither can pass by changing nothing.
    fill_in(tab, field, "{whole}.9")
    enter_somehow(tab, field, "{before}{sign}{whole}{mark}{tenth}{between}{after}", edit rng)
    written_oddly = outcome(tab)
    fill_in(tab, field, "{whole}.9")
    fill_in(tab, field, "{if sign is "" | "+" { "" } else { "-" }}{whole}.{tenth}")
    expect written_oddly == outcome(tab)
  }
}

test "in every field, a stray character is refused wherever it stands, and changes nothing" {
  set_time_limit(120s)
  (tab, field, unit, whole) = open_each_field()
  var rng = random.new(whole)
  (bench, _, _) = outcome(tab)
  other_unit = if unit == "cm" { "°" } else { "cm" }
  for stray in [",", ".", "½", "²", "m", "O", "—", "'", "%", other_unit] {
    number = "{whole}.5"
    at = rng.below(number.size + 1)
    enter_somehow(tab, field, "{number[..at]}{stray}{number[at..]}", edit rng)
    expect outcome(tab) == (bench, [], ["{field} takes a plain number, such as 7.5."])
  }
}

test "the up and down keys go to the next tenth from what's in the field" {
  set_time_limit(120s)
  (typed, key, stepped) = each(
    ("10.0", "up", "10.1"),
    ("12", "down", "11.9"),
    ("12", "shift+up", "12.1"),
    ("2.55", "up", "2.6"),
    ("2.55", "down", "2.5"),
    ("-2.55", "up", "-2.5"),
    ("-2.55", "down", "-2.6"),
    ("−7,5 cm", "up", "-7.4"),
  )
  tab = open_tab("/")
  for field in ["Picture height", "Focal length"] {
    tab.type(field, typed)
    tab.press(key)
    expect tab.value(field) == stepped
  }

  expect focal_length(tab) == "{stepped.replace("-", "−")} cm" and warnings(tab) == []
}

test "a step is taken at once, as an entry is, and she can go on typing after it" {
  tab = open_tab("/")
  tab.press_in("Focal length", "up")
  expect focal_length(tab) == "10.1 cm" and tab.value("Focal length") == "10.1"
  for key in ["end", "backspace", "0", "enter"] { tab.press(key) }
  expect focal_length(tab) == "10.0 cm"

  // This one lands on the number that the lens already has.
  tab.type("Focal length", "9,9")
  tab.press("up")
  expect tab.value("Focal length") == "10.0"

  tab.type("Focal length", "12")
  for _ in 0..2 { tab.press("up") }
  tab.click("Undo")
  expect focal_length(tab) == "12.1 cm" and tab.value("Focal length") == "12.1"
  expect warnings(tab) == []
}

test "a step that won't do is refused once, and the field goes back" {
  (typed, message) =
    each(("7½", not_plain), ("100", "Focal length has to be from −100.0 to 100.0 cm."))
  tab = open_tab("/")
  tab.type("Focal length", typed)
  tab.press("up")
  expect tab.value("Focal length") == "10.0"
  tab.focus("Diameter")
  expect focal_length(tab) == "10.0 cm" and warnings(tab) == [message]
}

test "a field won't step a focal point too near its lens, but its handle hops to the other side" {
  tab = open_tab("/")
  fill_in(tab, "Focal length", "−2.0")
  tab.press_in("Focal length", "up")
  expect warnings(tab) == ["A focal point has to be at least 2.0 cm from its lens."]
  expect focal_length(tab) == "−2.0 cm" and tab.value("Focal length") == "-2.0"
  tab.press_in("Lens A focal point F′", "right")
  expect focal_length(tab) == "2.0 cm" and tab.value("Focal length") == "2.0"
}

test "a field follows its dial again after an entry that she took back" {
  tab = open_tab("/")
  for key in ["end", "5", "backspace"] { tab.press_in("Position", key) }
  tab.press_in("Lens A position", "right")
  expect tab.value("Position") == "30.5"
}

test "a step in the picture's height takes the list away" {
  tab = open_bench(short_bench([(300, :lens(100, 40))]))
  fill_in(tab, "Picture height", "4")
  expect layouts_listed(tab).size == 1
  tab.press("down")
  expect layouts_listed(tab) == [] and tab.value("Picture height") == "3.9"
}

test "a step up in an empty picture's height gives 0.1, and starts no search" {
  tab = open_tab("/")
  tab.press_in("Picture height", "up")
  expect tab.value("Picture height") == "0.1" and layouts_listed(tab) == [] and warnings(tab) == []
  expect finder_status(tab) == "Find where one or two of your lenses, and the screen, should stand."
}

test "each field shows its whole number, in a window of any width" {
  set_time_limit(120s)
  tab = open_blank_tab()
  if each(false, true) { tab.add_touch_screen() }
  tab.visit(link_to(bench_of([(1402, :lens(-1000, 100))])))
  tab.type("Picture height", "100.0")
  expect ["Position", "Focal length", "Diameter"].map(field => tab.value(field))
    == ["140.2", "-100.0", "10.0"]

  var widths: List<Int> = [360, 700, 768, 1024, 1100, 1280]
  for width in 370..1500 by 15 { widths.push(width) }

  for width in widths {
    tab.resize(width, 800)
    expect not tab.overflows_horizontally(css("input[role=spinbutton]"))
  }
}

test "no field asks a phone for a keypad, which may have no minus sign" {
  (tab, field, _, _) = open_each_field()
  expect tab.attribute(field, "inputmode") is none and tab.attribute(field, "type") is none
}
