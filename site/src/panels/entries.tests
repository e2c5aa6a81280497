import test_tabs { BrowserTab, css, open_tab }
import ../rules/helpers { short_bench }
import ../steps { fill_in, open_bench, reading }

with test_tabs

const not_plain = "Focal length takes a plain number, such as 7.5."

fn warnings(tab: BrowserTab) -> List<Text> {
  tab.texts(css(".toast, #notices")).map(text => text.trim_suffix(" ×"))
}

fn focal_length(tab: BrowserTab) -> Text? { reading(tab, "Lens A focal point F") }

fn paste_over(tab: BrowserTab, field: Str, text: Str) {
  tab.press_in(field, "ctrl+a")
  tab.paste(field, text)
  tab.press("enter")
}

// Deletes the field's first few characters, and types in their place.
fn retype_start(tab: BrowserTab, field: Str, count: Int, text: Str) {
  tab.press_in(field, "home")
  for _ in 0..count { tab.press("delete") }
  for key in text.chars { tab.press("{key}") }
  tab.press("enter")
}

test "a focal length that's pasted from the report keeps its minus sign" {
  tab = open_tab("/")
  paste_over(tab, "Focal length", "−15.0 cm")
  expect tab.is_visible("diverging, f = −15.0 cm, 6.0 cm across") and warnings(tab) == []
}

test "a dash is a minus sign, and a comma before one digit is a decimal point" {
  (typed, taken) = each(("–12", "−12.0 cm"), ("7,5", "7.5 cm"))
  tab = open_tab("/")
  fill_in(tab, "Focal length", typed)
  expect focal_length(tab) == taken and warnings(tab) == []
}

test "a comma that she has erased doesn't count" {
  tab = open_tab("/")
  tab.type("Focal length", "7,5")
  for key in ["ctrl+a", "8", "enter"] { tab.press(key) }
  expect focal_length(tab) == "8.0 cm" and warnings(tab) == []
}

test "a stray character or comma is refused" {
  tab = open_tab("/")
  fill_in(tab, "Focal length", each("7½", "50 mm", "1 5", "1,000", "7,5.0"))
  expect focal_length(tab) == "10.0 cm" and warnings(tab) == [not_plain]
}

test "a comma that's typed in front of the old point is refused" {
  tab = open_tab("/")
  retype_start(tab, "Focal length", 2, "7,5")
  expect focal_length(tab) == "10.0 cm" and warnings(tab) == [not_plain]
}

test "a pasted position below zero is refused as a typed one is" {
  tab = open_tab("/")
  paste_over(tab, "Position", each("-30", "−30.0 cm"))
  expect warnings(tab) == ["Position has to be from 10.1 to 100.0 cm."]
  expect reading(tab, "Lens A position") == "30.0 cm"
}

test "a picture's height may have a decimal comma, but not beside a point" {
  tab = open_bench(short_bench([(300, :lens(100, 40))]))
  fill_in(tab, "Picture height", "1,5")
  expect tab.texts(css("#finder li"))
    == ["Lens A at 33.0, screen at 50.7 cm. Inverted, 1.5 cm tall."]

  tab.type("Picture height", "4.0")
  retype_start(tab, "Picture height", 1, "1,5")
  expect warnings(tab) == ["Picture height takes a plain number, such as 7.5."]
  expect tab.count(css("#finder li")) == 0
}
