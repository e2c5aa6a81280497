// Steps and questions that the page tests share.
import json
import test_tabs { BrowserTab, css, open_tab }
import ./rules/bench { Bench }

pub fn link_to(bench: Bench) -> Text { "/#bench={json.encode(bench).percent_encode()}" }

pub fn open_bench(bench: Bench) -> BrowserTab { open_tab(link_to(bench)) }

// Points at a place on the 1 m rail, given in millimeters along it and above the axis.
pub fn point(tab: BrowserTab, along: F64, above: F64) {
  tab.point_at(css("#bench"), 60.0 + along * 1.08, 190.0 - above * 2.6)
}

pub fn hold(tab: BrowserTab, from: (F64, F64), to: (F64, F64)) {
  point(tab, from.0, from.1)
  tab.pointer_down()
  point(tab, to.0, to.1)
}

pub fn drag(tab: BrowserTab, from: (F64, F64), to: (F64, F64)) {
  hold(tab, from, to)
  tab.pointer_up()
}

// The carriers are this far above the axis.
pub const carrier = -56.0

pub fn slide(tab: BrowserTab, from: F64, to: F64) { drag(tab, (from, carrier), (to, carrier)) }

pub fn reading(tab: BrowserTab, handle: Str) -> Text? { tab.attribute(handle, "aria-valuetext") }

// Where a handle is, in the drawing's units.
pub fn place_of(tab: BrowserTab, handle: Str) -> (F64, F64) {
  transform = tab.attribute(handle, "transform") else panic("a handle has a place")
  (x, y) = transform.replace("translate(", "").replace(")", "").cut(' ')
  (x.to_float() else panic("no x"), y?.to_float() else panic("no y"))
}

pub fn lens_rows(tab: BrowserTab) -> List<Text> { tab.texts(css("#lenses tbody tr")) }

pub fn fill_in(tab: BrowserTab, field: Str, text: Str) {
  tab.type(field, text)
  tab.press("enter")
}

pub fn choose_demo(tab: BrowserTab, title: Str) {
  tab.click("Demonstrations")
  tab.click(title)
}

pub fn lenses_on_rail(tab: BrowserTab) -> List<Text> { tab.texts(css("#lenses tbody strong")) }

pub fn box_lens(tab: BrowserTab, name: Str) {
  tab.click("Adjust {name}")
  tab.click("Put in the box")
}

// Each boxed lens's name, focal length and diameter.
pub fn boxed(tab: BrowserTab) -> List<Text> {
  tab.texts(css("#box tbody tr:has(strong)")).map(row => row.replace(" Put back", ""))
}
