// Steps and questions that the page tests share. Presses in the drawing are in pointing.tests.
import json
import test_tabs { BrowserTab, css, open_tab }
import ./rules/bench { Bench }

pub fn link_to(bench: Bench) -> Text { "/#bench={json.encode(bench).percent_encode()}" }

pub fn open_bench(bench: Bench) -> BrowserTab { open_tab(link_to(bench)) }

pub fn reading(tab: BrowserTab, handle: Str) -> Text? { tab.attribute(handle, "aria-valuetext") }

pub fn lens_rows(tab: BrowserTab) -> List<Text> { tab.texts(css("#lenses tbody tr")) }

pub fn fill_in(tab: BrowserTab, field: Str, text: Str) {
  tab.type(field, text)
  tab.press("enter")
}

pub fn choose_demo(tab: BrowserTab, title: Str) {
  tab.click("Demonstrations")
  tab.click(title)
}

pub fn lenses_on_rail(tab: BrowserTab) -> List<Text> { tab.texts(css("#lenses tbody strong")) }

pub fn box_lens(tab: BrowserTab, name: Str) {
  tab.click("Adjust {name}")
  tab.click("Put in the box")
}

// Each boxed lens's name, focal length and diameter.
pub fn boxed(tab: BrowserTab) -> List<Text> {
  tab.texts(css("#box tbody tr:has(strong)")).map(row => row.replace(" Put back", ""))
}
