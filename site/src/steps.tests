// Steps and questions that the page tests share. Presses in the drawing are in pointing.tests.
import json
import test_tabs { BrowserTab, css, open_tab }
import ./rules/bench { Bench }

pub fn link_to(bench: Bench) -> Text { "/#bench={json.encode(bench).percent_encode()}" }

pub fn open_bench(bench: Bench) -> BrowserTab { open_tab(link_to(bench)) }

pub fn fill_in(tab: BrowserTab, field: Str, text: Str) {
  tab.type(field, text)
  tab.press("enter")
}

pub fn choose_demo(tab: BrowserTab, title: Str) {
  tab.click("Demonstrations")
  tab.click(title)
}

pub fn box_lens(tab: BrowserTab, name: Str) {
  tab.click("Adjust {name}")
  tab.click("Put in the box")
}

pub fn reading(tab: BrowserTab, handle: Str) -> Text? { tab.attribute(handle, "aria-valuetext") }

pub fn selected_name(tab: BrowserTab) -> Text { tab.texts(css("#inspector h2")).join(" ") }

// Its words, and then each place that it offers.
pub fn advice_in(tab: BrowserTab) -> List<Text> { tab.texts(css("#advice :is(span, button)")) }

// The headline and the sentences on the final image, and then those on the light.
pub fn findings_in(tab: BrowserTab) -> List<Text> { tab.texts(css("#findings :is(h2, p)")) }

// The screen's grade, if there's a picture, and then what its panel says.
pub fn verdict(tab: BrowserTab) -> List<Text> { tab.texts(css("#screen :is(.badge, p)")) }

pub fn layouts_listed(tab: BrowserTab) -> List<Text> { tab.texts(css("#finder li")) }

// What's said above the list of layouts, or in its place.
pub fn finder_status(tab: BrowserTab) -> Text { tab.texts(css("#finder [role=status]")).join(" ") }

// Each boxed lens's name, focal length and diameter.
pub fn boxed(tab: BrowserTab) -> List<Text> {
  tab.texts(css("#box tbody tr:has(strong)")).map(row => row.replace(" Put back", ""))
}

pub fn lenses_on_rail(tab: BrowserTab) -> List<Text> { tab.texts(css("#lenses tbody strong")) }

pub fn lens_rows(tab: BrowserTab) -> List<Text> { tab.texts(css("#lenses tbody tr")) }

pub fn position_rows(tab: BrowserTab) -> List<Text> { tab.texts(css("#positions tbody tr")) }
