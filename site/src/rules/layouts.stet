// The layouts that give the picture she wants, each as a bench that's ready to be set up.
import ./arrangement { Layout, arrange, is_rearranged }
import ./bench { Bench }
import ./parts { Lens }
import ./picture
import ./sweep
import ./units { cm, tenths }
import ./wish { Wish }

const longest_list = 5

pub type Offer { pub readonly bench: Bench, pub readonly entry: Text }
  claim keeps_promise(@bench, @entry)

// The screen's panel says "Sharp", shows the whole object, and ends the entry in its own words.
spec fn keeps_promise(bench: Bench, entry: Str) -> Bool {
  picture.on_screen(bench) is some(seen)
    and seen.sharpness == :sharp
    and seen.lit_share == 1.0
    and entry.ends_with(seen.caption())
}

// `offers` has the best first.
pub type Answer {
  wish: Wish,
  asked_of: Bench,
  pub readonly offers: List<Offer>,
  was_any_cropped: Bool,
}
  claim @offers.size <= 5
  claim every offered in @offers { is_rearranged(offered.bench, @asked_of) }
  claim if @wish.kept_screen(@asked_of) is some(kept) {
    every offered in @offers { offered.bench.screen()?.position == kept }
  }

pub fn find(wish: Wish, bench: Bench) -> Answer {
  claim result.holds_for(bench) and result.wish == wish
  claim every offered in result.offers {
    picture.on_screen(offered.bench) is some(seen) and wish.is_met_by(seen.height)
  }

  // It says that there's no layout just when the sweep finds none for any choice of lenses.
  claim (result.regret() is not none) == every lenses in choices(bench.lenses()) {
    sweep.best_layout(lenses, wish, bench).best is none
  }

  outcomes = choices(bench.lenses()).map(lenses => sweep.best_layout(lenses, wish, bench))
  var best = outcomes.filter_map(outcome => outcome.best)
  best.sort_with((one, other) => one.is_better_than(other))
  best.truncate(longest_list)
  Answer {
    wish,
    asked_of: bench,
    offers: best.map(layout => offer(layout, wish, bench)),
    was_any_cropped: outcomes.any(outcome => outcome.was_any_cropped),
  }
}

// Each lens alone, and each two in either order.
fn choices(lenses: [Lens]) -> List<List<Lens>> {
  var found = List<List<Lens>>()
  for first in without_twins(lenses) {
    found.push([first])
    for second in without_twins(lenses.filter(lens => lens != first)) {
      found.push([first, second])
    }
  }

  found
}

// Of lenses that differ only in their letters, this keeps the earliest.
fn without_twins(lenses: [Lens]) -> List<Lens> {
  lenses.filter(
    lens => not lenses.any(
      twin => twin.number < lens.number
        and twin.focal == lens.focal
        and twin.diameter == lens.diameter
    )
  )
}

// The sweep only proposes a layout. The entry is in the panel's own words, once that has passed it.
fn offer(layout: Layout, wish: Wish, bench: Bench) -> Offer {
  claim is_rearranged(result.bench, bench) and result.bench.screen()?.position == layout.screen
  claim picture.on_screen(result.bench) is some(shown) and wish.is_met_by(shown.height)

  arranged = arrange(layout, bench)
  seen = picture.on_screen(arranged) else panic("a layout has a lens in front of its screen")
  if seen.sharpness != :sharp or seen.lit_share != 1.0 or not wish.is_met_by(seen.height) {
    panic("the sweep and the panel go by the same rules")
  }

  places = layout.lenses.map(lens => "{lens.name()} at {tenths(lens.position)}").join(", ")
  Offer { bench: arranged, entry: "{places}, screen at {cm(layout.screen)}. {seen.caption()}" }
}

// No layout depends on where the lenses are now, or on a screen that isn't kept, so moving those
// leaves this true.
pub fn Answer.holds_for(self, bench: Bench) -> Bool {
  claim if result { is_rearranged(bench, @asked_of) }

  bench.rail == @asked_of.rail
    and bench.object == @asked_of.object
    and bench.openings() == @asked_of.openings()
    and bench.lenses() == @asked_of.lenses()
    and @wish.kept_screen(bench) == @wish.kept_screen(@asked_of)
}

// What to put in this bench's place when an entry is pressed. It's none if the list is out of date.
pub fn Answer.set_up(self, index: Int, bench: Bench) -> Bench? {
  claim (result is not none) == (@holds_for(bench) and 0 <= index < @offers.size)
  claim if result is some(arranged) {
    keeps_promise(arranged, @offers[index].entry) and is_rearranged(arranged, bench)
  }

  // If she asked to keep the screen, it stays where it stands now, whatever she has done since.
  claim if @wish.keeps_screen and result is some(arranged) {
    every part in bench.parts { part.shape is not :screen or arranged.parts.has(part) }
  }

  if @holds_for(bench) { @offers.get(index)?.bench } else { none }
}

// This is none if there's a layout.
pub fn Answer.regret(self) -> Text? {
  if not @offers.is_empty() { return none }
  condition = if @wish.kept_screen(@asked_of) is none { "" } else { " with the screen where it is" }
  reason = if @was_any_cropped { " Some would, but they cut off part of the object." } else { "" }
  "No layout of one or two lenses gives that picture{condition}.{reason}"
}
