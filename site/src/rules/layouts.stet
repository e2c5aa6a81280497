// The layouts that give the picture she wants, each as a bench that's ready to be set up.
import ./bench { Bench }
import ./parts { Lens, Part }
import ./picture
import ./sweep { Layout }
import ./units { cm, tenths }
import ./wish { Wish }

const longest_list = 5

pub type Offer { pub readonly bench: Bench, pub readonly entry: Text }

// `offers` has the best first.
pub type Answer { asked_of: Bench, pub readonly offers: List<Offer>, was_any_cropped: Bool }

pub fn find(wish: Wish, bench: Bench) -> Answer {
  outcomes = choices(bench.lenses()).map(lenses => sweep.best_layout(lenses, wish, bench))
  var best = outcomes.filter_map(outcome => outcome.best)
  best.sort_with((one, other) => one.is_better_than(other))
  best.truncate(longest_list)
  Answer {
    asked_of: bench,
    offers: best.map(layout => offer(layout, wish, bench)),
    was_any_cropped: outcomes.any(outcome => outcome.was_any_cropped),
  }
}

// Each lens alone, and each two in either order.
fn choices(lenses: [Lens]) -> List<List<Lens>> {
  var found = List<List<Lens>>()
  for first in without_twins(lenses) {
    found.push([first])
    for second in without_twins(lenses.filter(lens => lens != first)) {
      found.push([first, second])
    }
  }

  found
}

// Of lenses that differ only in their letters, this keeps the earliest.
fn without_twins(lenses: [Lens]) -> List<Lens> {
  lenses.filter(
    lens => not lenses.any(
      twin => twin.number < lens.number
        and twin.focal == lens.focal
        and twin.diameter == lens.diameter
    )
  )
}

// The sweep only proposes a layout. The entry is in the panel's own words, once that has passed it.
fn offer(layout: Layout, wish: Wish, bench: Bench) -> Offer {
  arranged = arrange(layout, bench)
  seen = picture.on_screen(arranged) else panic("a layout has a lens in front of its screen")
  if seen.sharpness != :sharp or seen.lit_share != 1.0 or not wish.is_met_by(seen.height) {
    panic("the sweep and the panel go by the same rules")
  }

  places = layout.lenses.map(lens => "{lens.name()} at {tenths(lens.position)}").join(", ")
  Offer { bench: arranged, entry: "{places}, screen at {cm(layout.screen)}. {seen.caption()}" }
}

fn arrange(layout: Layout, bench: Bench) -> Bench {
  var arranged = bench
  for part in bench.parts { arranged.put_in_box(part.id()) }

  if arranged.screen() is some(screen) { arranged.remove(screen.id()) }
  for part in layout.lenses {
    lens = part.lens() else panic("a layout places only lenses")
    if not arranged.put_back(lens, part.position) { panic("her lens has room") }
  }

  _ = arranged.add(:screen, layout.screen) else panic("the screen has room")
  arranged
}

// No layout depends on where the lenses and the screen are now, so moving those leaves this true.
pub fn Answer.holds_for(self, bench: Bench) -> Bool {
  bench.rail == @asked_of.rail
    and bench.object == @asked_of.object
    and bench.openings() == @asked_of.openings()
    and bench.lenses() == @asked_of.lenses()
}

// What to put in this bench's place when an entry is pressed. It's none if the list is out of date.
pub fn Answer.set_up(self, index: Int, bench: Bench) -> Bench? {
  if @holds_for(bench) { @offers.get(index)?.bench } else { none }
}

// This is none if there's a layout.
pub fn Answer.regret(self) -> Text? {
  if not @offers.is_empty() { return none }
  reason = if @was_any_cropped { " Some would, but they cut off part of the object." } else { "" }
  "No layout of one or two lenses gives that picture.{reason}"
}
