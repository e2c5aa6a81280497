// The benches that another has taken the place of. Undo ends with the page, but these are kept.
import json { Json }
import ./bench { Bench }
import ./demos { Demo }
import ./units { tenths }

// The newest is first.
pub data Earlier { benches: List<Bench> = [] }

pub Earlier is Json

// A demonstration that hasn't been changed can be had from its own menu.
fn is_demonstration(bench: Bench) -> Bool { Demo.all.any(demo => demo.bench() == bench) }

pub fn Earlier.keep(edit self, bench: Bench) {
  claim @benches.has(bench) or is_demonstration(bench)
  claim every kept in old @benches { @benches.has(kept) }

  if not @benches.has(bench) and not is_demonstration(bench) { @benches.insert(0, bench) }
}

pub fn title(bench: Bench) -> Text {
  count = bench.parts.size.with_noun("part", "parts")
  lenses = bench.in_order().filter_map(it => "{tenths(try it.focal())} at {tenths(it.position)}")
  if lenses.is_empty() { "{count}, no lens" } else { "{count}, f = {lenses.join(", ")} cm" }
}

expect title(Demo.galileo.bench()) == "2 parts, f = 45.0 at 30.0, −15.0 at 60.0 cm"
expect title(Demo.pinhole.bench()) == "2 parts, no lens"
