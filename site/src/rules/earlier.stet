// The benches that another has taken the place of. Undo ends with the page, but these are kept.
import json { Json }
import ./bench { Bench }
import ./demos { Demo }
import ./units { tenths }

// The newest is first.
pub data Earlier { benches: List<Bench> = [] }

pub Earlier is Json

// A demonstration that hasn't been changed can be had from its own menu.
fn is_demonstration(bench: Bench) -> Bool { Demo.all.any(demo => demo.bench() == bench) }

pub fn Earlier.keep(edit self, bench: Bench) {
  claim @benches.has(bench) or is_demonstration(bench)
  claim every kept in old @benches { @benches.has(kept) }

  if not @benches.has(bench) and not is_demonstration(bench) { @benches.insert(0, bench) }
}

pub fn title(bench: Bench) -> Text {
  count = bench.parts.size.with_noun("part", "parts")
  focals = bench.in_order().filter_map(part => part.focal()).map(focal => tenths(focal))
  if focals.is_empty() { "{count}, no lens" } else { "{count}, f = {focals.join(", ")} cm" }
}

expect title(Demo.galileo.bench()) == "2 parts, f = 45.0, −15.0 cm"
expect title(Demo.pinhole.bench()) == "2 parts, no lens"
