// A slow, plain account of the layouts, which builds each bench and asks the report and the panel.
import random { Rng }
import ./beams { Aiming }
import ./bench { Bench }
import ./helpers { short_bench }
import ./images
import ./parts { Lens, Object, Part, Position, Shape }
import ./picture
import ./rays
import ./wish { WayUp, Wish }

// `height` is the one that the picture would have if it were all lit.
pub data Tried { lenses: List<Part>, screen: Int, height: F64, is_whole: Bool, beam: F64 }

// This is none if a holder has no room, or the screen can't stand at the last image.
pub fn try_at(lenses: [Part], given: Bench) -> Tried? {
  var bench = given
  for part in given.parts {
    if part.shape is not :opening(_) { bench.remove(part.id()) }
  }

  for lens in given.box { bench.remove_from_box(lens) }
  for lens in lenses { _ = try add_with_room(lens.shape, lens.position, edit bench) }

  screen = try images.formed_by(bench).last()?.position()
  if lenses.any(lens => lens.position > screen) { return none }
  _ = try add_with_room(:screen, screen, edit bench)

  seen = picture.on_screen(bench) else panic("there's a lens in front of the screen")
  Tried {
    lenses,
    screen,
    height: seen.height / seen.lit_share,
    is_whole: seen.lit_share == 1.0,
    beam: beam_to(screen, bench),
  }
}

fn add_with_room(shape: Shape, position: Int, edit bench: Bench) -> parts.Id? {
  if position - bench.object.start() < 30 or position > bench.rail.length { return none }
  if bench.parts.any(part => (part.position - position).abs() < 30) { return none }
  bench.add(shape, position)
}

fn beam_to(screen: Int, bench: Bench) -> F64 {
  var low = -1e9, high = 1e9
  for part in bench.parts.filter(it => it.position < screen) {
    (aiming, radius) = (Aiming(rays.tip, part.position, bench), F64(part.diameter() else 0) / 2.0)
    if aiming.gain.abs() < 1e-9 { continue }
    low = max(low, min(aiming.aim_for(-radius), aiming.aim_for(radius)))
    high = min(high, max(aiming.aim_for(-radius), aiming.aim_for(radius)))
  }

  high - low
}

// Every layout of one or two lenses in this order, whatever its picture.
pub fn every_layout(lenses: [Lens], bench: Bench) -> List<Tried> {
  var found = List<Tried>()
  for first in bench.object.start()..=bench.rail.length {
    if lenses.size == 1 {
      if try_at([lenses[0].at(first)], bench) is some(tried) { found.push(tried) }
      continue
    }

    for second in first..=bench.rail.length {
      if try_at([lenses[0].at(first), lenses[1].at(second)], bench) is some(tried) {
        found.push(tried)
      }
    }
  }

  found
}

pub fn Tried.has_size_for(self, wish: Wish) -> Bool {
  wrong_way: WayUp = if @height < 0.0 { :upright } else { :inverted }
  wish.way_up != wrong_way
    and F64(wish.height) * 0.95 - 1e-9 <= @height.abs() <= F64(wish.height) * 1.05 + 1e-9
}

pub fn Tried.miss(self, wish: Wish) -> Int {
  ((@height.abs() + 0.5 + 1e-9).floor().to_int_clamped(0, 1_000_000) - wish.height).abs()
}

// Each of the ticket's four rules in turn keeps the layouts that do best by it.
pub fn best_of(layouts: [Tried], wish: Wish) -> Tried? {
  var left = layouts.filter(it => it.is_whole and it.has_size_for(wish))
  fewest = try left.map(it => it.lenses.size).min()
  left.retain(it => it.lenses.size == fewest)
  nearest = try left.map(it => it.miss(wish)).min()
  left.retain(it => it.miss(wish) == nearest)

  var widest = -1.0
  for it in left { widest = max(widest, it.beam) }

  left.retain(it => it.beam >= widest * (1.0 - 1e-9) - 1e-12)
  left.min_by(
    it => (it.screen, it.lenses.map(lens => lens.position), it.lenses.map(lens => lens.number))
  )
}

// The object is so near the end of the rail that every layout can be tried. Round numbers are
// common, since those make ties.
pub fn cramped_bench(lens_count: Int, edit rng: Rng) -> Bench {
  object = Object { position: 780 + 5 * rng.below(12), height: pick([2, 5, 10, 20, 50], edit rng) }
  var placed = List<(Position, Shape)>()
  for i in 0..lens_count {
    focal = pick([20, 20, 25, 30, 40, 80, -20, -40], edit rng)
    placed.push((990 + i, :lens(focal, pick([1, 2, 10, 40, 40, 100], edit rng))))
  }

  for _ in 0..rng.below(3) {
    diameter = pick([1, 2, 10, 20, 50], edit rng)
    placed.push((object.position + 1 + rng.below(1000 - object.position), :opening(diameter)))
  }

  short_bench(placed, object: object)
}

// This is usually within a few percent of one of these layouts' pictures.
pub fn wish_near(layouts: [Tried], edit rng: Rng) -> Wish {
  height = layouts.get(rng.below(layouts.size + 1))?.height else 40.0
  Wish {
    height: (height.abs() * (0.93 + 0.14 * rng.float())).round().to_int_clamped(1, 1000),
    way_up: WayUp.all[rng.below(3)],
  }
}

fn pick(choices: [Int], edit rng: Rng) -> Int {
  if rng.chance(0.25) { return choices[0] + rng.below(48) }
  choices[rng.below(choices.size)]
}
