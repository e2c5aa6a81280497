// A slow, plain account of the layouts, which builds each bench and asks the report and the panel.
import random { Rng }
import ./beams { Aiming }
import ./bench { Bench }
import ./helpers { short_bench }
import ./images
import ./parts { Lens, Object, Part, Position, Shape }
import ./picture
import ./rays
import ./wish { WayUp, Wish }

// `height` is the one that the picture would have if it were all lit.
pub data Tried {
  lenses: List<Part>,
  screen: Int,
  height: F64,
  is_whole: Bool,
  blur: F64,
  beam: F64,
}

// This is none if a holder has no room, the screen can't stand at the last image, or a screen
// that's kept where it is has no sharp picture.
pub fn try_at(lenses: [Part], given: Bench, keeps_screen: Bool = false) -> Tried? {
  var bench = given
  for part in given.parts {
    if part.is_lens() or (part.shape is :screen and not keeps_screen) { bench.remove(part.id()) }
  }

  for lens in given.box { bench.remove_from_box(lens) }
  for lens in lenses { _ = try add_with_room(lens.shape, lens.position, edit bench) }

  image = images.formed_by(bench).last()?.position()
  screen: Int = bench.screen()?.position else try image
  if lenses.any(lens => lens.position > screen) { return none }
  if bench.screen() is none { _ = try add_with_room(:screen, screen, edit bench) }

  seen = picture.on_screen(bench) else panic("there's a lens in front of the screen")
  (height, is_whole) = (seen.height / seen.lit_share, seen.lit_share == 1.0)
  would_be_sharp = not is_whole and seen.blur <= height.abs() * 0.03 + 1e-9
  if seen.sharpness != :sharp and not would_be_sharp { return none }
  Tried {
    lenses,
    screen,
    height,
    is_whole,
    blur: if image == screen { 0.0 } else { seen.blur },
    beam: beam_to(screen, bench),
  }
}

fn add_with_room(shape: Shape, position: Int, edit bench: Bench) -> parts.Id? {
  if position - bench.object.start() < 30 or position > bench.rail.length { return none }
  if bench.parts.any(part => (part.position - position).abs() < 30) { return none }
  bench.add(shape, position)
}

fn beam_to(screen: Int, bench: Bench) -> F64 {
  var low = -1e9, high = 1e9
  for part in bench.parts.filter(it => it.position < screen) {
    (aiming, radius) = (Aiming(rays.tip, part.position, bench), F64(part.diameter() else 0) / 2.0)
    if aiming.gain.abs() < 1e-9 { continue }
    low = max(low, min(aiming.aim_for(-radius), aiming.aim_for(radius)))
    high = min(high, max(aiming.aim_for(-radius), aiming.aim_for(radius)))
  }

  high - low
}

// Every layout of one or two lenses in this order, whatever its picture's size.
pub fn every_layout(lenses: [Lens], bench: Bench, keeps_screen: Bool = false) -> List<Tried> {
  var found = List<Tried>()
  end = if keeps_screen and bench.screen() is some(screen) {
    screen.position
  } else {
    bench.rail.length
  }

  for first in bench.object.start()..=end {
    if lenses.size == 1 {
      if try_at([lenses[0].at(first)], bench, keeps_screen: keeps_screen) is some(tried) {
        found.push(tried)
      }

      continue
    }

    for second in first..=end {
      both = [lenses[0].at(first), lenses[1].at(second)]
      if try_at(both, bench, keeps_screen: keeps_screen) is some(tried) { found.push(tried) }
    }
  }

  found
}

pub fn Tried.has_size_for(self, wish: Wish) -> Bool {
  wrong_way: WayUp = if @height < 0.0 { :upright } else { :inverted }
  wish.way_up != wrong_way
    and F64(wish.height) * 0.95 - 1e-9 <= @height.abs() <= F64(wish.height) * 1.05 + 1e-9
}

pub fn Tried.miss(self, wish: Wish) -> Int {
  ((@height.abs() + 0.5 + 1e-9).floor().to_int_clamped(0, 1_000_000) - wish.height).abs()
}

// Each of the five rules in turn keeps the layouts that do best by it.
pub fn best_of(layouts: [Tried], wish: Wish) -> Tried? {
  var left = layouts.filter(it => it.is_whole and it.has_size_for(wish))
  fewest = try left.map(it => it.lenses.size).min()
  left.retain(it => it.lenses.size == fewest)

  var narrowest = 1e9
  for it in left { narrowest = min(narrowest, it.blur) }

  left.retain(it => it.blur <= narrowest * (1.0 + 1e-9))
  nearest = try left.map(it => it.miss(wish)).min()
  left.retain(it => it.miss(wish) == nearest)

  var widest = -1.0
  for it in left { widest = max(widest, it.beam) }

  left.retain(it => it.beam >= widest * (1.0 - 1e-9) - 1e-12)
  left.min_by(
    it => (it.screen, it.lenses.map(lens => lens.position), it.lenses.map(lens => lens.number))
  )
}

// The object is so near the end of the rail that every layout can be tried. Round numbers are
// common, since those make ties.
pub fn cramped_bench(lens_count: Int, edit rng: Rng) -> Bench {
  object = Object { position: 780 + 5 * rng.below(12), height: pick([2, 5, 10, 20, 50], edit rng) }
  var placed = List<(Position, Shape)>()
  for i in 0..lens_count {
    focal = pick([20, 20, 25, 30, 40, 80, -20, -40], edit rng)
    placed.push((990 + i, :lens(focal, pick([1, 2, 10, 40, 40, 100], edit rng))))
  }

  for _ in 0..rng.below(3) {
    diameter = pick([1, 2, 10, 20, 50], edit rng)
    placed.push((object.position + 1 + rng.below(1000 - object.position), :opening(diameter)))
  }

  short_bench(placed, object: object)
}

// Puts the screen in the last fifth of the way from the object to the rail's end, and often just
// beside an opening.
pub fn with_screen(take bench: Bench, edit rng: Rng) -> Bench {
  if bench.screen() is some(screen) { bench.remove(screen.id()) }
  far_end = bench.rail.length - rng.below((bench.rail.length - bench.object.start()) / 5)
  beside = bench.openings().last()?.position else far_end
  var spot: Int = if rng.chance(0.3) {
    min(beside + rng.below(21) - 5, bench.rail.length)
  } else {
    far_end
  }

  if not bench.is_free(spot) { spot = far_end }
  while bench.add(:screen, spot) is none { spot -= 1 }

  bench
}

// This is usually within a few percent of one of these layouts' pictures.
pub fn wish_near(layouts: [Tried], edit rng: Rng, keeps_screen: Bool = false) -> Wish {
  height = layouts.get(rng.below(layouts.size + 1))?.height else 40.0
  Wish {
    height: (height.abs() * (0.93 + 0.14 * rng.float())).round().to_int_clamped(1, 1000),
    way_up: WayUp.all[rng.below(3)],
    keeps_screen,
  }
}

fn pick(choices: [Int], edit rng: Rng) -> Int {
  if rng.chance(0.25) { return choices[0] + rng.below(48) }
  choices[rng.below(choices.size)]
}
