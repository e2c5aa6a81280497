import random
import ./parts { Shape }
import ./helpers { crowded_bench, short_bench }
import ./layout_model { best_of, cramped_bench, every_layout, try_at, wish_near }

fn lenses_of(bench: Bench) -> List<Lens> { bench.parts.filter_map(part => part.lens()) }

// Where the bench's lenses go, in the order that they were added, and then its screen.
fn places(height: Int, bench: Bench) -> List<Int> {
  best = best_layout(lenses_of(bench), Wish { height, way_up: :either }, bench).best else return []
  best.lenses.map(lens => Int(lens.position)) + [best.screen]
}

test "a holder needs 3.0 cm, and no more, from an opening" {
  (opening, expected) = each((280, [250, 550]), (279, [249, 553]), (220, [250, 550]))
  expect places(40, short_bench([(400, :lens(100, 40)), (opening, :opening(50))])) == expected
}

test "the screen needs room too, even from an opening that's behind it" {
  expect places(40, short_bench([(400, :lens(100, 40)), (580, :opening(50))])) == [250, 550]
  expect places(40, short_bench([(400, :lens(100, 40)), (579, :opening(50))])) == [251, 547]
}

test "the screen can stand at the very end of the rail, and a lens 3.0 cm from the object" {
  lens: List<(Position, Shape)> = [(1000, :lens(20, 40))]
  expect places(40, short_bench(lens, object: Object { position: 910 })) == [940, 1000]
  expect places(40, short_bench(lens, object: Object { position: 912 })) == []
}

test "an image that's halfway between two millimeters has its screen at the further one" {
  // With u = 90 and f = 50, v = 112.5.
  expect places(25, short_bench([(400, :lens(50, 40))])) == [190, 303]
}

test "a tip whose beam only grazes a rim shows, as it does in the panel" {
  // Five sixths of the way to the 4 cm image, the beam's inner edge is (400 - diameter) / 12 mm
  // from the axis.
  (focal, diameter) = (20 * each(3..8), 4 + 6 * each(0..10))
  hole = (400 - diameter) / 6
  (lens, image) = (100 + focal * 3 / 2, 100 + focal * 9 / 2)
  placed: List<(Position, Shape)> = [(1000, :lens(focal, diameter))]
  opening = image - focal / 2
  expect places(40, short_bench(placed + [(opening, :opening(hole))])) == [lens, image]
  expect places(40, short_bench(placed + [(opening, :opening(hole - 1))])) != [lens, image]
}

fn expect_as_the_model(lenses: [Lens], bench: Bench, edit rng: random.Rng) {
  layouts = every_layout(lenses, bench)
  for _ in 0..30 {
    wanted = wish_near(layouts, edit rng)
    (outcome, expected) = (best_layout(lenses, wanted, bench), best_of(layouts, wanted))
    expect outcome.best?.lenses == expected?.lenses and outcome.best?.screen == expected?.screen
    if expected is none {
      expect outcome.was_any_cropped == layouts.any(tried => tried.has_size_for(wanted))
    }
  }
}

test "two lenses get the layout that's best when each one is put to the panel" (seed: Int) {
  set_time_limit(120s)
  var rng = random.new(seed)
  bench = cramped_bench(2, edit rng)
  expect_as_the_model(lenses_of(bench), bench, edit rng)
}

test "so do two lenses with a distant object, whose first ties with an opening" {
  set_time_limit(120s)
  var rng = random.new(1)
  bench = short_bench(
    [(10, :opening(80)), (500, :lens(each(150, -200), 80)), (600, :lens(40, 100))],
    object: Object { is_distant: true, angle: 30 },
  )
  expect_as_the_model(lenses_of(bench), bench, edit rng)
}

test "so does one lens, on any rail and with any object" (seed: Int) {
  set_time_limit(120s)
  var rng = random.new(seed)
  bench = crowded_bench(seed)
  expect_as_the_model(lenses_of(bench)[..1], bench, edit rng)
}

test "on any rail, a layout that's picked at random is never missed, or beaten by a worse one" (
  seed: Int,
) {
  set_time_limit(120s)
  var rng = random.new(seed)
  bench = crowded_bench(seed)
  lenses = lenses_of(bench)[..2]
  for _ in 0..100 {
    (one, other) = (rng.below(bench.rail.length), rng.below(bench.rail.length))
    picked =
      try_at([lenses[0].at(min(one, other)), lenses[1].at(max(one, other))], bench) else continue
    wanted = wish_near([picked], edit rng)
    if not picked.has_size_for(wanted) { continue }

    outcome = best_layout(lenses, wanted, bench)
    best = outcome.best else {
      expect outcome.was_any_cropped and not picked.is_whole
      continue
    }

    found = try_at(best.lenses, bench) else panic("the layout has room for its holders")
    expect found.screen == best.screen and best_of([picked, found], wanted) == found
  }
}
