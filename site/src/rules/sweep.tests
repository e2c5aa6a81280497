import random
import ./parts { Object, Shape }
import ./helpers { crowded_bench, is_near, short_bench }
import ./layout_model { best_of, cramped_bench, every_layout, try_at, wish_near, with_screen }

fn lenses_of(bench: Bench) -> List<Lens> { bench.parts.filter_map(part => part.lens()) }

// Where the bench's lenses go, in the order that they were added, and then its screen.
fn places(height: Int, bench: Bench, keeps_screen: Bool = false) -> List<Int> {
  wanted = Wish { height, way_up: :either, keeps_screen }
  best = best_layout(lenses_of(bench), wanted, bench).best else return []
  best.lenses.map(lens => Int(lens.position)) + [best.screen]
}

test "a holder needs 3.0 cm, and no more, from an opening" {
  (opening, expected) = each((280, [250, 550]), (279, [249, 553]), (220, [250, 550]))
  expect places(40, short_bench([(400, :lens(100, 40)), (opening, :opening(50))])) == expected
}

test "a layout's screen needs 3.0 cm from an opening, even one that's behind it" {
  expect places(40, short_bench([(400, :lens(100, 40)), (580, :opening(50))])) == [250, 550]
  expect places(40, short_bench([(400, :lens(100, 40)), (579, :opening(50))])) == [251, 547]
}

test "the screen can stand at the very end of the rail, and a lens 3.0 cm from the object" {
  lens: List<(Position, Shape)> = [(1000, :lens(20, 40))]
  expect places(40, short_bench(lens, object: Object { position: 910 })) == [940, 1000]
  expect places(40, short_bench(lens, object: Object { position: 912 })) == []
}

test "an image that's halfway between two millimeters has its screen at the further one" {
  // With u = 90 and f = 50, v = 112.5.
  expect places(25, short_bench([(400, :lens(50, 40))])) == [190, 303]
}

test "a tip whose beam only grazes a rim shows, as it does in the panel" {
  // Five sixths of the way to the 4 cm image, the beam's inner edge is (400 - diameter) / 12 mm
  // from the axis.
  (focal, diameter) = (20 * each(3..8), 4 + 6 * each(0..10))
  hole = (400 - diameter) / 6
  (lens, image) = (100 + focal * 3 / 2, 100 + focal * 9 / 2)
  placed: List<(Position, Shape)> = [(1000, :lens(focal, diameter))]
  opening = image - focal / 2
  expect places(40, short_bench(placed + [(opening, :opening(hole))])) == [lens, image]
  expect places(40, short_bench(placed + [(opening, :opening(hole - 1))])) != [lens, image]
}

fn expect_as_the_model(
  lenses: [Lens],
  bench: Bench,
  edit rng: random.Rng,
  keeps_screen: Bool = false,
) {
  all = every_layout(lenses, bench, keeps_screen: keeps_screen)
  for _ in 0..30 {
    wanted = wish_near(all, edit rng, keeps_screen: keeps_screen)
    (outcome, expected) = (best_layout(lenses, wanted, bench), best_of(all, wanted))
    expect outcome.best?.lenses == expected?.lenses and outcome.best?.screen == expected?.screen
    if expected is none {
      expect outcome.was_any_cropped == all.any(tried => tried.has_size_for(wanted))
    }
  }
}

test "two lenses get the layout that's best when each one is put to the panel" (seed: Int) {
  set_time_limit(120s)
  var rng = random.new(seed)
  bench = cramped_bench(2, edit rng)
  expect_as_the_model(lenses_of(bench), bench, edit rng)
}

test "two lenses get the best layout for a distant object, when the first ties with an opening" {
  set_time_limit(120s)
  var rng = random.new(1)
  bench = short_bench(
    [(10, :opening(80)), (500, :lens(each(150, -200), 80)), (600, :lens(40, 100))],
    object: Object { is_distant: true, angle: 30 },
  )
  expect_as_the_model(lenses_of(bench), bench, edit rng)
}

test "one lens gets the layout that's best by the panel, on any rail and with any object" (
  seed: Int,
) {
  set_time_limit(120s)
  var rng = random.new(seed)
  bench = crowded_bench(seed)
  expect_as_the_model(lenses_of(bench)[..1], bench, edit rng)
}

test "on any rail, a layout that's picked at random is never missed, or beaten by a worse one" (
  seed: Int,
) {
  set_time_limit(120s)
  var rng = random.new(seed)
  expect_none_missed(crowded_bench(seed), 100, false, edit rng)
}

fn expect_none_missed(bench: Bench, picks: Int, keeps_screen: Bool, edit rng: random.Rng) {
  lenses = lenses_of(bench)[..2]
  for _ in 0..picks {
    (one, other) = (rng.below(bench.rail.length), rng.below(bench.rail.length))
    both = [lenses[0].at(min(one, other)), lenses[1].at(max(one, other))]
    picked = try_at(both, bench, keeps_screen: keeps_screen) else continue
    wanted = wish_near([picked], edit rng, keeps_screen: keeps_screen)
    if not picked.has_size_for(wanted) { continue }

    outcome = best_layout(lenses, wanted, bench)
    best = outcome.best else {
      expect outcome.was_any_cropped and not picked.is_whole
      continue
    }

    found = try_at(best.lenses, bench, keeps_screen: keeps_screen)
      else panic("the layout has room for its holders")
    expect found.screen == best.screen and best_of([picked, found], wanted) == found
  }
}

fn kept_places(height: Int, placed: [(Position, Shape)], object: Object = Object {}) -> List<Int> {
  places(height, short_bench(placed, object: object), keeps_screen: true)
}

test "a kept screen can be just beside an opening, on either side" {
  opening = each(549, 551)
  expect kept_places(40, [(400, :lens(100, 40)), (550, :screen), (opening, :opening(100))])
    == [250, 550]
}

test "a lens needs 3.0 cm from a kept screen, and no more" {
  distant = Object { is_distant: true, angle: 95 }
  expect kept_places(5, [(100, :lens(30, 40)), (500, :screen)], object: distant) == [470, 500]
  expect kept_places(5, [(100, :lens(29, 40)), (500, :screen)], object: distant) == []
  expect kept_places(20, [(500, :lens(20, 1)), (160, :screen)]) == [130, 160]
  expect kept_places(20, [(500, :lens(20, 1)), (159, :screen)]) == []
}

test "blurs that tie leave it to the nearer height, however they were rounded" {
  // The screen is just too near for an image, and either blur is a fiftieth of the lens's diameter.
  placed: List<(Position, Shape)> = [(500, :lens(50, each(1..=70))), (298, :screen)]
  expect kept_places(50, placed, object: Object { height: 50 }) == [199, 298]
  expect kept_places(49, placed, object: Object { height: 50 }) == [200, 298]
}

test "a blur of just 3% is sharp when the panel says so, and only then" {
  var verdicts = Set<Bool>()
  for (focal, diameter, screen, spot, height) in [
    (20, 1, 280, 130, 48), (20, 3, 180, 130, 17), (25, 6, 210, 170, 6), (25, 10, 260, 132, 39),
    (40, 1, 290, 138, 41), (40, 2, 650, 150, 96), (40, 6, 940, 140, 206), (50, 3, 310, 170, 21),
  ] {
    bench = short_bench([(spot, :lens(focal, diameter)), (screen, :screen)], object: Object {
      height: 10,
    })

    seen = picture.on_screen(bench) else panic("the lens is in front of the screen")
    expect is_near(seen.blur, seen.height.abs() * 0.03)
    expect (places(height, bench, keeps_screen: true) == [spot, screen])
      == (seen.sharpness == :sharp)
    _ = verdicts.add(seen.sharpness == :sharp)
  }

  expect verdicts.size == 2
}

test "with the screen kept, two lenses get the layout that's best by the panel" (seed: Int) {
  set_time_limit(120s)
  var rng = random.new(seed)
  bench = with_screen(cramped_bench(2, edit rng), edit rng)
  expect_as_the_model(lenses_of(bench), bench, edit rng, keeps_screen: true)
}

test "two lenses get the best layout for a distant object and a screen kept near the rail's zero" (
  seed: Int,
) {
  set_time_limit(120s)
  var rng = random.new(seed)
  cramped = with_screen(cramped_bench(2, edit rng), edit rng)
  bench = short_bench(
    cramped.parts.map(part => (part.position - cramped.object.position, part.shape)),
    object: Object { is_distant: true, angle: 1 + rng.below(100) },
  )
  expect_as_the_model(lenses_of(bench), bench, edit rng, keeps_screen: true)
}

test "one lens gets the best layout for a kept screen, on any rail and with any object" (
  seed: Int,
) {
  set_time_limit(120s)
  var rng = random.new(seed)
  bench = with_screen(crowded_bench(seed), edit rng)
  expect_as_the_model(lenses_of(bench)[..1], bench, edit rng, keeps_screen: true)
}

test "one lens gets the best layout when a pinhole just in front of a kept screen is the stop" {
  var rng = random.new(1)
  screen = each(220..260)
  bench = short_bench(
    [(500, :lens(30, 100)), (screen - 1, :opening(1)), (screen, :screen)],
    object: Object { height: 2 },
  )
  expect_as_the_model(lenses_of(bench), bench, edit rng, keeps_screen: true)
}

test "one lens gets the best layout when it ties with an opening and can't focus on a kept screen" {
  var rng = random.new(1)
  bench = short_bench(
    [(10, :opening(2)), (500, :lens(each(600, -1000), 2)), (560, :screen)],
    object: Object { is_distant: true, angle: 100 },
  )
  expect_as_the_model(lenses_of(bench), bench, edit rng, keeps_screen: true)
}

test "with a kept screen, a layout that's picked at random is never missed" (seed: Int) {
  set_time_limit(120s)
  var rng = random.new(seed)
  expect_none_missed(with_screen(crowded_bench(seed), edit rng), 40, true, edit rng)
}
