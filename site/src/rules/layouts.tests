import random
import ./dials { Dial }
import ./helpers { crowded_bench, short_bench, three_lenses }
import ./layout_model { Tried, best_of, cramped_bench, every_layout, wish_near, with_screen }
import ./parts { Id, Kind, Object, Part }
import ./wish { WayUp }

const nothing = "No layout of one or two lenses gives that picture."

const nothing_there =
  "No layout of one or two lenses gives that picture with the screen where it is."

// The entries, or what's said in their place.
fn ask(
  height: Int,
  bench: Bench,
  way_up: WayUp = :either,
  keeps_screen: Bool = false,
) -> List<Text> {
  answer = find(Wish { height, way_up, keeps_screen }, bench)
  if answer.regret() is some(regret) { [regret] } else { answer.offers.map(offer => offer.entry) }
}

test "one lens gives an inverted picture, and no upright one" {
  bench = short_bench([(300, :lens(100, 40))])
  expect ask(40, bench, way_up: :inverted)
    == ["Lens A at 25.0, screen at 55.0 cm. Inverted, 4.0 cm tall."]
  expect ask(40, bench, way_up: :upright) == [nothing]
  expect ask(40, short_bench([])) == [nothing]
}

test "the five best choices are listed, with single lenses first" {
  expect ask(100, three_lenses()) == [
    "Lens B at 16.0, screen at 46.0 cm. Inverted, 10.0 cm tall.",
    "Lens A at 22.0, screen at 82.0 cm. Inverted, 10.0 cm tall.",
    "Lens C at 13.1, Lens B at 16.5, screen at 54.1 cm. Inverted, 10.0 cm tall.",
    "Lens B at 13.6, Lens A at 17.9, screen at 41.9 cm. Inverted, 10.0 cm tall.",
    "Lens B at 18.5, Lens C at 23.5, screen at 48.5 cm. Inverted, 10.0 cm tall.",
  ]
}

test "two lenses that are alike make one choice, with the earlier letter first" {
  (a, b) = each((300, 500), (500, 300))
  expect ask(30, short_bench([(a, :lens(100, 40)), (b, :lens(100, 40))]), way_up: :upright)
    == ["Lens A at 35.8, Lens B at 66.4, screen at 99.8 cm. Upright, 3.0 cm tall."]
}

test "an opening takes up room, and blocks light" {
  (position, diameter, expected) = each(
    (280, 50, "Lens A at 25.0, screen at 55.0 cm. Inverted, 4.0 cm tall."),
    (279, 50, "Lens A at 24.9, screen at 55.3 cm. Inverted, 4.1 cm tall."),
    (250, 50, nothing),
    (500, 10, nothing + " Some would, but they cut off part of the object."),
  )
  expect ask(40, short_bench([(400, :lens(100, 40)), (position, :opening(diameter))])) == [expected]
}

test "with a distant object, a lens can stand 3.0 cm from the rail's zero" {
  bench = short_bench([(300, :lens(400, 60)), (500, :lens(-100, 40))], object: Object {
    is_distant: true,
    angle: 20,
  })

  expect ask(28, bench)
    == ["Lens A at 3.0, Lens B at 38.0, screen at 48.0 cm. Inverted, 2.8 cm tall."]
  expect ask(14, bench)[0] == "Lens A at 3.0, screen at 43.0 cm. Inverted, 1.4 cm tall."
}

test "one lens gives a kept screen a large picture or a small one, and none between" {
  bench = short_bench([(300, :lens(100, 40)), (820, :screen)])
  expect ask(100, bench, keeps_screen: true)
    == ["Lens A at 22.0, screen at 82.0 cm. Inverted, 10.0 cm tall."]
  expect ask(4, bench, keeps_screen: true)
    == ["Lens A at 70.0, screen at 82.0 cm. Inverted, 0.40 cm tall."]
  expect ask(40, bench, keeps_screen: true) == [nothing_there]
  expect ask(40, bench) == ["Lens A at 25.0, screen at 55.0 cm. Inverted, 4.0 cm tall."]
}

test "with no screen, keeping it has no effect" {
  bench = short_bench([(300, :lens(100, 40))])
  expect ask(40, bench, keeps_screen: true)
    == ["Lens A at 25.0, screen at 55.0 cm. Inverted, 4.0 cm tall."]
  expect ask(40, bench, way_up: :upright, keeps_screen: true) == [nothing]
}

test "a narrower blur beats a nearer height" {
  expect ask(115, short_bench([(300, :lens(100, 40)), (900, :screen)]), keeps_screen: true)
    == ["Lens A at 21.7, screen at 90.0 cm. Inverted, 11.7 cm tall."]

  beaten = picture.on_screen(short_bench([(218, :lens(100, 40)), (900, :screen)]))
  expect beaten?.sharpness == :sharp and beaten?.caption() == "Inverted, 11.6 cm tall."
}

test "two lenses can give a kept screen an upright picture" {
  bench = short_bench([(300, :lens(100, 40)), (500, :lens(50, 40)), (900, :screen)])
  expect ask(100, bench, keeps_screen: true)
    == ["Lens A at 32.0, Lens B at 56.2, screen at 90.0 cm. Upright, 9.6 cm tall."]
  expect ask(30, bench, keeps_screen: true) == [
    "Lens A at 45.7, Lens B at 65.9, screen at 90.0 cm. Upright, 3.0 cm tall.",
    "Lens B at 26.3, Lens A at 46.5, screen at 90.0 cm. Upright, 3.0 cm tall.",
  ]
}

test "an opening that's just in front of a kept screen matters only if it blocks light" {
  (diameter, expected) = each(
    (100, "Lens A at 25.0, screen at 55.0 cm. Inverted, 4.0 cm tall."),
    (50, nothing_there + " Some would, but they cut off part of the object."),
  )
  bench = short_bench([(300, :lens(100, 40)), (540, :opening(diameter)), (550, :screen)])
  expect ask(40, bench, keeps_screen: true) == [expected]
}

test "a distant object is focused on a kept screen" {
  bench = short_bench([(300, :lens(400, 60)), (900, :screen)], object: Object {
    is_distant: true,
    angle: 20,
  })

  expect ask(14, bench, keeps_screen: true)
    == ["Lens A at 50.0, screen at 90.0 cm. Inverted, 1.4 cm tall."]
}

test "a screen that's kept too near the object has no layout" {
  bench = short_bench([(300, :lens(20, 1)), (each(101, 130, 159), :screen)])
  expect ask(20, bench, keeps_screen: true) == [nothing_there]
}

fn optics(lenses: [Lens]) -> List<(Int, Int)> {
  lenses.map(lens => (Int(lens.focal), Int(lens.diameter)))
}

// Every order of one or two lenses, by their letters, but for any that repeats an earlier's optics.
fn model_choices(bench: Bench) -> List<List<Lens>> {
  lenses = bench.parts.filter_map(part => part.lens())
  var found = List<List<Lens>>()
  for one in lenses {
    for other in lenses {
      choice: List<Lens> = if one == other { [one] } else { [one, other] }
      if not found.any(earlier => optics(earlier) == optics(choice)) { found.push(choice) }
    }
  }

  found
}

test "the list is what comes of putting every layout to the panel" (seed: Int) {
  set_time_limit(120s)
  var rng = random.new(seed)
  expect_the_models_list(cramped_bench(3, edit rng), false, edit rng)
}

test "the list for a kept screen is what comes of putting every layout to the panel" (seed: Int) {
  set_time_limit(120s)
  var rng = random.new(seed)
  expect_the_models_list(with_screen(cramped_bench(3, edit rng), edit rng), true, edit rng)
}

fn expect_the_models_list(bench: Bench, keeps_screen: Bool, edit rng: random.Rng) {
  by_choice =
    model_choices(bench).map(lenses => every_layout(lenses, bench, keeps_screen: keeps_screen))
  for layouts in by_choice {
    wanted = wish_near(layouts, edit rng, keeps_screen: keeps_screen)
    var left = by_choice.filter_map(it => best_of(it, wanted)), expected = List<List<Part>>()
    while expected.size < 5 and best_of(left, wanted) is some(best) {
      expected.push(best.lenses)
      left = left.filter(it => it.lenses != best.lenses)
    }

    answer = find(wanted, bench)
    expect answer.offers.map(offer => offer.bench.parts.filter(it => it.is_lens())) == expected
    if answer.regret() is some(regret) {
      plain = if keeps_screen { nothing_there } else { nothing }
      expect (regret != plain) == by_choice.any(all => all.any(it => it.has_size_for(wanted)))
    }
  }
}

test "whichever entry is set up, the same lenses are there, and asking again gives the same list" (
  seed: Int,
) {
  set_time_limit(120s)
  var rng = random.new(seed), bench = cramped_bench(6, edit rng)
  (lenses, wanted) = (bench.lenses(), Wish { height: bench.object.height, way_up: :either })
  answer = find(wanted, bench)
  for i, offer in answer.offers {
    bench = answer.set_up(i, bench) else panic("the list stays while its entries are tried")
    expect bench.lenses() == lenses and bench.parts.count(it => it.is_lens()) + bench.box.size == 6
    expect find(wanted, bench).offers == answer.offers
    seen = picture.on_screen(bench) else panic("a layout has a picture")
    expect seen.sharpness == :sharp and offer.entry.ends_with(seen.caption())
  }
}

test "a list outlasts a move of a lens or the screen, and no other change of a dial" {
  var bench = three_lenses()
  opening = bench.add(:opening(90), 950) else panic("there's room")
  (lens, screen) = (Id { kind: :lens, number: 3 }, Id { kind: :screen, number: 1 })
  (dial, holds) = each(
    (Dial.position(lens), true),
    (Dial.position(screen), true),
    (Dial.focal(lens), false),
    (Dial.diameter(lens), false),
    (Dial.position(opening), false),
    (Dial.diameter(opening), false),
    (Dial.object_position, false),
    (Dial.object_height, false),
    (Dial.object_angle, false),
  )
  answer = find(Wish { height: 40, way_up: :either }, bench)
  changed = dial.set_to((dial.reading(bench) else 0) + 1, bench)
  expect answer.holds_for(changed) == holds and (answer.set_up(0, changed) is not none) == holds
}

test "a list that keeps the screen holds only while the screen stays as it was" {
  bench = three_lenses()
  (lens, screen) = (Id { kind: :lens, number: 3 }, Id { kind: :screen, number: 1 })
  var screenless = copy bench
  screenless.remove(screen)

  wanted = Wish { height: 30, way_up: :either, keeps_screen: true }
  answer = find(wanted, bench)
  expect answer.set_up(0, Dial.position(lens).set_to(950, bench))?.screen() == bench.screen()
  expect answer.set_up(0, Dial.position(screen).set_to(901, bench)) is none
  expect answer.set_up(0, screenless) is none

  // These entries put the screen anywhere, so they won't do once there's one to keep.
  anywhere = find(wanted, screenless)
  expect anywhere.set_up(0, screenless) is not none and anywhere.set_up(0, bench) is none
}
