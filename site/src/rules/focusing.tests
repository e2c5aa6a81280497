import ./axial
import ./helpers { bench_of, crowded_bench, screened_bench }
import ./parts { Id, Object, Position, Shape }
import ./picture

const first_lens = Dial.position(Id { kind: :lens, number: 1 })

fn spots(dial: Dial, bench: Bench) -> List<Int> {
  advise(dial, bench)?.spots else panic("no advice")
}

test "a lens has two places, one or none, as the screen is over, at or under four focal lengths" {
  expect spots(first_lens, bench_of([(1500, :lens(150, 40)), (800, :screen)])) == [200, 600]
  expect spots(first_lens, bench_of([(100, :lens(150, 40)), (600, :screen)])) == [300]
  expect advise(first_lens, bench_of([(100, :lens(150, 40)), (599, :screen)]))?.goal
    == :sharp_enough
  expect spots(first_lens, bench_of([(100, :lens(150, 40)), (590, :screen)])).is_empty()
}

test "places are rounded to the nearest millimeter" {
  // The roots of u (700 - u) = 70,000 are 120.87 and 579.13.
  expect spots(first_lens, bench_of([(300, :lens(100, 40)), (700, :screen)])) == [121, 579]
}

test "a place that's taken isn't offered" {
  bench = bench_of([(100, :lens(150, 40)), (200, :opening(30)), (800, :screen)])
  expect not spots(first_lens, bench).has(200)
}

test "with no screen, the places are those that send the image to infinity" {
  telescope =
    bench_of([(900, :lens(100, 40)), (100, :lens(400, 40))], object: Object { is_distant: true })
  expect spots(first_lens, telescope) == [600]
  expect advise(:object_position, telescope) is none
  expect spots(:object_position, bench_of([(500, :lens(120, 40))])) == [380]
}

test "the screen is offered the images that it can catch" {
  bench = bench_of([(200, :lens(100, 50)), (350, :lens(-100, 50)), (900, :screen)])
  expect spots(:position(Id { kind: :screen, number: 1 }), bench) == [450]
}

test "the screen is offered the image that it's on, but not one that an opening is on" {
  screen = Dial.position(Id { kind: :screen, number: 1 })
  lens: (Position, Shape) = (200, :lens(100, 50))
  expect spots(screen, bench_of([lens, (400, :screen)])) == [400]
  expect spots(screen, bench_of([lens, (400, :opening(30)), (900, :screen)])).is_empty()
}

expect advise(:object_position, bench_of([(900, :screen)])) is none

// Which side of the axis the exact ray meets the screen on, or with no screen, which way it leaves.
// This is none if the dial can't be set there, or that's behind the screen.
fn miss_from(spot: Int, dial: Dial, bench: Bench) -> Int? {
  if not bench.is_lit(spot) { return none }
  met = axial.crossings(dial.set_to(spot, bench) catch _ { return none })
  at_screen = met.first_where(it => it.part.shape is :screen)
  ray = (at_screen else met[met.size - 1]).ray
  miss = if at_screen is none { ray.float_slope() } else { ray.float_height() }
  if miss < 0.0 { -1 } else if miss > 0.0 { 1 } else { 0 }
}

test "an exact place is offered just where a move passes through focus" (seed: Int) {
  bench = crowded_bench(seed)
  dial = each(Dial.object_position, first_lens)
  advice = advise(dial, bench) else return
  offered: List<Int> = if advice.goal is :sharp_enough { [] } else { advice.spots }

  var last: (Int, Int)? = none
  for spot in 0..=bench.rail.length by 25 {
    miss = miss_from(spot, dial, bench) else continue
    if last is some((from, last_miss)) and miss != last_miss {
      expect offered.any(it => from <= it <= spot)
    }

    last = (spot, miss)
  }

  // A spot's nearest free neighbors may be past all ten other parts.
  for spot in offered {
    miss = miss_from(spot, dial, bench) else panic("{spot} is offered, but isn't free")
    beside = [-1, 1].filter_map(way => {
      List
        .filled_by(11, i => spot + way * (i + 1))
        .filter_map(it => miss_from(it, dial, bench))
        .first()
    })

    expect offered.count(it => it == spot) == 1 and (miss == 0 or beside.any(it => it != miss))
  }
}

test "a millimeter that has a focus on each side is offered once" {
  offered = spots(first_lens, crowded_bench(6662))
  expect not offered.is_empty() and Set.of(offered).size == offered.size
}

// Every free place in front of the screen from which the panel says "Sharp", with its blur.
fn sharp_places(dial: Dial, bench: Bench) -> List<(Int, F64)> {
  var found = List<(Int, F64)>()
  for spot in 0..(bench.screen()?.position else 0) {
    seen = picture.on_screen(dial.set_to(spot, bench) catch _ { continue }) else continue
    if seen.sharpness == :sharp { found.push((spot, seen.blur)) }
  }

  found
}

test "failing an exact focus, the sharpest place that the panel calls sharp is offered" (
  seed: Int,
) {
  set_time_limit(120s)
  bench = screened_bench(seed)
  lens = bench.parts.first_where(part => part.is_lens())
  dial: Dial = if each(true, false) { :object_position } else { :position(lens?.id() else return) }
  if dial is :object_position and bench.object.is_distant { return }

  var expected = roots(trials(dial, bench))
  if expected.is_empty() {
    sharp = sharp_places(dial, bench)
    best = sharp.first_where(one => sharp.all(other => one.1 <= other.1 * (1.0 + 1e-9)))
    if best is some((spot, _)) { expected.push(spot) }
  }

  expect (advise(dial, bench)?.spots else []) == expected
}

test "of two places that are equally sharp, the left one is offered" {
  // The opening is the stop, so the blur is the same half a millimeter to each side of the middle.
  focal = each(100..200)
  bench = bench_of([(1500, :lens(focal, 100)), (50, :opening(5)), (4 * focal - 1, :screen)])
  expect spots(first_lens, bench) == [2 * focal - 1]
}

test "a place is sharp enough if the screen is then on the image, however wide the blur" {
  // The image never gets as near as F, but from here it's only 0.4 mm beyond it.
  bench = bench_of([(1000, :lens(20, 100)), (1020, :screen)], object: Object { position: 900 })
  expect advise(:object_position, bench)
    == Advice { goal: :sharp_enough, dial: :object_position, spots: [0] }
}

test "a place isn't sharp enough if it would be so only for the whole object" {
  placed: List<(Position, Shape)> = [(100, :lens(150, 40)), (598, :screen)]
  expect spots(first_lens, bench_of(placed)).size == 1
  expect spots(first_lens, bench_of(placed + [(597, :opening(4))])).is_empty()
}

test "with no lens, there's advice only if a pinhole's picture can be made sharp" {
  // The blur is 1 + 901 / u, and the picture is 50 × 901 / u tall, so u has to be under 450.5.
  candle = Object { height: 50 }
  expect spots(:object_position, bench_of([(600, :opening(1)), (1501, :screen)], object: candle))
    == [150]
  expect advise(:object_position, bench_of([(600, :opening(2)), (1501, :screen)], object: candle))
    is none
}

// The page relies on this, so as not to search again at each step of a slide.
test "the advice doesn't depend on where the thing stands now" (seed: Int) {
  bench = screened_bench(seed)
  dial: Dial = match each(none, bench.parts.first(), bench.screen()) {
    some(part) => :position(part.id())
    none => :object_position
  }

  expect advise(dial, dial.eased_to(0, true, bench)) == advise(dial, bench)
}

test "a lens that's behind the screen is offered a place in front, and the object has none" {
  bench = bench_of([(599, :screen), (650, :lens(150, 40))])
  expect spots(first_lens, bench) == [300] and spots(:object_position, bench).is_empty()
}
