import random
import ./dials { Dial }
import ./helpers { bench_of, crowded_bench }
import ./parts { Diameter, Object }

test "an empty bench has both findings" {
  expect final_image(bench_of([])).headline == "There's no lens to form an image"
  expect light(bench_of([])).headline == "Nothing limits the light"
}

test "every rim in a tie is named" {
  bench = bench_of(
    [(100, :opening(30)), (200, :opening(30)), (300, :lens(100, 30))],
    object: Object { is_distant: true },
  )
  expect light(bench) == Finding {
    headline: "Opening 1, Opening 2 and Lens A limit the light equally",
    sentences: ["A beam 3.0 cm wide gets in from the object's foot."],
  }
}

test "the summary names a rim that crops the picture" {
  found = light(bench_of([(200, :lens(100, 40)), (400, :opening(30))]))
  expect found.headline == "Lens A limits the light"
  expect found.sentences[1..] == ["No light from the object's tip gets past Opening 1."]
}

test "an image that the screen prevents is said to be so" {
  found = final_image(bench_of([(200, :lens(100, 40)), (100, :screen)]))
  expect found.sentences.last() == "For now, the screen keeps the light from Lens A."
}

test "two rims that would take over together are both named" {
  bench = bench_of([(100, :lens(100, 60)), (200, :opening(30)), (300, :lens(150, 60))])
  expect light(bench).sentences[1]
    == "Widen Opening 1 past 6.0 cm, and Lens A and Lens B take over."
}

test "the rims that are said to take over are those that limit the light once it's widened" (
  seed: Int,
) {
  // With so few sizes, in a beam that's mostly parallel, rims often tie.
  var rng = random.new(seed)
  sizes = List.filled_by(6, _ => Diameter(20 * (1 + rng.below(4))))
  collimated = bench_of([
    (100, :lens(100, sizes[0])), (200, :opening(sizes[1])), (300, :opening(sizes[2])),
    (400, :lens(200, sizes[3])), (500, :opening(sizes[4])), (800, :opening(sizes[5])),
  ])
  bench = each(collimated, crowded_bench(seed))
  found = brightness.limit(bench) else return
  widened = Dial.diameter(found.stop.id()).set_to(parts.widest, bench)
  after = brightness.limit(widened) else panic("the same rims are in the light")
  sentence = takeover(found) else {
    expect not found.tied.is_empty()
      or after.stop.id() == found.stop.id()
      or after.tied.any(part => part.id() == found.stop.id())
    return
  }

  named = sentence.cut(',').1 else panic("the names follow a comma")
  for part in widened.parts { expect named.contains(part.name()) == after.is_set_by(part) }
}
