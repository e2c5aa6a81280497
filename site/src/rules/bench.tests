import ./helpers { bench_of, full_bench }

fn names(bench: Bench) -> List<Text> { bench.in_order().map(part => part.name()) }

test "parts keep their names when one is moved past another" {
  var bench = bench_of([(300, :lens(100, 50)), (500, :lens(-100, 50)), (400, :opening(20))])
  expect names(bench) == ["Lens A", "Opening 1", "Lens B"]
  expect bench.set_part(Part { ..bench.parts[0], position: 600 })
  expect names(bench) == ["Opening 1", "Lens B", "Lens A"]
}

test "a removed lens's letter is used again" {
  var bench = bench_of([(300, :lens(100, 50)), (500, :lens(100, 50))])
  bench.remove(Id { kind: :lens, number: 1 })
  expect bench.add(:lens(50, 50), 700)?.name() == "Lens A"
}

test "there's only one screen, and it shades what's beyond it" {
  var bench = bench_of([(300, :screen)])
  expect bench.add(:screen, 400) is none
  expect bench.is_lit(300) and not bench.is_lit(301)
}

test "nothing shares a place, stands behind the object or falls off the rail" {
  var bench = bench_of([(300, :opening(20)), (1200, :screen)], object: Object { position: 100 })
  expect bench.add(:opening(20), 300) is none
  expect not bench.set_part(Part { ..bench.parts[0], position: each(100, 1200) })
  expect not bench.set_object(Object { position: 300 })
  expect not bench.set_rail(:short)
  expect bench.set_rail(:medium)
}

test "a bench is read back from JSON" (placed: List<(Position, Shape)>, object: Object) {
  bench = bench_of(placed, object: object)
  expect json.try_decode<Bench>(json.encode(bench)) == bench
}

test "JSON that breaks a rule of the bench isn't read" {
  text = json.encode(bench_of([(300, :lens(150, 50)), (400, :opening(20))]))
  expect json.try_decode<Bench>(text.replace("400", "300")) is none
  expect json.try_decode<Bench>(text.replace("150", "0")) is none
}

test "there are six lenses, four openings and one screen" {
  (shape, stock) = each((Shape.lens(100, 50), 6), (:opening(20), 4), (:screen, 1))
  expect bench_of(List.filled_by(9, i => (Position(100 + i), shape))).parts.size == stock
}

const lens_a = Lens { number: 1, focal: 100, diameter: 40 }

fn with_a_in_box() -> Bench {
  var bench = bench_of([(300, :lens(100, 40)), (500, :lens(50, 60)), (900, :screen)])
  bench.put_in_box(lens_a.id())
  bench
}

test "a boxed lens keeps its letter, and counts toward the six" {
  var bench = with_a_in_box()
  expect names(bench) == ["Lens B", "Screen"] and bench.box == [lens_a]
  expect List.filled_by(5, i => bench.add(:lens(70, 50), 100 + i)?.mark() else "none")
    == ["C", "D", "E", "F", "none"]
  expect not bench.put_back(lens_a, 500)
  expect bench.put_back(lens_a, 700) and not bench.put_back(lens_a, 800)
  expect bench.part(lens_a.id()) == Part { number: 1, position: 700, shape: :lens(100, 40) }
  expect bench.box == []
}

test "removing a lens from the box frees its letter" {
  var bench = with_a_in_box()
  bench.remove_from_box(lens_a)
  expect bench.box == [] and bench.add(:lens(50, 50), 700)?.name() == "Lens A"
}

test "only lenses go in the box, in the order of their letters" {
  var bench = full_bench()
  for part in bench.in_order() { bench.put_in_box(part.id()) }

  expect bench.box.map(lens => lens.focal) == [150, -100, 400, 100, 301, 75]
  expect names(bench) == ["Opening 1", "Opening 2", "Opening 3", "Opening 4", "Screen"]
}

test "the box is read back from JSON, unless it repeats a letter" {
  text = json.encode(with_a_in_box())
  boxed = json.encode(lens_a)
  expect json.try_decode<Bench>(text) == with_a_in_box()
  expect json.try_decode<Bench>(text.replace(`"number":2`, `"number":1`)) is none
  expect json.try_decode<Bench>(text.replace(boxed, "{boxed},{boxed}")) is none
  expect json.try_decode<Bench>(text.replace(boxed, boxed.replace(":1,", each(":0,", ":7,"))))
    is none
}
