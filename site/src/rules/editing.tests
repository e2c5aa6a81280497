import ./helpers { bench_of }
import ./parts { Position, Shape }

test "the object can always be sent away or brought back" (
  placed: List<(Position, Shape)>,
  object: Object,
  is_distant: Bool,
) {
  bench = bench_of(placed, object: object)
  changed = with_distant_object(is_distant, bench)
  expect changed.object.is_distant == is_distant and changed.parts == bench.parts
}
