import ./helpers { bench_of }

test "a new lens goes in the light, and a new screen on the image" {
  expect place_for(:lens(100, 50), bench_of([(150, :lens(100, 50)), (460, :screen)])) == 300
  expect place_for(:screen, bench_of([(150, :lens(100, 50))])) == 450
  expect place_for(:screen, bench_of([(50, :lens(100, 50))])) == 2000
}

test "the rail's last millimeter can be used, and then there's no room" {
  object = Object { position: 1999 }
  expect place_for(:opening(10), bench_of([], object: object)) == 2000
  expect place_for(:opening(10), bench_of([(2000, :screen)], object: object)) is none
}

test "the object can always be sent away or brought back" (
  placed: List<(Position, Shape)>,
  object: Object,
  is_distant: Bool,
) {
  bench = bench_of(placed, object: object)
  changed = with_distant_object(is_distant, bench)
  expect changed.object.is_distant == is_distant and changed.parts == bench.parts
}
