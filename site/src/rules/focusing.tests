import ./helpers { bench_of }
import ./parts { Id, Object }

const first_lens = Dial.position(Id { kind: :lens, number: 1 })

fn spots(dial: Dial, bench: Bench) -> List<Int> {
  advise(dial, bench)?.spots else panic("no advice")
}

test "a lens has two places, one or none, as the screen is over, at or under four focal lengths" {
  expect spots(first_lens, bench_of([(1500, :lens(150, 40)), (800, :screen)])) == [200, 600]
  expect spots(first_lens, bench_of([(100, :lens(150, 40)), (600, :screen)])) == [300]
  expect spots(first_lens, bench_of([(100, :lens(150, 40)), (599, :screen)])).is_empty()
}

test "places are rounded to the nearest millimeter" {
  // The roots of u (700 - u) = 70,000 are 120.87 and 579.13.
  expect spots(first_lens, bench_of([(300, :lens(100, 40)), (700, :screen)])) == [121, 579]
}

test "a place that's taken isn't offered" {
  bench = bench_of([(100, :lens(150, 40)), (200, :opening(30)), (800, :screen)])
  expect not spots(first_lens, bench).has(200)
}

test "with no screen, the places are those that send the image to infinity" {
  telescope =
    bench_of([(900, :lens(100, 40)), (100, :lens(400, 40))], object: Object { is_distant: true })
  expect spots(first_lens, telescope) == [600]
  expect advise(:object_position, telescope) is none
  expect spots(:object_position, bench_of([(500, :lens(120, 40))])) == [380]
}

test "the screen is offered the images that it can catch" {
  bench = bench_of([(200, :lens(100, 50)), (350, :lens(-100, 50)), (900, :screen)])
  expect spots(:position(Id { kind: :screen, number: 1 }), bench) == [450]
}

expect advise(:object_position, bench_of([(900, :screen)])) is none
