import ./bench { Bench }
import ./parts { Object, Position, Shape }

// A bench on the long rail. Parts that don't fit on it are left out.
pub fn bench_of(placed: [(Position, Shape)], object: Object = Object { position: 0 }) -> Bench {
  var bench = Bench()
  _ = bench.set_rail(:long)
  _ = bench.set_object(object)
  for (position, shape) in placed { _ = bench.add(shape, position) }

  bench
}

pub fn is_near(a: F64, b: F64) -> Bool { (a - b).abs() <= 1e-6 * (1.0 + b.abs()) }

// Every part there is, with the lenses' letters out of order. Worked by hand, in millimeters:
//
//   Lens   at     f      u         v         size
//   D      100    100    100       infinite  20 / 100, which is 11.3°
//   A      200    150    infinite  150       -30
//   F      500    75     150       150       30
//   B      600    -100   -50       100       60
//   E      1000   301    300       -90,300   60 / 300, which is 11.3°
//   C      1200   400    90,500    401.8     -80.2
pub fn full_bench() -> Bench {
  bench_of([
    (200, :lens(150, 100)), (600, :lens(-100, 100)), (1200, :lens(400, 100)),
    (100, :lens(100, 100)), (1000, :lens(301, 100)), (500, :lens(75, 100)),
    (150, :opening(100)), (400, :opening(100)), (800, :opening(100)), (1100, :opening(20)),
    (1600, :screen),
  ])
}
