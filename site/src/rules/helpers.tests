import ./bench { Bench }
import ./parts { Object, Position, Shape }

// A bench on the long rail. Parts that don't fit on it are left out.
pub fn bench_of(placed: [(Position, Shape)], object: Object = Object { position: 0 }) -> Bench {
  var bench = Bench()
  _ = bench.set_rail(:long)
  _ = bench.set_object(object)
  for (position, shape) in placed { _ = bench.add(shape, position) }

  bench
}

pub fn is_near(a: F64, b: F64) -> Bool { (a - b).abs() <= 1e-6 * (1.0 + b.abs()) }
