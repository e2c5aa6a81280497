import random { Rng }
import ./bench { Bench, Rail }
import ./images
import ./parts { Diameter, Focal, Kind, Object, Position, Shape }

// A bench on the long rail. Parts that don't fit on it are left out.
pub fn bench_of(placed: [(Position, Shape)], object: Object = Object { position: 0 }) -> Bench {
  var bench = Bench()
  _ = bench.set_rail(:long)
  _ = bench.set_object(object)
  for (position, shape) in placed { _ = bench.add(shape, position) }

  bench
}

// The same on the 1 m rail, where the object is at 10 cm and 2 cm tall unless it's given.
pub fn short_bench(placed: [(Position, Shape)], object: Object = Object {}) -> Bench {
  var bench = bench_of(placed, object: object)
  if not bench.set_rail(:short) { panic("the parts fit on the short rail") }
  bench
}

pub fn three_lenses() -> Bench {
  short_bench([(300, :lens(100, 40)), (500, :lens(50, 40)), (700, :lens(-100, 40)), (900, :screen)])
}

pub fn is_near(a: F64, b: F64) -> Bool { (a - b).abs() <= 1e-6 * (1.0 + b.abs()) }

// Every part there is, with the lenses' letters out of order. Worked by hand, in millimeters:
//
//   Lens   at     f      u         v         size
//   D      100    100    100       infinite  20 / 100, which is 11.3°
//   A      200    150    infinite  150       -30
//   F      500    75     150       150       30
//   B      600    -100   -50       100       60
//   E      1000   301    300       -90,300   60 / 300, which is 11.3°
//   C      1200   400    90,500    401.8     -80.2
pub fn full_bench() -> Bench {
  bench_of([
    (200, :lens(150, 100)), (600, :lens(-100, 100)), (1200, :lens(400, 100)),
    (100, :lens(100, 100)), (1000, :lens(301, 100)), (500, :lens(75, 100)),
    (150, :opening(100)), (400, :opening(100)), (800, :opening(100)), (1100, :opening(20)),
    (1600, :screen),
  ])
}

// A generated list of parts seldom lets light get far, or sends a later image to infinity. These
// benches have most of the parts, added in any order, and often do both.
pub fn crowded_bench(seed: Int) -> Bench {
  var rng = random.new(seed)
  rail = Rail.all[rng.below(Rail.all.size)]
  object = Object {
    position: rng.below(100),
    height: 1 + rng.below(50),
    is_distant: rng.chance(0.3),
    angle: 1 + rng.below(100),
  }

  var kinds = Kind.all.flat_map(kind => List.filled(kind.stock - rng.below(2), kind))
  rng.shuffle(edit kinds)
  var placed = List<(Position, Shape)>(), position: Int = object.start()
  for kind in kinds {
    position += 1 + rng.below((rail.length - 100) / kinds.size)
    shape: Shape = match kind {
      :lens => :lens(
        pick_focal(position, bench_of(placed, object: object), edit rng),
        pick_diameter(edit rng),
      )
      :opening => :opening(pick_diameter(edit rng))
      :screen => :screen
    }

    placed.push((position, shape))
  }

  rng.shuffle(edit placed)
  var bench = bench_of(placed, object: object)
  if not bench.set_rail(rail) { panic("the parts were placed on this rail") }
  bench
}

// A crowded bench's screen is seldom near focus. These have some of its parts, and usually a screen
// within a few centimeters of an image.
pub fn screened_bench(seed: Int) -> Bench {
  var rng = random.new(seed), bench = crowded_bench(seed)
  thinning = rng.float()
  for part in bench.in_order() {
    if part.shape is :screen or rng.chance(thinning) { bench.remove(part.id()) }
  }

  image = images.formed_by(bench).last_where(it => it.catching is :on_rail)?.position()
  wanted = (image else bench.rail.length) + (rng.below(61) - 30) / (1 + rng.below(10))
  _ = bench.add(:screen, wanted.clamp(0, bench.rail.length))
  bench
}

// Half the time, this puts the focal point on the lens's object if it can.
fn pick_focal(position: Int, so_far: Bench, edit rng: Rng) -> Focal {
  source = images.formed_by(so_far).last()?.position() else so_far.object.position
  if rng.chance(0.5) and Focal.of(position - source) is some(focal) { return focal }
  (20 + rng.below(500)) * if rng.chance(0.25) { -1 } else { 1 }
}

fn pick_diameter(edit rng: Rng) -> Diameter {
  if rng.chance(0.15) { 1 + rng.below(30) } else { 100 - rng.below(60) }
}

test "crowded benches send each lens's image to infinity, and almost there" {
  formed = List.filled_by(1000, seed => images.formed_by(crowded_bench(seed)))
  for lens in 0..6 {
    expect formed.any(row => row.get(lens)?.place == :infinity)
    expect lens == 0 or formed.any(row => row.get(lens)?.place is some(:almost_infinity(_)))
  }
}
