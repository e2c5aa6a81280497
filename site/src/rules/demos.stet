// Ready-made benches.
import ./bench { Bench }
import ./parts { Object, Position, Shape }

pub table Demo | title: Str {
  relay        | "Two-lens relay"
  projector    | "Projector"
  camera       | "Camera and its iris"
  magnifier    | "Magnifying glass"
  collimator   | "Collimator"
  kepler       | "Kepler's telescope"
  galileo      | "Galileo's telescope"
  microscope   | "Microscope"
  empty        | "Empty bench"
}

pub fn Demo.bench(self) -> Bench {
  var bench = Bench()
  if not bench.set_object(object_of(self)) { panic("a demonstration's object is on the rail") }
  for (position, shape) in parts_of(self) {
    _ = bench.add(shape, position) else panic("a demonstration's parts all fit")
  }

  bench
}

table object_of(demo: Demo) -> Object {
  :relay or :projector or :empty => Object {}
  :camera                        => Object { height: 40 }
  :magnifier                     => Object { position: 450, height: 10 }
  :collimator                    => Object { position: 200, height: 10 }
  :kepler                        => Object { is_distant: true, angle: 15 }
  :galileo                       => Object { is_distant: true, angle: 10 }
  :microscope                    => Object { position: 340, height: 3 }
}

fn parts_of(demo: Demo) -> List<(Position, Shape)> {
  match demo {
    :relay => [(300, :lens(100, 60)), (360, :opening(30)), (620, :lens(80, 100)), (860, :screen)]
    :projector => [(350, :lens(160, 60)), (900, :screen)]
    :camera => [(550, :opening(30)), (600, :lens(150, 80)), (850, :screen)]
    :magnifier => [(550, :lens(150, 60))]
    :collimator => [(400, :lens(200, 60))]
    :kepler => [(200, :lens(400, 60)), (700, :lens(100, 60))]
    :galileo => [(300, :lens(450, 60)), (600, :lens(-150, 40))]
    :microscope => [(400, :lens(48, 16)), (720, :lens(120, 70))]
    :empty => []
  }
}
