// Ready-made benches, each with a suggestion of what to try.
import json { Json }
import ./bench { Bench }
import ./parts { Object, Position, Shape }

pub table Demo | title: Str {
  relay        | "Two-lens relay"
  projector    | "Projector"
  camera       | "Camera and its iris"
  pinhole      | "Pinhole camera"
  magnifier    | "Magnifying glass"
  collimator   | "Collimator"
  kepler       | "Kepler's telescope"
  galileo      | "Galileo's telescope"
  microscope   | "Microscope"
  empty        | "Empty bench"
}

pub Demo is Json

pub fn hint(demo: Demo) -> Str {
  match demo {
    :relay => "Drag a lens, a focal point or a rim. Slide the screen to catch either image."
    :projector => "The picture is blurred. Find the two places where the lens makes it sharp."
    :camera => "The film is too far back. Narrow Opening 1 for a sharper but dimmer picture."
    :pinhole => "No lens, and yet a picture. Widen the hole, and watch it melt away."
    :magnifier => "Slide the candle out to F, and its virtual image runs off to infinity."
    :collimator => "From the focal point, light leaves parallel. Add a lens to gather it again."
    :kepler => "The lenses share a focal point, so the view is larger and upside down."
    :galileo => "The eyepiece takes the light before its image forms, so the view stays upright."
    :microscope => "Lens A makes a larger, real image, and Lens B is a magnifying glass for that."
    :empty => "Add your own lenses, and type in their focal lengths."
  }
}

pub fn Demo.bench(self) -> Bench {
  var bench = Bench()
  if not bench.set_object(object_of(self)) { panic("a demonstration's object is on the rail") }
  for (position, shape) in parts_of(self) {
    _ = bench.add(shape, position) else panic("a demonstration's parts all fit")
  }

  bench
}

table object_of(demo: Demo) -> Object {
  :relay or :projector or :empty => Object {}
  :camera                        => Object { height: 50 }
  :pinhole                       => Object { height: 45 }
  :magnifier                     => Object { position: 450, height: 15 }
  :collimator                    => Object { position: 200, height: 10 }
  :kepler                        => Object { is_distant: true, angle: 25 }
  :galileo                       => Object { is_distant: true, angle: 20 }
  :microscope                    => Object { position: 340, height: 4 }
}

fn parts_of(demo: Demo) -> List<(Position, Shape)> {
  match demo {
    :relay => [(300, :lens(100, 60)), (360, :opening(30)), (620, :lens(80, 100)), (860, :screen)]
    :projector => [(350, :lens(160, 60)), (900, :screen)]
    :camera => [(550, :opening(30)), (600, :lens(150, 80)), (850, :screen)]
    :pinhole => [(500, :opening(2)), (850, :screen)]
    :magnifier => [(550, :lens(150, 95))]
    :collimator => [(400, :lens(200, 60))]
    :kepler => [(200, :lens(400, 60)), (700, :lens(100, 70))]
    :galileo => [(300, :lens(450, 60)), (600, :lens(-150, 50))]
    :microscope => [(400, :lens(48, 16)), (720, :lens(120, 70))]
    :empty => []
  }
}
