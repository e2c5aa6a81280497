// One ray from the foot of the object, followed in exact fractions. It crosses the axis at each
// image, and its height at each rim says how much light that rim lets through. Being exact means
// that "parallel" and "equally tight" are facts, and not accidents of rounding.
import big { Integer }
import ./bench { Bench }
import ./parts { Focal, Object, Part, Position }

// At `position`, the ray is `height / scale` above the axis, and its slope is `slope / scale`.
pub type AxialRay {
  pub readonly position: Position,
  pub readonly height: Integer,
  pub readonly slope: Integer,
  pub readonly scale: Integer,
}
  claim @scale.value() != 0
  // It never lies along the axis, where it would say nothing about images.
  claim @height.value() != 0 or @slope.value() != 0

// It leaves a near object with a slope of 1, and comes from a distant one at a height of 1.
fn AxialRay.new(object: Object) -> AxialRay {
  (height, slope) = if object.is_distant { (1, 0) } else { (0, 1) }
  AxialRay {
    position: object.start(),
    height: Integer.from_int(height),
    slope: Integer.from_int(slope),
    scale: Integer.from_int(1),
  }
}

fn AxialRay.moved_to(take self, position: Position) -> AxialRay {
  AxialRay { ..self, position, height: @height.add(@slope.mul_int(position - @position)) }
}

fn AxialRay.bent_by(self, focal: Focal) -> AxialRay {
  // The ray leaves at the height at which it came in.
  claim result.height.value() * @scale.value() == @height.value() * result.scale.value()

  // This is 1/u + 1/v = 1/f without its fractions. The object is u = height / slope before the
  // lens, and the image is v = -height / slope after it.
  claim focal * (@slope.value() * result.height.value() - result.slope.value() * @height.value())
    == @height.value() * result.height.value()

  AxialRay {
    position: @position,
    height: @height.mul_int(focal),
    slope: @slope.mul_int(focal).sub(@height),
    scale: @scale.mul_int(focal),
  }
}

pub fn AxialRay.float_height(self) -> F64 { quotient(@height, @scale) }
pub fn AxialRay.float_slope(self) -> F64 { quotient(@slope, @scale) }

pub fn quotient(above: Integer, below: Integer) -> F64 {
  above.divide_to_float(below) else panic("six lenses can't bend a ray beyond a float's range")
}

// The ray as it leaves a part.
pub data Crossing { part: Part, ray: AxialRay }

// Follows the ray through every part, as if none of them could block it.
pub fn crossings(bench: Bench) -> List<Crossing> {
  claim result.map(crossing => crossing.part) == bench.in_order()

  var ray = AxialRay(bench.object), found = List<Crossing>()
  for part in bench.in_order() {
    ray = ray.moved_to(part.position)
    if part.focal() is some(focal) { ray = ray.bent_by(focal) }
    found.push(Crossing { part, ray })
  }

  found
}
