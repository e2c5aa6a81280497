// One ray from the foot of the object, followed in exact fractions. It crosses the axis at each
// image, and its height at each rim says how much light that rim lets through. Being exact means
// that "parallel" and "equally tight" are facts, and not accidents of rounding.
import big { Integer }
import ./bench { Bench }
import ./parts { Focal, Object, Part, Position }

// At `position`, the ray is `height / scale` above the axis, and its slope is `slope / scale`.
pub type AxialRay {
  pub readonly position: Position,
  pub readonly height: Integer,
  pub readonly slope: Integer,
  pub readonly scale: Integer,
}
  claim @scale.value() != 0
  // It never lies along the axis, where it would say nothing about images.
  claim @height.value() != 0 or @slope.value() != 0

// It leaves a near object's foot with a slope of 1, and comes from a distant one at a height of 1.
spec fn sets_out_from(object: Object, ray: AxialRay) -> Bool {
  if object.is_distant {
    ray.position == 0 and ray.height.value() == ray.scale.value() and ray.slope.value() == 0
  } else {
    ray.position == object.position
      and ray.height.value() == 0
      and ray.slope.value() == ray.scale.value()
  }
}

// The ray goes straight to the part, where a lens turns it by its height over the focal length.
// With their fractions multiplied out, these leave just one height and one slope for `to`.
spec fn goes_through(part: Part, from: AxialRay, to: AxialRay) -> Bool {
  opaque

  (from_scale, to_scale) = (from.scale.value(), to.scale.value())
  arriving = from.height.value() + from.slope.value() * (part.position - from.position)
  turn = from.slope.value() * to_scale - to.slope.value() * from_scale
  is_turned_rightly = match part.shape {
    :lens(focal, _) => focal * turn == arriving * to_scale
    :opening(_) | :screen => turn == 0
  }

  to.position == part.position
    and to.height.value() * from_scale == arriving * to_scale
    and is_turned_rightly
}

// That agrees with the textbook: a ray that comes from a point of the axis u before a lens goes on
// to one v after it, where 1/u + 1/v = 1/f. Here u is `before / divisor`, and v is
// `after / divisor`.
pub proof fn obeys_the_lens_equation(
  lens: Part,
  from: AxialRay,
  to: AxialRay,
  before: Int,
  after: Int,
  divisor: Int,
) {
  require goes_through(lens, from, to) and to.height.value() != 0
  require (from.height.value() + from.slope.value() * (lens.position - from.position)) * divisor
    == from.slope.value() * before
  require to.height.value() * divisor + to.slope.value() * after == 0

  claim if lens.shape is :lens(focal, _) { focal * divisor * (before + after) == before * after }

  :lens(focal, _) = lens.shape else return

  // Put the height and both slopes over one denominator.
  height = to.height.value() * from.scale.value()
  slope_in = from.slope.value() * to.scale.value()
  slope_out = to.slope.value() * from.scale.value()

  // The slopes are h/u and -h/v, and they differ by h/f. So the equation holds when multiplied by
  // h.
  prove height * divisor == slope_in * before and height * divisor == -slope_out * after
  prove focal * (slope_in - slope_out) == height and height != 0
  factor_cancels(height, focal * divisor * (before + after) - before * after)
}

proof fn factor_cancels(factor: Int, rest: Int) {
  require factor != 0 and factor * rest == 0

  claim rest == 0
}

fn AxialRay.new(object: Object) -> AxialRay {
  claim sets_out_from(object, result)

  (height, slope) = if object.is_distant { (1, 0) } else { (0, 1) }
  AxialRay {
    position: object.start(),
    height: Integer.from_int(height),
    slope: Integer.from_int(slope),
    scale: Integer.from_int(1),
  }
}

fn AxialRay.moved_to(take self, position: Position) -> AxialRay {
  AxialRay { ..self, position, height: @height.add(@slope.mul_int(position - @position)) }
}

fn AxialRay.bent_by(self, focal: Focal) -> AxialRay {
  // The ray leaves at the height at which it came in.
  claim result.height.value() * @scale.value() == @height.value() * result.scale.value()

  // This is 1/u + 1/v = 1/f without its fractions. The object is u = height / slope before the
  // lens, and the image is v = -height / slope after it.
  claim focal * (@slope.value() * result.height.value() - result.slope.value() * @height.value())
    == @height.value() * result.height.value()

  AxialRay {
    position: @position,
    height: @height.mul_int(focal),
    slope: @slope.mul_int(focal).sub(@height),
    scale: @scale.mul_int(focal),
  }
}

fn AxialRay.through(take self, part: Part) -> AxialRay {
  claim goes_through(part, old self, result)

  arriving = @moved_to(part.position)
  arriving.bent_by(part.focal() else return arriving)
}

pub fn AxialRay.float_height(self) -> F64 { quotient(@height, @scale) }
pub fn AxialRay.float_slope(self) -> F64 { quotient(@slope, @scale) }

pub fn quotient(above: Integer, below: Integer) -> F64 {
  above.divide_to_float(below) else panic("six lenses can't bend a ray beyond a float's range")
}

// The ray as it leaves a part.
pub data Crossing { part: Part, ray: AxialRay }

// Follows the ray through every part, as if none of them could block it.
pub fn crossings(bench: Bench) -> List<Crossing> {
  claim result.map(crossing => crossing.part) == bench.in_order()
  claim every crossing in result { bench.parts.has(crossing.part) }

  // It's one ray all the way, from the object to the first part and from each to the next.
  claim if result.first() is some(first) {
    goes_through(first.part, AxialRay(bench.object), first.ray)
  }

  claim every i in 1..result.size {
    goes_through(result[i].part, result[i - 1].ray, result[i].ray)
  }

  var ray = AxialRay(bench.object), found = List<Crossing>()
  for part in bench.in_order() {
    invariant identical(ray, found.last()?.ray else AxialRay(bench.object))

    ray = ray.through(part)
    found.push(Crossing { part, ray })
  }

  found
}
