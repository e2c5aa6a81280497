// The rays that are drawn, each of which ends at the first thing that blocks it.
import ./bench { Bench }
import ./parts { Object, Part }
import ./tolerances { picometer }

pub data Ray { position: Int, height: F64, slope: F64 }

pub fn Ray.moved_to(self, position: Int) -> Ray {
  Ray { position, height: @height + @slope * F64(position - @position), slope: @slope }
}

// The ray as it would leave the part, if that let it through.
pub fn Ray.through(self, part: Part) -> Ray {
  arriving = @moved_to(part.position)
  focal = part.focal() else return arriving
  Ray { ..arriving, slope: arriving.slope - arriving.height / F64(focal) }
}

// The ray as it would reach a position if nothing blocked it. The parts have to be in order.
pub fn Ray.carried_to(self, position: Int, parts: [Part]) -> Ray {
  var ray = self
  for part in parts {
    if part.position < position { ray = ray.through(part) }
  }

  ray.moved_to(position)
}

// A point of the object is given by how far up it is.
pub const foot = 0.0
pub const tip = 1.0

// One of the rays from a point of the object. They fan out from a near object, and `aim` is the
// slope. They're parallel from a distant one, and `aim` is the height at the start of the rail.
pub fn launch(object: Object, point: F64, aim: F64) -> Ray {
  // It sets out in front of every part, so it never has to go backward to meet one.
  claim result.position == object.start()

  if object.is_distant {
    Ray { position: object.start(), height: aim, slope: -point * object.extent() }
  } else {
    Ray { position: object.start(), height: point * object.extent(), slope: aim }
  }
}

// A hole is taken to be a picometer larger than it is. Otherwise, when an image's tip just touches
// a rim, rounding would stop some of its rays and not others.
pub fn clear_radius(diameter: Int) -> F64 { F64(diameter) / 2.0 + picometer }

// A lens is mounted in an opaque plate, so no ray gets round one.
fn blocks(part: Part, height: F64) -> Bool {
  diameter = part.diameter() else return true
  height.abs() > clear_radius(diameter)
}

spec fn hits_something_solid(ray: Ray, part: Part) -> Bool {
  match part.shape {
    :lens(_, diameter) | :opening(diameter) => ray.height.abs() > F64(diameter) / 2.0 + 1e-9
    :screen => true
  }
}

// Whether `to` is on the straight line that `from` sets out along.
spec fn is_in_line(from: Ray, to: Ray) -> Bool {
  identical(to.height, from.height + from.slope * F64(to.position - from.position))
}

// A thin lens turns a ray by its height over the focal length, and nothing else turns one.
spec fn is_turned_by(part: Part, from: Ray, to: Ray) -> Bool {
  match part.shape {
    :lens(focal, _) => identical(to.slope, from.slope - to.height / F64(focal))
    :opening(_) | :screen => identical(to.slope, from.slope)
  }
}

// The ray once it has passed this many parts.
spec fn after_passing(count: Int, start: Ray, passes: [Ray]) -> Ray {
  passes.get(count - 1) else start
}

// `passes` has the ray as it leaves each part that lets it through.
pub data Path { start: Ray, passes: List<Ray>, end: Ray, stopped_by: Part? }

// A ray that nothing stops is followed as far as `until`.
pub fn follow(start: Ray, bench: Bench, until: Int) -> Path {
  spec met = bench.in_order()
  spec passed = result.passes.size

  // The ray goes through the parts in order, skipping none, and only by their holes.
  claim passed <= met.size
  claim every i in 0..passed {
    result.passes[i].position == met[i].position
      and not hits_something_solid(result.passes[i], met[i])
  }

  // If there's another part, the ray ends there, on something solid.
  claim result.stopped_by == met.get(passed)
  claim if result.stopped_by is some(blocker) {
    result.end.position == blocker.position and hits_something_solid(result.end, blocker)
  }

  claim if result.stopped_by is none { result.end.position == until }

  // It's the ray that was launched, which goes straight from each part to the next, and to its end.
  claim identical(result.start, start)
  claim every i, leaving in result.passes {
    is_in_line(after_passing(i, start, result.passes), leaving)
      and is_turned_by(met[i], after_passing(i, start, result.passes), leaving)
  }

  spec last_leg = after_passing(passed, start, result.passes)
  claim is_in_line(last_leg, result.end) and identical(result.end.slope, last_leg.slope)

  var ray = start, passes = List<Ray>()
  for part in bench.in_order() {
    arriving = ray.moved_to(part.position)
    if blocks(part, arriving.height) {
      return Path { start, passes, end: arriving, stopped_by: part }
    }

    ray = ray.through(part)
    passes.push(ray)
  }

  Path { start, passes, end: ray.moved_to(until), stopped_by: none }
}
