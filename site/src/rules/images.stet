// Where each lens forms its image, how large that is, and whether a screen could catch it.
import ./axial { AxialRay, Crossing }
import ./bench { Bench }
import ./parts { Part }

// An image that's more than 20 m from its lens is, for a classroom, at infinity.
pub const horizon = 20_000

// How far an image is beyond its lens. A virtual image's distance is negative.
pub type Distance = Int where -horizon <= it <= horizon

// A real image is beyond its lens, and a virtual one is behind it.
pub type Side = real | virtual

pub type Place = at(Distance) | almost_infinity(Side) | infinity

// An image that's at infinity, or in its own lens, is neither real nor virtual.
pub fn Place.side(self) -> Side? {
  claim (result is none) == (self is :infinity | :at(0))

  match self {
    :at(distance) if distance > 0 => Side.real
    :at(distance) if distance < 0 => Side.virtual
    :almost_infinity(side) => side
    :at(_) | :infinity => none
  }
}

// What someone who tried to catch an image on a screen would find.
pub type Catch =
  | on_rail
  | beyond_rail
  | virtual
  | parallel
  | inside(lens: Part)
  | intercepted(lens: Part)

pub fn Catch.is_possible(self) -> Bool { self is :on_rail | :beyond_rail }

// An image at infinity has no height, only the slope of the line from its lens to its tip. Either
// number is negative if the image is inverted.
pub type Extent = height(F64) | slope(F64)

pub type Image {
  pub readonly lens: Part,
  pub readonly place: Place,
  pub readonly extent: Extent,
  pub readonly catching: Catch,
}
  // An image at infinity has no height that could be huge, and is never said to be catchable.
  claim if @place is not :at(_) { @extent is :slope(_) and @catching is :parallel }
  claim if @place is :at(_) { @extent is :height(_) and @catching is not :parallel }

// Where the image is on the rail's scale, or none if it's at infinity.
pub fn Image.position(self) -> Int? {
  claim (result is none) == (@place is not :at(_))

  // No position is ever more than 20 m off either end of a 2 m rail.
  claim if result is some(position) { -20_000 <= position <= 22_000 }

  if @place is :at(distance) { @lens.position + distance } else { none }
}

pub fn Image.is_inverted(self) -> Bool {
  match @extent {
    :height(size) | :slope(size) => size < 0.0
  }
}

// If the rays never really get to the image, this is where they part from the lines that do.
pub fn Image.unreached_from(self) -> Int? {
  match @catching {
    :virtual => @lens.position
    :intercepted(next) => next.position
    else => none
  }
}

// The image that each lens forms, in the order that light meets the lenses.
pub fn formed_by(bench: Bench) -> List<Image> {
  claim result.map(image => image.lens) == bench.in_order().filter(part => part.is_lens())
  claim is_permutation(result.map(image => image.lens), bench.parts.filter(part => part.is_lens()))
  claim every later in 0..result.size {
    every earlier in 0..later { result[earlier].lens.position < result[later].lens.position }
  }

  // Each is where the ray from the object's foot crosses the axis after that lens.
  claim result.map(image => image.place)
    == axial.crossings(bench).filter(it => it.part.is_lens()).map(it => locate(it.ray))
  claim every image in result {
    image.catching == try_to_catch(image.lens, image.place, bench)
  }

  crossings = axial.crossings(bench)
  var images = List<Image>()
  for done, crossing in crossings {
    invariant images.map(image => image.lens)
      == crossings[..done].map(it => it.part).filter(part => part.is_lens())
    invariant images.map(image => image.place)
      == crossings[..done].filter(it => it.part.is_lens()).map(it => locate(it.ray))

    if crossing.part.is_lens() { images.push(image_at(crossing, bench)) }
  }

  images
}

fn image_at(crossing: Crossing, bench: Bench) -> Image {
  claim result.lens == crossing.part and result.place == locate(crossing.ray)
  claim result.catching == try_to_catch(result.lens, result.place, bench)

  place = locate(crossing.ray)

  // These follow from Lagrange's invariant, given how the axial ray starts out. The tip's ray
  // through the lens's center crosses the axis there, so a real image is the other way up from a
  // virtual one.
  extent: Extent = match place {
    :at(_) => :height(bench.object.extent() / crossing.ray.float_slope())
    :almost_infinity(:real) => :slope(-bench.object.extent() / crossing.ray.float_height())
    else => :slope(bench.object.extent() / crossing.ray.float_height())
  }

  Image { lens: crossing.part, place, extent, catching: try_to_catch(crossing.part, place, bench) }
}

// Finds where a ray that's leaving a lens crosses the axis.
fn locate(ray: AxialRay) -> Place {
  spec height = ray.height.value()
  spec slope = ray.slope.value()
  spec steepness = max(slope, -slope)
  claim (result is :infinity) == (slope == 0)
  claim (result is :at(_)) == (max(height, -height) <= 20_000 * steepness)

  // A distance is right to the nearest millimeter.
  claim if result is :at(distance) { -steepness <= 2 * (height + distance * slope) <= steepness }

  // However far off it is, an image is real if the ray is heading for the axis, and not leaving it.
  claim if result.side() is some(side) { (side == :real) == ((height < 0) != (slope < 0)) }

  if ray.slope.is_zero() { return :infinity }
  if ray.height.abs().compare(ray.slope.abs().mul_int(horizon)) > 0 {
    converges = ray.height.negative != ray.slope.negative
    return :almost_infinity(if converges { :real } else { :virtual })
  }

  rounded = ray.height.neg().div_rounded(ray.slope, :half_up)?.to_int()
  :at(rounded else panic("the ray crosses the axis within the horizon"))
}

spec fn is_next_lens(next: Part, lens: Part, bench: Bench) -> Bool {
  bench.parts.has(next)
    and next.shape is :lens(_, _)
    and lens.position < next.position
    and every part in bench.parts {
      not (part.shape is :lens(_, _) and lens.position < part.position < next.position)
    }
}

// Openings dim an image but never close, and the screen can be moved, so only a lens can be in the
// way.
fn try_to_catch(lens: Part, place: Place, bench: Bench) -> Catch {
  claim (result is :parallel) == (place is not :at(_))
  claim result.is_possible()
    == (place is :at(beyond) and beyond > 0 and every part in bench.parts {
      not (part.is_lens() and lens.position < part.position <= lens.position + beyond)
    })

  // The reason that's given is the true one.
  claim if place is :at(beyond) {
    match result {
      :on_rail => lens.position + beyond <= bench.rail.length
      :beyond_rail => lens.position + beyond > bench.rail.length
      :virtual => beyond < 0
      :parallel => false
      :inside(other) if beyond == 0 => other == lens
      :inside(other) =>
        is_next_lens(other, lens, bench) and other.position == lens.position + beyond
      :intercepted(other) =>
        is_next_lens(other, lens, bench) and other.position < lens.position + beyond
    }
  }

  :at(distance) = place else return :parallel
  if distance < 0 { return :virtual }
  if distance == 0 { return :inside(lens) }

  position = lens.position + distance
  in_the_way = bench.parts.filter(it => it.is_lens() and lens.position < it.position <= position)
  match in_the_way.min_by(it => it.position) {
    some(next) if next.position == position => :inside(next)
    some(next) => :intercepted(next)
    none if position > bench.rail.length => :beyond_rail
    none => :on_rail
  }
}
