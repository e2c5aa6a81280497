// A rail, with an object and some parts on it, and a box for the lenses that aren't in use. Light
// travels from left to right.
import json { Json }
import ./parts { Id, Kind, Lens, Object, Part, Position, Shape }

pub table Rail | length: Position | label: Str {
  short        | 1000             | "1 m"
  medium       | 1500             | "1.5 m"
  long         | 2000             | "2 m"
}

// The parts are kept in the order that they were added, and `in_order` gives the light's.
pub type Bench {
  pub readonly rail: Rail,
  pub readonly object: Object,
  pub readonly parts: List<Part>,
  pub readonly box: List<Lens> = [],
}
  // Every part is on the rail and beyond the object, so light heads for all of them.
  claim @object.start() < @rail.length
  claim every part in @parts { @object.start() < part.position <= @rail.length }
  // No two parts share a name or a place, so there's just one order to meet them in.
  // allow(slow-guard): there are only eleven names, so a long list fails within its first few.
  claim every i in 0..@parts.size {
    every j in 0..@parts.size { i == j or are_distinct(@parts[i], @parts[j]) }
  }
  // A lens is in the box only once, and then it isn't on the rail.
  // allow(slow-guard): there are only six letters, so a long list fails within its first few.
  claim every i in 0..@box.size {
    every j in 0..@box.size { i == j or @box[i].number != @box[j].number }
  }
  // allow(slow-guard): the claims above have kept both lists short.
  claim every lens in @box {
    every part in @parts { part.id() != lens.id() }
  }

pub Rail is Json
pub Bench is Json

fn are_distinct(a: Part, b: Part) -> Bool { a.id() != b.id() and a.position != b.position }

pub fn Bench.new() -> Bench { Bench { rail: :short, object: Object {}, parts: [] } }

pub fn Bench.part(self, id: Id) -> Part? { @parts.first_where(part => part.id() == id) }

pub fn Bench.screen(self) -> Part? { @parts.first_where(part => part.shape is :screen) }

// Whether she has this very lens, with its letter, focal length and diameter, in either place.
pub spec fn Bench.owns(self, lens: Lens) -> Bool {
  @box.has(lens) or any part in @parts { part.lens() == lens }
}

// Those on the rail and those in the box, in the order of their letters.
pub fn Bench.lenses(self) -> List<Lens> {
  claim every lens: Lens { result.has(lens) == @owns(lens) }

  (@parts.filter_map(part => part.lens()) + @box).sorted_by(lens => lens.number)
}

// From left to right.
pub fn Bench.openings(self) -> List<Part> {
  claim every part: Part {
    result.has(part) == (part.shape is :opening(_) and @parts.has(part))
  }

  @in_order().filter(part => part.shape is :opening(_))
}

// Every part, in the order that light meets them.
pub fn Bench.in_order(self) -> List<Part> {
  claim is_permutation(result, @parts)
  claim every later in 0..result.size {
    every earlier in 0..later { result[earlier].position < result[later].position }
  }

  @parts.sorted_by(part => part.position)
}

// Whether light gets as far as this position without meeting the screen.
pub fn Bench.is_lit(self, position: Int) -> Bool {
  not @parts.any(part => part.shape is :screen and part.position < position)
}

pub fn Bench.is_free(self, position: Int) -> Bool {
  @object.start() < position <= @rail.length and @parts.all(part => part.position != position)
}

// The lowest number that no part of this kind has, or none if all are on the rail or in the box.
pub fn Bench.spare_number(self, kind: Kind) -> Int? {
  claim (result is none) == every number in 1..=kind.stock {
    (any part in @parts { part.shape.kind() == kind and part.number == number })
      or (kind == :lens and any lens in @box { lens.number == number })
  }

  for number in 1..=kind.stock {
    id = Id { kind, number }
    if @parts.all(part => part.id() != id) and @box.all(lens => lens.id() != id) { return number }
  }

  none
}

// Returns none if the place isn't free, or if there's no such part left to add.
pub fn Bench.add(edit self, shape: Shape, position: Position) -> Id? {
  claim if result is none { identical(self, old self) } else { @parts.size == old @parts.size + 1 }
  claim (result is none) == (not old @is_free(position) or old @spare_number(shape.kind()) is none)
  claim @rail == old @rail and @object == old @object and @box == old @box
  claim if result is some(id) {
    @parts.last() is some(added)
      and @parts == old @parts + [added]
      and (added.id(), added.position, added.shape) == (id, position, shape)
  }

  if not @is_free(position) { return none }
  part = Part { number: try @spare_number(shape.kind()), position, shape }
  @parts.push(part)
  part.id()
}

pub fn Bench.remove(edit self, id: Id) {
  claim every part in @parts { part.id() != id }

  // Nothing else is lost, and nothing is gained.
  claim @rail == old @rail and @object == old @object and @box == old @box
  claim every part in old @parts { part.id() == id or @parts.has(part) }
  claim every part in @parts { (old @parts).has(part) }

  index = @parts.find_where(part => part.id() == id) else return
  _ = @parts.remove(index)
}

// This does nothing unless the part is a lens that's on the rail.
pub fn Bench.put_in_box(edit self, id: Id) {
  // No lens is lost, gained or altered.
  claim every lens: Lens { @owns(lens) == old @owns(lens) }

  // That one leaves the rail, and nothing else does.
  claim @rail == old @rail and @object == old @object
  claim every part in old @parts { @parts.has(part) == not (part.id() == id and part.is_lens()) }
  claim every part in @parts { (old @parts).has(part) }

  lens = @part(id)?.lens() else return
  @remove(id)

  // The box is kept in the order of its letters, so that it doesn't matter which went in first.
  @box.insert(@box.count(other => other.number < lens.number), lens)
}

// Returns false and changes nothing if the lens isn't in the box, or the place isn't free.
pub fn Bench.put_back(edit self, lens: Lens, position: Position) -> Bool {
  // No lens is lost, gained or altered.
  claim every other: Lens { @owns(other) == old @owns(other) }

  claim result == ((old @box).has(lens) and old @is_free(position))
  claim @rail == old @rail and @object == old @object
  claim if result { @parts == old @parts + [lens.at(position)] } else { identical(self, old self) }

  if not @box.has(lens) or not @is_free(position) { return false }
  @remove_from_box(lens)
  @parts.push(lens.at(position))
  true
}

pub fn Bench.remove_from_box(edit self, lens: Lens) {
  claim every other: Lens { @box.has(other) == (other != lens and (old @box).has(other)) }
  claim @rail == old @rail and @object == old @object and @parts == old @parts

  index = @box.find(lens) else return
  _ = @box.remove(index)
}

// Replaces the part that has the same id. Like the two setters below, it returns false and changes
// nothing if the result wouldn't be a proper bench.
pub fn Bench.set_part(edit self, changed: Part) -> Bool {
  claim if result { @parts.has(changed) } else { identical(self, old self) }
  claim @rail == old @rail and @object == old @object and @box == old @box
  claim @parts.size == old @parts.size
  claim every i, part in old @parts { part.id() == changed.id() or @parts[i] == part }

  spec is_known = any part in old @parts { part.id() == changed.id() }
  spec is_clear = every part in old @parts {
    part.id() == changed.id() or part.position != changed.position
  }

  claim result == (is_known and is_clear and @object.start() < changed.position <= @rail.length)

  index = @parts.find_where(part => part.id() == changed.id()) else return false
  if changed.position != @parts[index].position and not @is_free(changed.position) { return false }
  @parts[index] = changed
  true
}

pub fn Bench.set_object(edit self, object: Object) -> Bool {
  claim if result { @object == object } else { identical(self, old self) }
  claim @rail == old @rail and @parts == old @parts and @box == old @box
  claim result
    == (object.start() < @rail.length and every part in @parts { object.start() < part.position })

  if object.start() >= @rail.length { return false }
  if @parts.any(part => part.position <= object.start()) { return false }
  @object = object
  true
}

pub fn Bench.set_rail(edit self, rail: Rail) -> Bool {
  claim if result { @rail == rail } else { identical(self, old self) }
  claim @object == old @object and @parts == old @parts and @box == old @box
  claim result
    == (@object.start() < rail.length and every part in @parts { part.position <= rail.length })

  if @object.start() >= rail.length { return false }
  if @parts.any(part => part.position > rail.length) { return false }
  @rail = rail
  true
}
