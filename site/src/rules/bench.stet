// A rail, with an object and some parts on it. Light travels from left to right.
import json { Json }
import ./parts { Id, Kind, Object, Part, Position, Shape }

pub table Rail | length: Position | label: Str {
  short        | 1000             | "1 m"
  medium       | 1500             | "1.5 m"
  long         | 2000             | "2 m"
}

// The parts are kept in the order that they were added, and `in_order` gives the light's.
pub type Bench {
  pub readonly rail: Rail,
  pub readonly object: Object,
  pub readonly parts: List<Part>,
}
  // Every part is on the rail and beyond the object, so light heads for all of them.
  claim @object.start() < @rail.length
  claim every part in @parts { @object.start() < part.position <= @rail.length }
  // No two parts share a name or a place, so there's just one order to meet them in.
  // allow(slow-guard): there are only eleven names, so a long list fails within its first few.
  claim every i in 0..@parts.size {
    every j in 0..@parts.size { i == j or are_distinct(@parts[i], @parts[j]) }
  }

pub Rail is Json
pub Bench is Json

fn are_distinct(a: Part, b: Part) -> Bool { a.id() != b.id() and a.position != b.position }

pub fn Bench.new() -> Bench { Bench { rail: :short, object: Object {}, parts: [] } }

pub fn Bench.part(self, id: Id) -> Part? { @parts.first_where(part => part.id() == id) }

pub fn Bench.screen(self) -> Part? { @parts.first_where(part => part.shape is :screen) }

// Every part, in the order that light meets them.
pub fn Bench.in_order(self) -> List<Part> {
  claim is_permutation(result, @parts)
  claim every later in 0..result.size {
    every earlier in 0..later { result[earlier].position < result[later].position }
  }

  @parts.sorted_by(part => part.position)
}

// Whether light gets as far as this position without meeting the screen.
pub fn Bench.is_lit(self, position: Int) -> Bool {
  not @parts.any(part => part.shape is :screen and part.position < position)
}

pub fn Bench.is_free(self, position: Int) -> Bool {
  @object.start() < position <= @rail.length and @parts.all(part => part.position != position)
}

// The lowest number that no part of this kind has, or none if they're all on the bench.
pub fn Bench.spare_number(self, kind: Kind) -> Int? {
  claim (result is none) == every number in 1..=kind.stock {
    any part in @parts { part.shape.kind() == kind and part.number == number }
  }

  for number in 1..=kind.stock {
    if @parts.all(part => part.id() != Id { kind, number }) { return number }
  }

  none
}

// Returns none if the place isn't free, or if there's no such part left to add.
pub fn Bench.add(edit self, shape: Shape, position: Position) -> Id? {
  claim if result is none { identical(self, old self) } else { @parts.size == old @parts.size + 1 }
  claim (result is none) == (not old @is_free(position) or old @spare_number(shape.kind()) is none)
  claim @rail == old @rail and @object == old @object
  claim if result is some(id) {
    @parts.last() is some(added)
      and @parts == old @parts + [added]
      and (added.id(), added.position, added.shape) == (id, position, shape)
  }

  if not @is_free(position) { return none }
  part = Part { number: try @spare_number(shape.kind()), position, shape }
  @parts.push(part)
  part.id()
}

pub fn Bench.remove(edit self, id: Id) {
  claim every part in @parts { part.id() != id }

  // Nothing else is lost, and nothing is gained.
  claim @rail == old @rail and @object == old @object
  claim every part in old @parts { part.id() == id or @parts.has(part) }
  claim every part in @parts { (old @parts).has(part) }

  index = @parts.find_where(part => part.id() == id) else return
  _ = @parts.remove(index)
}

// Replaces the part that has the same id. Like the two setters below, it returns false and changes
// nothing if the result wouldn't be a proper bench.
pub fn Bench.set_part(edit self, changed: Part) -> Bool {
  claim if result { @parts.has(changed) } else { identical(self, old self) }
  claim @rail == old @rail and @object == old @object and @parts.size == old @parts.size
  claim every i, part in old @parts { part.id() == changed.id() or @parts[i] == part }

  spec is_known = any part in old @parts { part.id() == changed.id() }
  spec is_clear = every part in old @parts {
    part.id() == changed.id() or part.position != changed.position
  }

  claim result == (is_known and is_clear and @object.start() < changed.position <= @rail.length)

  index = @parts.find_where(part => part.id() == changed.id()) else return false
  if changed.position != @parts[index].position and not @is_free(changed.position) { return false }
  @parts[index] = changed
  true
}

pub fn Bench.set_object(edit self, object: Object) -> Bool {
  claim if result { @object == object } else { identical(self, old self) }
  claim @rail == old @rail and @parts == old @parts
  claim result
    == (object.start() < @rail.length and every part in @parts { object.start() < part.position })

  if object.start() >= @rail.length { return false }
  if @parts.any(part => part.position <= object.start()) { return false }
  @object = object
  true
}

pub fn Bench.set_rail(edit self, rail: Rail) -> Bool {
  claim if result { @rail == rail } else { identical(self, old self) }
  claim @object == old @object and @parts == old @parts
  claim result
    == (@object.start() < rail.length and every part in @parts { part.position <= rail.length })

  if @object.start() >= rail.length { return false }
  if @parts.any(part => part.position > rail.length) { return false }
  @rail = rail
  true
}
