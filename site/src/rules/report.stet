// The rows of the report's two tables.
import fields { Fields }
import ./bench { Bench }
import ./brightness { Limit }
import ./images { Image }
import ./parts { Object, Part }
import ./units { cm }
import ./wording

pub data LensRow {
  lens: Text,
  number: Int,
  focal: Text,
  object_distance: Text,
  image_distance: Text,
  place: Text,
  nature: Text,
  size: Text,
  magnification: Text,
  catching: Text,
}

pub LensRow is Fields

spec fn stands_before(name: Str, other_name: Str, bench: Bench) -> Bool {
  name != other_name and every part in bench.parts {
    every other in bench.parts {
      if part.name() == name and other.name() == other_name { part.position < other.position }
    }
  }
}

spec fn tells_of(row: LensRow, image: Image, object: Object) -> Bool {
  is_placed = match image.place {
    :at(distance) => row.place == wording.place(image) and row.image_distance == cm(distance)
    :almost_infinity(_) =>
      row.place == "almost at infinity" and row.image_distance == "almost infinite"
    :infinity => row.place == "at infinity" and row.image_distance == "infinite"
  }

  is_placed
    and image.lens.shape is :lens(focal, _)
    and row.focal == cm(focal)
    and row.nature == wording.nature(image)
    and row.size == wording.size(image)
    and row.magnification == (wording.magnification(image, object) else "–")
    and row.catching == wording.catching(image)
}

spec fn is_distance_to(text: Str, image: Image, next_lens: Part) -> Bool {
  match image.place {
    :at(distance) => text == cm(next_lens.position - image.lens.position - distance)
    :almost_infinity(_) => text == "almost infinite"
    :infinity => text == "infinite"
  }
}

// `Bench.in_order` has each part once and in order, so the report has each lens once and in order.
pub fn lens_rows(bench: Bench) -> List<LensRow> {
  spec lenses = bench.in_order().filter(part => part.is_lens())
  claim result.size == lenses.size
  claim every i in 0..lenses.size { result[i].lens == lenses[i].name() }

  // Said from the bench's side: no lens is missing or repeated, and the nearer of two comes first.
  claim every part in bench.parts {
    (part.shape is :lens(_, _)) == any row in result { row.lens == part.name() }
  }

  claim every later in 0..result.size {
    every earlier in 0..later {
      stands_before(result[earlier].lens, result[later].lens, bench)
    }
  }

  // Each row tells of its own lens's image, and the next takes that as its object.
  claim every i, image in images.formed_by(bench) { tells_of(result[i], image, bench.object) }
  claim every i, image in images.formed_by(bench) {
    if i + 1 < lenses.size {
      is_distance_to(result[i + 1].object_distance, image, lenses[i + 1])
    }
  }

  claim if result.first() is some(first) {
    first.object_distance
      == if bench.object.is_distant {
        "infinite"
      } else {
        cm(lenses[0].position - bench.object.position)
      }
  }

  prove every part in bench.parts {
    every other in bench.parts {
      if part.name() == other.name() { part == other }
    }
  }

  formed = images.formed_by(bench)
  List.filled_by(formed.size, i => lens_row(formed[i], formed[..i].last(), bench))
}

fn lens_row(image: Image, previous: Image?, bench: Bench) -> LensRow {
  claim result.lens == image.lens.name() and tells_of(result, image, bench.object)
  claim if previous is some(object) { is_distance_to(result.object_distance, object, image.lens) }

  lens = image.lens
  LensRow {
    lens: lens.name(),
    number: lens.number,
    focal: cm(lens.focal() else panic("a lens has a focal length")),
    object_distance: object_distance(lens, previous, bench.object),
    image_distance: if image.place is :at(distance) { cm(distance) } else { endless(image) },
    place: wording.place(image),
    nature: wording.nature(image),
    size: wording.size(image),
    magnification: wording.magnification(image, bench.object) else "–",
    catching: wording.catching(image),
  }
}

// Each lens's object is the image that the one before it forms.
fn object_distance(lens: Part, previous: Image?, object: Object) -> Text {
  match previous {
    some(image) => cm(lens.position - (image.position() else return endless(image)))
    none if object.is_distant => "infinite"
    none => cm(lens.position - object.position)
  }
}

fn endless(image: Image) -> Text {
  if image.place is :infinity { "infinite" } else { "almost infinite" }
}

pub data PositionRow { name: Text, position: Text, gap: Text, details: Text, beam: Text }

pub PositionRow is Fields

spec fn lists(row: PositionRow, part: Part, found: Limit?) -> Bool {
  row.name == part.name()
    and row.position == cm(part.position)
    and (row.beam == "fills it, and is limited by it")
      == (found is some(limit) and limit.is_set_by(part))
}

spec fn is_first_gap(gap: Str, first: Part, object: Object) -> Bool {
  gap == if object.is_distant { "–" } else { cm(first.position - object.position) }
}

pub fn position_rows(bench: Bench) -> List<PositionRow> {
  // After the object's row, each part has one with its own position, in the light's order.
  claim result.size == bench.parts.size + 1
  claim every i, part in bench.in_order() { lists(result[i + 1], part, brightness.limit(bench)) }
  claim every i in 1..bench.parts.size {
    result[i + 1].gap == cm(bench.in_order()[i].position - bench.in_order()[i - 1].position)
  }

  // A distant object has no position to measure the first gap from.
  spec object = bench.object
  claim result[0].position == if object.is_distant { "far away" } else { cm(object.position) }
  claim if bench.in_order().first() is some(first) { is_first_gap(result[1].gap, first, object) }

  limit = brightness.limit(bench)
  var rows: List<PositionRow> = [object_row(bench.object)]
  var previous: Int? = if bench.object.is_distant { none } else { bench.object.position }
  ordered = bench.in_order()
  for done, part in ordered {
    invariant rows.size == done + 1
    invariant every i in 0..done { lists(rows[i + 1], ordered[i], limit) }
    invariant if done == 0 {
      previous == if object.is_distant { none } else { object.position }
    }

    invariant if done > 0 { is_first_gap(rows[1].gap, ordered[0], object) }
    invariant if done > 0 { previous == ordered[done - 1].position }
    invariant every i in 1..done {
      rows[i + 1].gap == cm(ordered[i].position - ordered[i - 1].position)
    }

    rows.push(PositionRow {
      name: part.name(),
      position: cm(part.position),
      gap: previous.map(position => cm(part.position - position)) else "–",
      details: details(part),
      beam: beam_at(part, limit),
    })

    previous = part.position
  }

  rows
}

fn object_row(object: Object) -> PositionRow {
  height = if object.is_distant { "{units.tenths(object.angle)}°" } else { cm(object.height) }
  PositionRow {
    name: "Object",
    position: if object.is_distant { "far away" } else { cm(object.position) },
    gap: "–",
    details: "{height} tall",
    beam: "starts here",
  }
}

fn details(part: Part) -> Text {
  match part.shape {
    :lens(focal, diameter) if focal > 0 => "converging, f = {cm(focal)}, {cm(diameter)} across"
    :lens(focal, diameter) => "diverging, f = {cm(focal)}, {cm(diameter)} across"
    :opening(diameter) => "{cm(diameter)} across"
    :screen => "white card"
  }
}

fn beam_at(part: Part, found: Limit?) -> Text {
  claim (result == "fills it, and is limited by it")
    == (part.shape is not :screen
      and found is some(it)
      and it.share_of(part) is not none
      and it.is_set_by(part))

  if part.shape is :screen { return "ends here" }
  shaded = "stopped earlier by the screen"
  limit = found else return shaded
  share = limit.share_of(part) else return shaded
  if limit.is_set_by(part) { return "fills it, and is limited by it" }

  // Only a rim that limits the light is said to be filled.
  "fills {(share * 100.0).round().to_int_clamped(0, 99)}% of its width"
}
