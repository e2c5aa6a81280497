// Changes that have to find a place for something.
import ./bench { Bench }
import ./images
import ./parts { Object, Position, Shape }

// A new screen goes on the final image if it can, or else at the end of the rail. Anything else
// goes in the middle of the widest gap that light reaches.
pub fn place_for(shape: Shape, bench: Bench) -> Position? {
  var wishes: List<Int> = if shape is :screen { screen_places(bench) } else { [] }
  for (start, end) in gaps(bench) {
    middle = (start + end + 1) / 2
    wishes.extend([middle - middle % 10, middle])
  }

  try wishes.first_where(wish => bench.is_free(wish))
}

fn screen_places(bench: Bench) -> List<Int> {
  final = images.formed_by(bench).last()
  if final?.catching == :on_rail and final?.position() is some(position) {
    return [position, bench.rail.length]
  }

  [bench.rail.length]
}

// The stretches of empty rail, with the lit ones first, and then the wider ones.
fn gaps(bench: Bench) -> List<(Int, Int)> {
  var found = List<(Int, Int)>(), start: Int = bench.object.start()
  for part in bench.in_order() {
    found.push((start, part.position))
    start = part.position
  }

  found.push((start, bench.rail.length))
  found.sorted_by(((from, to)) => (not bench.is_lit(to), from - to))
}

// An object that comes back goes where it was, unless a part has since been moved behind that.
pub fn with_distant_object(is_distant: Bool, take bench: Bench) -> Bench {
  first = bench.in_order().first()?.position else bench.rail.length
  position = if bench.object.position < first { bench.object.position } else { 0 }
  if not bench.set_object(Object { ..bench.object, is_distant, position }) {
    panic("the object is in front of every part")
  }

  bench
}
