// Changes that have to find a place for something.
import ./bench { Bench }
import ./parts { Object }

// An object that comes back goes where it was, unless a part has since been moved behind that.
pub fn with_distant_object(is_distant: Bool, take bench: Bench) -> Bench {
  first = bench.in_order().first()?.position else bench.rail.length
  position = if bench.object.position < first { bench.object.position } else { 0 }
  if not bench.set_object(Object { ..bench.object, is_distant, position }) {
    panic("the object is in front of every part")
  }

  bench
}
