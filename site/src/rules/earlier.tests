import ./dials { Dial }
import ./helpers { crowded_bench }
import ./parts { Position }

test "moving any lens or changing its focal length changes the title" (
  seed: Int,
  wanted: Position,
) {
  bench = crowded_bench(seed)
  for lens in bench.parts.filter(part => part.is_lens()) {
    for dial in [Dial.position(lens.id()), Dial.focal(lens.id())] {
      changed = dial.eased_to(wanted, true, bench)
      expect (title(changed) == title(bench)) == (changed == bench)
    }
  }
}
