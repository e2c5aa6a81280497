import ./helpers { full_bench }

test "no two handles of a full bench have the same id" {
  bench = full_bench()
  all = handles(bench, Frame.around(bench), bench.parts[each(0..11)].id())
  expect all.size > 40 and Set.of(all.map(handle => handle.id())).size == all.size
}
