import ./helpers { bench_of }

test "lenses are listed as light meets them, with the distances of the lens equation" {
  bench = bench_of([(500, :lens(-100, 50)), (100, :lens(100, 50)), (300, :lens(250, 50))])
  expect lens_rows(bench).map(row => "{row.lens}: {row.object_distance}, {row.image_distance}")
    == ["Lens B: 10.0 cm, infinite", "Lens C: infinite, 25.0 cm", "Lens A: −5.0 cm, 10.0 cm"]
}

test "a lens that's beyond the screen is still listed, and is said to be in its shadow" {
  bench = bench_of([(500, :lens(100, 50)), (300, :screen)])
  expect lens_rows(bench).map(row => row.lens) == ["Lens A"]
  expect position_rows(bench).last()?.beam == "stopped earlier by the screen"
}

test "there's no gap to measure from a distant object" {
  rows = position_rows(bench_of([(500, :lens(-100, 50))], object: Object { is_distant: true }))
  expect rows.map(row => "{row.position} | {row.gap} | {row.details}")
    == ["far away | – | 2.0° tall", "50.0 cm | – | diverging, f = −10.0 cm, 5.0 cm across"]
}
