import ./helpers { bench_of, crowded_bench, is_near }
import ./parts { Object, Position, Shape }

test "an opening trims the beam" {
  beam = from_point(rays.foot, bench_of([(100, :opening(40)), (200, :opening(20))]), 400)
  edges = beam.stretches.map(it => it.other_edge.moved_to(it.end).height.to_fixed(8))
  expect edges == ["30.00000000", "40.00000000", "20.00000000"]
  widest = rays.clear_radius(20) / 200.0
  expect beam.fate == :survives(Span { low: -widest, high: widest })
}

test "a beam isn't said to be cut off while one ray grazes its way through" {
  bench =
    bench_of([(1, :opening(20)), (2, :lens(20, 20))], object: Object { position: 0, height: 30 })
  expect rays.follow(launch(bench.object, rays.tip, -20.0), bench, 2000).stopped_by is none
  expect from_point(rays.tip, bench, 2000).fate is :survives(_)
}

test "a small opening at an image cuts off the tip and spares the foot" {
  bench = bench_of([(200, :lens(100, 40)), (400, :opening(30))])
  expect from_point(rays.tip, bench, 2000).fate is :cut_off(rim) and rim.name() == "Opening 1"
  expect from_point(rays.foot, bench, 2000).fate is :survives(span) and is_near(span.width(), 0.2)
}

test "five of a fan's rays get through if its beam does, and otherwise none" (
  placed: List<(Position, Shape)>,
  object: Object,
) {
  expect_fans_agree_with_beams(bench_of(placed, object: object))
}

test "on a crowded bench, fans agree with beams, and no ray passes a rim that cuts its beam off" (
  seed: Int,
) {
  bench = crowded_bench(seed)
  expect_fans_agree_with_beams(bench)
  beam = from_point(rays.tip, bench, 2000)
  :cut_off(rim) = beam.fate else return

  // Without that rim and what's beyond it, some rays get through. With it, they stop there.
  var before = copy bench
  for part in bench.parts {
    if part.position >= rim.position { before.remove(part.id()) }
  }

  :survives(span) = from_point(rays.tip, before, 2000).fate else panic("an earlier rim cuts it off")
  for fraction in [0.001, 0.5, 0.999] {
    expect rays.follow(launch(bench.object, rays.tip, span.at(fraction)), bench, 2000).stopped_by
      == rim
  }
}

fn expect_fans_agree_with_beams(bench: Bench) {
  for point in [rays.foot, rays.tip] {
    fate = from_point(point, bench, 2000).fate
    through = fan(point, bench, fate)
      .count(ray => rays.follow(ray, bench, 2000).stopped_by == bench.screen())
    expect through == if fate is :survives(_) { 5 } else { 0 }
  }
}

test "there are three principal rays, or two from the focal plane or from far away" {
  expect principal_rays(bench_of([(200, :lens(100, 40))])).map(ray => ray.slope)
    == [0.0, -0.1, -0.2]
  expect principal_rays(bench_of([(100, :lens(100, 40))])).map(ray => ray.slope) == [0.0, -0.2]
  distant = bench_of([(100, :lens(100, 40))], object: Object { is_distant: true })
  expect principal_rays(distant).size == 2
}

test "an image whose tip just touches a rim has a beam and rays that agree" {
  distance = 10 * each(15..40)
  bench = bench_of([(distance * 2, :lens(distance, 47)), (distance * 4, :opening(40))])
  fate = from_point(rays.tip, bench, 2000).fate
  expect fan(rays.tip, bench, fate).count(ray => rays.follow(ray, bench, 2000).stopped_by is none)
    == 5
}
