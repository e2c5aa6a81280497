import ./helpers { bench_of, crowded_bench, is_near }
import ./parts { Object, Position, Shape }
import ./rays

fn limit_of(placed: [(Position, Shape)]) -> Limit {
  limit(bench_of(placed)) else panic("the bench has a rim")
}

// The lens at 200 brings the light to a point at 400, so at 350 the beam is a quarter as wide.
const lens: (Position, Shape) = (200, :lens(100, 40))

test "the smallest hole isn't the stop if the beam is narrower still" {
  found = limit_of([lens, (350, :opening(20))])
  expect found.stop.name() == "Lens A" and found.runners_up.map(it => it.name()) == ["Opening 1"]
  expect found.tied.is_empty() and is_near(found.widest_aim, 0.1)
  expect found.fills.map(fill => fill.share) == [1.0, 0.5]
  expect limit_of([lens, (350, :opening(9))]).stop.name() == "Opening 1"
}

test "the runner-up is the next tightest rim, and not the next in order" {
  found = limit_of([lens, (300, :opening(15)), (350, :opening(5))])
  expect found.stop.name() == "Opening 2" and found.runners_up.map(it => it.name()) == ["Opening 1"]
}

test "rims that are equally tight are both found" {
  found = limit_of([lens, (350, :opening(10))])
  expect found.stop.name() == "Lens A" and found.tied.map(part => part.name()) == ["Opening 1"]
  expect found.runners_up.is_empty()
}

test "a pinhole doesn't limit the brightness at an image, or beyond the screen" {
  expect limit_of([lens, (400, :opening(1))]).stop.name() == "Lens A"
  expect limit_of([lens, (400, :screen), (900, :opening(1))]).stop.name() == "Lens A"
  expect limit(bench_of([lens, (100, :screen)])) is none
}

test "traced rays get through up to the widest aim, and then hit the stop" (
  placed: List<(Position, Shape)>,
  object: Object,
) {
  expect_rays_find_the_stop(bench_of(placed, object: object))
}

test "on a crowded bench, traced rays find the stop, and fill each rim by its share" (seed: Int) {
  bench = crowded_bench(seed)
  expect_rays_find_the_stop(bench)
  found = limit(bench) else return
  edge = rays.launch(bench.object, rays.foot, found.widest_aim)
  for fill in found.fills {
    width = 2.0 * edge.carried_to(fill.part.position, bench.in_order()).height.abs()
    expect fill.part.diameter() is some(diameter) and is_near(fill.share, width / F64(diameter))
  }
}

fn expect_rays_find_the_stop(bench: Bench) {
  found = limit(bench) else return
  inside = rays.launch(bench.object, rays.foot, found.widest_aim * 0.999_999_9)
  expect rays.follow(inside, bench, 2000).stopped_by == bench.screen()
  outside = rays.launch(bench.object, rays.foot, found.widest_aim * 1.000_000_1)
  radius = F64(found.stop.diameter() else panic("a stop has a hole")) / 2.0
  expect outside.carried_to(found.stop.position, bench.in_order()).height.abs() > radius

  // Only a rim that's within this probe's margin of a tie may stop the ray sooner.
  expect rays.follow(outside, bench, 2000).stopped_by is some(rim)
    and found.share_of(rim) is some(share)
    and share * 1.000_000_1 > 1.0
}
