// These read the light back from the drawing, and judge it by the parts alone.
import test_tabs { BrowserTab, css }
import ../rules/bench { Bench }
import ../rules/frame { Frame }
import ../rules/helpers { bench_of, crowded_bench }
import ../rules/images
import ../rules/parts { Object, Part, Position, Shape }
import ../steps { open_bench }

with test_tabs

// In millimeters along the rail, and above the axis as if heights had their usual scale.
data Corner { along: Int, above: F64 }

data Line { corners: List<Corner>, is_dashed: Bool, is_dimmed: Bool }

// The drawing's heights are rounded by up to this many millimeters.
const rounding = 0.022

fn Corner.is_at(self, other: Corner) -> Bool {
  @along == other.along and (@above - other.above).abs() <= 2.0 * rounding
}

fn corner_at(x: Str?, y: Str?, bench: Bench, nudged_by: F64 = 0.0) -> Corner {
  (across, down) = (x?.to_float() else panic("no x"), y?.to_float() else panic("no y"))
  along = (across - nudged_by - 60.0) / 1080.0 * F64(bench.rail.length)
  Corner { along: along.round().to_int() else panic("x is huge"), above: (190.0 - down) / 2.6 }
}

fn corners_of(selector: Str, tab: BrowserTab, bench: Bench) -> List<Corner> {
  listed = tab.attribute(css(selector), "points") else panic("{selector} has no points")
  listed.words().list().map(pair => corner_at(pair.cut(',').0, pair.cut(',').1, bench))
}

fn lines_in(group: Str, tab: BrowserTab, bench: Bench) -> List<Line> {
  List.filled_by(tab.count(css("g.{group} polyline")), i => {
    selector = "g.{group} polyline:nth-of-type({i + 1})"
    classes = tab.attribute(css(selector), "class") else ""
    Line {
      corners: corners_of(selector, tab, bench),
      is_dashed: classes.contains("extension"),
      is_dimmed: classes.contains("blocked"),
    }
  })
}

fn Line.end(self) -> Corner { @corners[@corners.size - 1] }

// This is under 1 if heights have shrunk for a tall image.
fn zoom_of(bench: Bench) -> F64 { Frame.around(bench).units_per_mm_up / 2.6 }

fn is_in_hole(corner: Corner, part: Part, zoom: F64, margin: F64) -> Bool {
  match part.shape {
    :lens(_, diameter) | :opening(diameter) =>
      corner.above.abs() <= F64(diameter) / 2.0 * zoom + margin
    :screen => false
  }
}

fn expect_first_solid_stops(ray: Line, bench: Bench) {
  (parts, zoom) = (bench.in_order(), zoom_of(bench))
  passed = ray.corners[1..ray.corners.size - 1]
  expect passed.size <= parts.size
  for i, corner in passed {
    expect corner.along == parts[i].position and is_in_hole(corner, parts[i], zoom, rounding)
  }

  if parts.get(passed.size) is some(next) {
    expect ray.end().along == next.position and not is_in_hole(ray.end(), next, zoom, -rounding)
    expect ray.is_dimmed == (next.shape is not :screen)
  } else {
    expect ray.end().along > bench.rail.length and not ray.is_dimmed
  }
}

fn expect_only_lenses_turn(ray: Line, bench: Bench) {
  for i, part in bench.in_order()[..ray.corners.size - 2] {
    (before, here, after) = (ray.corners[i], ray.corners[i + 1], ray.corners[i + 2])
    (run_in, run_out) = (F64(here.along - before.along), F64(after.along - here.along))
    turn = (here.above - before.above) / run_in - (after.above - here.above) / run_out
    power = if part.shape is :lens(focal, _) { 1.0 / F64(focal) } else { 0.0 }
    expect (turn - here.above * power).abs()
      <= rounding * (2.0 / run_in + 2.0 / run_out + power.abs())
  }
}

// A dashed line is drawn just after its ray, and has to lead from where that really goes to an
// image.
fn expect_dashes_join_rays(lines: [Line], bench: Bench) {
  places = images.formed_by(bench).filter_map(image => image.position())
  for i, line in lines {
    if not line.is_dashed { continue }
    ray = lines[..i].last_where(it => not it.is_dashed) else panic("a dashed line has a ray")
    expect ray.corners.any(corner => corner.is_at(line.corners[0]))
    expect places.has(line.end().along)
  }
}

fn expect_dots_where_blocked(group: Str, lines: [Line], tab: BrowserTab, bench: Bench) {
  dots = List.filled_by(tab.count(css("g.{group} circle")), i => {
    dot = css("g.{group} circle:nth-of-type({i + 1})")
    corner_at(tab.attribute(dot, "cx"), tab.attribute(dot, "cy"), bench, nudged_by: -3.0)
  })

  blocked = lines.filter(line => line.is_dimmed)
  expect dots.size == blocked.size
  for i, dot in dots { expect dot.is_at(blocked[i].end()) }
}

fn is_between(corner: Corner, one: Corner, other: Corner) -> Bool {
  (low, high) = (min(one.above, other.above), max(one.above, other.above))
  one.along == corner.along
    and other.along == corner.along
    and low - 2.0 * rounding <= corner.above <= high + 2.0 * rounding
}

// Each stretch of the beam is what fell on the hole before it, and has all the rays inside it.
fn expect_beam_goes_by_holes(group: Str, drawn: [Line], tab: BrowserTab, bench: Bench) {
  stretches = List.filled_by(
    tab.count(css("g.{group} polygon")),
    i => corners_of("g.{group} polygon:nth-of-type({i + 1})", tab, bench),
  )
  for i, part in bench.in_order()[..stretches.size - 1] {
    for edge in [stretches[i + 1][0], stretches[i + 1][3]] {
      expect edge.along == part.position and is_in_hole(edge, part, zoom_of(bench), rounding)
      expect is_between(edge, stretches[i][1], stretches[i][2])
    }
  }

  if bench.in_order().get(stretches.size - 1) is some(next) {
    expect stretches[stretches.size - 1][1..3].all(edge => edge.along == next.position)
  }

  for ray in drawn {
    for i, corner in ray.corners[1..] {
      expect stretches.get(i) is some(stretch) and is_between(corner, stretch[1], stretch[2])
    }
  }
}

// Returns the group's rays, without their dashed lines.
fn checked_rays(group: Str, tab: BrowserTab, bench: Bench) -> List<Line> {
  lines = lines_in(group, tab, bench)
  drawn = lines.filter(line => not line.is_dashed)
  for ray in drawn {
    expect_first_solid_stops(ray, bench)
    expect_only_lenses_turn(ray, bench)
  }

  expect_dashes_join_rays(lines, bench)
  expect_dots_where_blocked(group, drawn, tab, bench)
  drawn
}

fn expect_true_light(tab: BrowserTab, bench: Bench) {
  object = bench.object
  for (group, above) in [("foot", 0.0), ("tip", F64(object.height) * zoom_of(bench))] {
    drawn = checked_rays(group, tab, bench)
    expect drawn.size >= 5
    expect_beam_goes_by_holes(group, drawn, tab, bench)
    for ray in drawn {
      start = ray.corners[0]
      expect if object.is_distant {
        start.along < 0
      } else {
        start.is_at(Corner { along: object.position, above })
      }
    }
  }

  tab.click("Principal rays")
  expect checked_rays("principal", tab, bench).size >= 2
}

test "rays are drawn as far as what blocks them, however many parts they've passed" {
  set_time_limit(120s)
  (passed, blocker) = (each(0..10), each(Shape.opening(1), :lens(500, 1), :screen))

  // The blocker goes on first, so it takes one part's place, and perhaps the last one's stock.
  var placed: List<(Position, Shape)> = [(100 + 50 * passed, blocker)]
  for i in 0..10 {
    placed.push((100 + 50 * i, if i % 3 == 0 { :opening(100) } else { :lens(1000, 100) }))
  }

  bench = bench_of(placed)
  tab = open_bench(bench)
  expect lines_in("foot", tab, bench)
    .any(ray => not ray.is_dashed and ray.end().along == 100 + 50 * passed)
  expect_true_light(tab, bench)
}

test "the light that's drawn on a crowded bench stops at the first solid thing" {
  set_time_limit(120s)
  bench = crowded_bench(each(0..40))
  expect_true_light(open_bench(bench), bench)
}

test "a ray that the screen stops isn't dashed on from a lens behind it" {
  // Lens B forestalls Image A, which would be at 150 cm.
  lenses: List<(Position, Shape)> = [(300, :lens(240, 60)), (900, :lens(200, 60))]
  expect open_bench(bench_of(lenses + [(901, :screen)])).count(css("g.foot .extension")) == 5
  expect open_bench(bench_of(lenses + [(899, :screen)])).count(css(".extension")) == 0
}
