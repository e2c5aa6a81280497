import random { Rng }
import ../helpers { bench_of, crowded_bench }
import ../parts { Object }
import ../wish { WayUp }

const any_blur = 1000.0

// With such small holes the picture is sharp from almost anywhere, so only its height and its way
// up rule a place out. A place on the shortlist costs several times as much as one that isn't.
test "through pinholes, the shortlist still leaves out the places that give another picture" {
  object = Object { is_distant: true, angle: 100 }
  pinhole = bench_of([(1700, :opening(1))], object: object).openings()
  var light = Light(object)
  light.pass(Lens { number: 1, focal: 1000, diameter: 1 }.at(100))
  projector = Projector(light, Lens { number: 2, focal: 900, diameter: 1 }, pinhole, 1900)
  (height, way_up) = each((1000, WayUp.either), (170, WayUp.upright))
  wanted = Wish { height, way_up, keeps_screen: true }
  for spot in 130..=1670 {
    expect not wanted.is_met_by(projector.project(F64(spot - 100)).height)
  }

  expect projector.shortlist(130, 1670, wanted, any_blur).size < 15
}

// A stretch for the last lens to slide along, with the picture from each of its places.
data Slide { projector: Projector, first: Position, last: Position, shown: List<Projection> }

// It takes a crowded bench's object, and some of its lenses and openings, with a screen at 200 cm.
fn draw_slide(seed: Int, edit rng: Rng) -> Slide {
  bench = crowded_bench(seed)
  lenses = bench.lenses()
    .map(lens => if rng.chance(0.3) { Lens { ..lens, diameter: 1 + rng.below(3) } } else { lens })

  var light = Light(bench.object)
  if rng.chance(0.8) { light.pass(lenses[0].at(130 + rng.below(300))) }
  (first, last) = (light.position + 30, 500 + rng.below(1400))
  beyond = bench_of(
    List.filled_by(
      rng.below(5),
      _ => (last + 30 + rng.below(1970 - last), :opening(1 + rng.below(1 + rng.below(30)))),
    )
  ).openings()

  projector = Projector(light, lenses[1], beyond, 2000)
  shown = List.filled_by(last + 1 - first, i => projector.project(F64(first + i - light.position)))
  Slide { projector, first, last, shown }
}

// Any way up, and a height that's within about 5% of this one, or just too far from it.
fn wish_for(height: F64, edit rng: Rng) -> Wish {
  near = (height.abs() * (0.945 + 0.115 * rng.float())).to_int_clamped(1, 1000)
  Wish { height: near, way_up: WayUp.all[rng.below(3)], keeps_screen: true }
}

fn Projection.will_do(self, wanted: Wish) -> Bool { @may_be_sharp() and wanted.is_met_by(@height) }

test "the shortlist has every place that a closer look would take" (seed: Int) {
  var rng = random.new(seed)
  slide = draw_slide(seed, edit rng)
  for i, shown in slide.shown {
    (spot, wanted) = (slide.first + i, wish_for(shown.height, edit rng))
    if not shown.will_do(wanted) { continue }
    for blur_to_beat in [any_blur, shown.blur] {
      expect slide.projector.shortlist(spot, spot, wanted, blur_to_beat) == [spot]
    }
  }
}

test "the shortlists have few places that a closer look refuses" {
  var rng = random.new(1), places = 0, refused = 0
  for seed in 0..300 {
    slide = draw_slide(seed, edit rng)
    wanted = wish_for(slide.shown[rng.below(slide.shown.size)].height, edit rng)
    listed = slide.projector.shortlist(slide.first, slide.last, wanted, any_blur)
    places += slide.shown.size
    refused += listed.count(spot => not slide.shown[spot - slide.first].will_do(wanted))
  }

  expect refused < places / 50
}
