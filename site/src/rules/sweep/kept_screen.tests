import ../helpers { bench_of }
import ../parts { Object }

// With such small holes the picture is sharp from almost anywhere, so only its height rules a place
// out. A place on the shortlist costs several times as much as one that isn't.
test "through pinholes, the shortlist still leaves out the places that give another height" {
  object = Object { is_distant: true, angle: 100 }
  pinhole = bench_of([(1700, :opening(1))], object: object).openings()
  var light = Light(object)
  light.pass(Lens { number: 1, focal: 1000, diameter: 1 }.at(100))
  projector = Projector(light, Lens { number: 2, focal: 900, diameter: 1 }, pinhole, 1900)
  wanted = Wish { height: 1000, way_up: :either, keeps_screen: true }
  for spot in 130..=1670 {
    expect not wanted.is_met_by(projector.project(F64(spot - 100)).height)
  }

  expect projector.shortlist(130, 1670, wanted).size < 15
}
