import ./helpers { bench_of }

const lens = Id { kind: :lens, number: 1 }
const opening = Id { kind: :opening, number: 1 }

const every_dial: List<Dial> = [
  :object_position, :object_height, :object_angle, :position(lens), :diameter(lens), :focal(lens),
  :position(opening), :diameter(opening),
]

fn sample() -> Bench {
  bench_of([(300, :lens(100, 50)), (400, :opening(20)), (2000, :screen)], object: Object {})
}

test "setting a dial changes that one and no other" {
  for dial in every_dial {
    wanted = (dial.reading(sample()) else panic("the bench has this dial")) + 7
    changed = dial.set_to(wanted, sample())
    for other in every_dial {
      expect other.reading(changed)
        == if other == dial { some(wanted) } else { other.reading(sample()) }
    }
  }
}

test "a refusal says why" {
  expect Dial.position(lens).set_to(100, sample()) fails Refusal.outside(101, 2000)
  expect Dial.object_position.set_to(300, sample()) fails Refusal.outside(0, 299)
  expect Dial.position(lens).set_to(400, sample()) fails Refusal.occupied
  expect Dial.focal(lens).set_to(each(-19, 0, 19), sample()) fails Refusal.too_strong
  expect Dial.focal(opening).set_to(100, sample()) fails Refusal.missing
}

fn eased(dial: Dial, wanted: Int, goes_up: Bool) -> Int? {
  dial.reading(dial.eased_to(wanted, goes_up, sample()))
}

test "easing stops at a limit, and hops over what's in the way" {
  expect eased(:position(lens), -50, false) == 101
  expect eased(:position(lens), 400, true) == 401
  expect eased(:position(lens), 400, false) == 399
  expect eased(:position(lens), 2000, true) == 300
  expect eased(:focal(lens), 19, false) == -20
}

test "any dial can be eased toward any value" (dial: Dial, wanted: Int, goes_up: Bool) {
  expect dial.eased_to(wanted, goes_up, sample()).parts.size == 3
}
