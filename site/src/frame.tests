import ./bin { Fixture }
import ./slab { vector }

const lower = Slab.level(0.0, 10.0, 19.0, 13.0)
const upper = Slab.level(5.0, 7.0, 24.0, 10.0)

fn is_kept(contact: Contact, flap_opening: F64 = 0.0) -> Bool {
  Frame([lower, upper], flap_opening, [contact]).contacts == [contact]
}

test "a frame keeps a blow only at a point that's on both tapes" {
  blow = Blow { tape: 1, obstacle: :tape(0), point: vector(12.0, 10.0), speed: 50.0 }
  expect is_kept(:blow(blow))
  expect not is_kept(:blow(Blow { ..blow, point: vector(2.0, 10.0) }))
  expect not is_kept(:blow(Blow { ..blow, point: vector(22.0, 10.0) }))
  expect not is_kept(:blow(Blow { ..blow, obstacle: :tape(1) }))
  expect not is_kept(:blow(Blow { ..blow, obstacle: :tape(2) }))
  expect not is_kept(:blow(Blow { ..blow, speed: 1.0 }))
}

test "a frame keeps a blow on a fixture only if the fixture is there" {
  near = Fixture { slab: Slab.level(-5.0, 0.0, 0.0, 30.0), material: :wall }
  far = Fixture { slab: Slab.level(-5.0, 0.0, -0.4, 30.0), material: :wall }
  blow = Blow { tape: 0, obstacle: :fixture(near), point: vector(0.0, 12.0), speed: 50.0 }
  expect is_kept(:blow(blow))
  expect not is_kept(:blow(Blow { ..blow, obstacle: :fixture(far) }))
}

test "a blow may be 3 mm from either tape, and no further" {
  blow = Blow { tape: 1, obstacle: :tape(0), point: vector(12.0, 10.0), speed: 50.0 }
  way = each(-1.0, 1.0)
  expect is_kept(:blow(Blow { ..blow, point: vector(12.0, 10.0 + 0.29 * way) }))
  expect not is_kept(:blow(Blow { ..blow, point: vector(12.0, 10.0 + 0.31 * way) }))
}

test "a flap that's still open makes no sound" {
  expect is_kept(:flap_shut(100.0))
  expect not is_kept(:flap_shut(100.0), flap_opening: 0.01)
}
