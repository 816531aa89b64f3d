import ./bin { Fixture }
import ./slab { direction, vector }

const lower = Slab.level(0.0, 10.0, 19.0, 13.0)
const upper = Slab.level(5.0, 7.0, 24.0, 10.0)

fn is_kept(contact: Contact, flap_opening: F64 = 0.0) -> Bool {
  Frame([lower, upper], flap_opening, [contact]).contacts == [contact]
}

test "a frame keeps a blow only at a point that's on both tapes" {
  blow = Blow { tape: 1, obstacle: :tape(0), point: vector(12.0, 10.0), speed: 50.0 }
  expect is_kept(:blow(blow))
  expect not is_kept(:blow(Blow { ..blow, point: vector(2.0, 10.0) }))
  expect not is_kept(:blow(Blow { ..blow, point: vector(22.0, 10.0) }))
  expect not is_kept(:blow(Blow { ..blow, obstacle: :tape(1) }))
  expect not is_kept(:blow(Blow { ..blow, obstacle: :tape(2) }))
  expect not is_kept(:blow(Blow { ..blow, speed: 1.0 }))
}

test "a frame keeps a blow on a fixture only if the fixture is there" {
  near = Fixture { slab: Slab.level(-5.0, 0.0, 0.0, 30.0), material: :wall }
  far = Fixture { slab: Slab.level(-5.0, 0.0, -0.4, 30.0), material: :wall }
  blow = Blow { tape: 0, obstacle: :fixture(near), point: vector(0.0, 12.0), speed: 50.0 }
  expect is_kept(:blow(blow))
  expect not is_kept(:blow(Blow { ..blow, obstacle: :fixture(far) }))
}

test "a blow may be 3 mm from either tape, and no further" {
  blow = Blow { tape: 1, obstacle: :tape(0), point: vector(12.0, 10.0), speed: 50.0 }
  way = each(-1.0, 1.0)
  expect is_kept(:blow(Blow { ..blow, point: vector(12.0, 10.0 + 0.29 * way) }))
  expect not is_kept(:blow(Blow { ..blow, point: vector(12.0, 10.0 + 0.31 * way) }))
}

test "a flap that's still open makes no sound" {
  expect is_kept(:flap_shut(100.0))
  expect not is_kept(:flap_shut(100.0), flap_opening: 0.01)
}

test "a frame is within 2 mm of another only if each corner of each tape is" {
  number = each(0, 1)
  here = Frame([lower, upper], 0.0, [])
  tape = here.tapes[number]

  // A corner is 9.62 cm from the middle, so it goes 2 mm in a turn of 1.19 degrees.
  (moved, is_near) = each(
    (Slab { ..tape, center: tape.center + vector(0.11, -0.16) }, true),
    (Slab { ..tape, center: tape.center + vector(0.13, -0.16) }, false),
    (Slab { ..tape, along: direction(1.18) }, true),
    (Slab { ..tape, along: direction(-1.2) }, false),
    (Slab { ..tape, center: tape.center + vector(0.0, 0.11), along: direction(0.6) }, false),
    (Slab { ..tape, center: tape.center + vector(0.0, 0.11), along: direction(-0.6) }, false),
    (Slab { ..tape, center: vector(F64.nan(), 0.0) }, false),
  )
  var tapes = copy here.tapes
  tapes[number] = moved
  expect Frame(tapes, 0.0, []).is_within(0.2, here) == is_near
}

test "a frame keeps a coin's contact, however gentle, only at a point on its rim and on what it met" {
  clink = Clink { obstacle: :tape(1), point: vector(12.0, 7.0), speed: 0.5, is_landing: true }
  (obstacle, coin, is_heard) = each<(Obstacle, Vector?, Bool)>(
    (:tape(1), vector(12.0, 5.4), true),
    (:tape(1), vector(12.0, 5.11), true),
    (:tape(1), vector(12.0, 5.09), false),
    (:tape(1), vector(12.0, 5.71), false),
    (:tape(1), none, false),
    (:tape(0), vector(12.0, 5.4), false),
    (:tape(2), vector(12.0, 5.4), false),
    (:fixture(Fixture { slab: upper, material: :carton }), vector(12.0, 5.4), true),
    (:fixture(Fixture { slab: lower, material: :carton }), vector(12.0, 5.4), false),
  )
  frame = Frame([lower, upper], 0.0, [:clink(Clink { ..clink, obstacle })], coin: coin)
  expect frame.contacts.is_empty() != is_heard
}
