test "the nights run from Monday to Friday" {
  expect Night.monday.next() == :tuesday
  expect Night.friday.next() is none
}

test "a mirrored bin has everything on the other side" (night: Night) {
  (plain, flipped) = (night.fixtures(false), night.fixtures(true))
  for x in -28..=28 {
    for depth in 0..38 {
      (here, there) = (vector(F64(x), F64(depth)), vector(-F64(x), F64(depth)))
      expect is_solid(plain, here) == is_solid(flipped, there)
    }
  }
}

fn is_solid(fixtures: [Fixture], point: slab.Vector) -> Bool {
  fixtures.any(fixture => fixture.slab.distance_to(point) < 0.001)
}

test "only a tape can block the flap, since no fixture is in its way" (
  night: Night,
  is_mirrored: Bool,
) {
  expect not night.fixtures(is_mirrored).any(fixture => fixture.slab.overlaps(bin.flap_space))
}
