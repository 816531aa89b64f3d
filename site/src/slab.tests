const brick = Slab.level(-4.0, -1.0, 4.0, 1.0)

test "a point's distance is to the nearest side or corner" {
  expect brick.distance_to(vector(3.0, 0.5)) == 0.0
  expect brick.distance_to(vector(0.0, -3.0)) == 2.0
  expect brick.distance_to(vector(7.0, 5.0)) == 5.0
}

test "a positive angle dips the right end" {
  tilted = Slab { ..brick, along: direction(30.0) }
  expect tilted.degrees().is_near(30.0, 1e-9)
  expect tilted.distance_to(vector(3.0, 1.7)) == 0.0
  expect tilted.distance_to(vector(3.0, -1.7)) > 1.0
}

test "slabs that only touch don't overlap" {
  expect not brick.overlaps(Slab.level(4.0, 0.0, 6.0, 3.0))
  expect brick.overlaps(Slab.level(3.9, 0.0, 6.0, 3.0))
}

test "a cross overlaps, though neither slab has a corner in the other" {
  expect brick.overlaps(Slab { ..brick, along: direction(90.0) })
}

// This walks round a slab's edge, and shares nothing with the separating lines of `gap_to`.
fn nearest_approach(walked: Slab, other: Slab) -> F64 {
  corners = walked.corners()
  var nearest = F64.infinity()
  for side in 0..4 {
    for step in 0..200 {
      point = corners[side].mix(corners[(side + 1) % 4], F64(step) / 200.0)
      nearest = min(nearest, other.distance_to(point))
    }
  }

  nearest
}

test "slabs overlap when the edge of one passes through the other" (x: i8, y: i8, turn: u8) {
  center = vector(F64(x) / 14.0, F64(y) / 20.0)
  other = Slab { ..brick, center, along: direction(F64(turn)) }
  if brick.overlaps(other) {
    expect nearest_approach(other, brick) < 0.04
  } else {
    expect nearest_approach(other, brick) >= brick.gap_to(other) - 1e-9
  }
}
