const brick = Slab.level(-4.0, -1.0, 4.0, 1.0)

test "a point's distance is to the nearest side or corner" {
  expect brick.distance_to(vector(3.0, 0.5)) == 0.0
  expect brick.distance_to(vector(0.0, -3.0)) == 2.0
  expect brick.distance_to(vector(7.0, 5.0)) == 5.0
}

test "a positive angle dips the right end" {
  tilted = Slab { ..brick, along: direction(30.0) }
  expect tilted.degrees().is_near(30.0, 1e-9)
  expect tilted.distance_to(vector(3.0, 1.7)) == 0.0
  expect tilted.distance_to(vector(3.0, -1.7)) > 1.0
}

test "slabs that only touch don't overlap" {
  expect not brick.overlaps(Slab.level(4.0, 0.0, 6.0, 3.0))
  expect brick.overlaps(Slab.level(3.9, 0.0, 6.0, 3.0))
}

test "a cross overlaps, though neither slab has a corner in the other" {
  expect brick.overlaps(Slab { ..brick, along: direction(90.0) })
}

// This walks round a slab's edge, and shares nothing with the separating lines of `gap_to`.
fn nearest_approach(walked: Slab, other: Slab) -> F64 {
  corners = walked.corners()
  var nearest = F64.infinity()
  for side in 0..4 {
    for step in 0..200 {
      point = corners[side].mix(corners[(side + 1) % 4], F64(step) / 200.0)
      nearest = min(nearest, other.distance_to(point))
    }
  }

  nearest
}

test "slabs overlap when the edge of one passes through the other" (x: i8, y: i8, turn: u8) {
  center = vector(F64(x) / 14.0, F64(y) / 20.0)
  other = Slab { ..brick, center, along: direction(F64(turn)) }
  if brick.overlaps(other) {
    expect nearest_approach(other, brick) < 0.04
  } else {
    expect nearest_approach(other, brick) >= brick.gap_to(other) - 1e-9
  }
}

// Whether two slabs share any point, going only by their corners: either one has its middle inside
// the other, or two of their sides cross.
fn share_a_point(a: Slab, b: Slab) -> Bool {
  encloses(a, b.center)
    or encloses(b, a.center)
    or sides_of(a).any(one => sides_of(b).any(other => splits(one, other) and splits(other, one)))
}

data Side { from: Vector, to: Vector }

fn sides_of(slab: Slab) -> List<Side> {
  corners = slab.corners()
  List.filled_by(4, i => Side { from: corners[i], to: corners[(i + 1) % 4] })
}

fn is_right_of(side: Side, point: Vector) -> Bool {
  (side.to - side.from).cross(point - side.from) > 0.0
}

fn encloses(slab: Slab, point: Vector) -> Bool {
  sides_of(slab).all(side => is_right_of(side, point))
}

fn splits(side: Side, other: Side) -> Bool {
  is_right_of(side, other.from) != is_right_of(side, other.to)
}

fn tape_at(center: Vector, along: Vector) -> Slab {
  Slab { center, along, half_length: 9.5, half_thickness: 1.6 }
}

// A tape is drawn out of the flap's space in some direction, to find just where it comes clear.
test "an overlap ends within a micron of where the outlines part" (way: u16, turn: u8) {
  (line, along) = (direction(F64(way)), direction(F64(turn)))
  space = Slab.level(-10.5, -6.5, 10.5, 6.5)
  var inside = 0.0, outside = 30.0
  for _ in 0..30 {
    middle = (inside + outside) / 2.0
    if share_a_point(space, tape_at(line * middle, along)) {
      inside = middle
    } else {
      outside = middle
    }
  }

  barely_in = tape_at(line * (inside - 1e-4), along)
  barely_out = tape_at(line * (outside + 1e-4), along)
  expect barely_in.overlaps(space) and space.overlaps(barely_in)
  expect not barely_out.overlaps(space) and not space.overlaps(barely_out)
}
