// Finds where two slabs touch, or are about to.
import ./slab { Slab, Vector, quarter_turn }

// `normal` points from the first slab to the second, and `gap` is negative if they overlap there.
pub data Meeting { point: Vector, normal: Vector, gap: F64 }

// One side of a slab, with the unit vector that points out of it.
data Face { middle: Vector, outward: Vector, half_width: F64 }

// When two faces are almost equally good, keeping to the first stops a resting pair from flickering
// between them.
const face_preference = 0.01

// Gives up to two points, at which the slabs are no more than `margin` apart.
pub fn meetings(first: Slab, second: Slab, margin: F64) -> List<Meeting> {
  (first_line, first_gap) = widest_gap(first, second)
  (second_line, second_gap) = widest_gap(second, first)
  if max(first_gap, second_gap) > margin { return [] }

  if second_gap > first_gap + face_preference {
    meetings_on(face_toward(second, second_line), first, margin)
      .map(meeting => Meeting { ..meeting, normal: -meeting.normal })
  } else {
    meetings_on(face_toward(first, first_line), second, margin)
  }
}

// Of the ways out of a slab's faces, the one that best separates it from the other, and by how
// much.
fn widest_gap(slab: Slab, other: Slab) -> (Vector, F64) {
  end_gap = slab.gap_along(other, slab.along)
  side_gap = slab.gap_along(other, slab.across())
  line = if end_gap > side_gap { slab.along } else { slab.across() }
  (facing(line, other.center - slab.center), max(end_gap, side_gap))
}

// The line or its opposite, whichever points more nearly toward the target.
fn facing(line: Vector, target: Vector) -> Vector {
  if line.dot(target) < 0.0 { -line } else { line }
}

fn face_toward(slab: Slab, target: Vector) -> Face {
  if slab.along.dot(target).abs() > slab.across().dot(target).abs() {
    outward = facing(slab.along, target)
    middle = slab.center + outward * slab.half_length
    Face { middle, outward, half_width: slab.half_thickness }
  } else {
    outward = facing(slab.across(), target)
    middle = slab.center + outward * slab.half_thickness
    Face { middle, outward, half_width: slab.half_length }
  }
}

// Takes the side of `other` that's turned to the face, and cuts it down to the part that's over it.
fn meetings_on(face: Face, other: Slab, margin: F64) -> List<Meeting> {
  side = face_toward(other, -face.outward)
  side_line = quarter_turn(side.outward)
  face_line = quarter_turn(face.outward)

  // The two are within 45 degrees of parallel, so the slope is never near zero.
  slope = side_line.dot(face_line)
  offset = (side.middle - face.middle).dot(face_line)
  (one_edge, other_edge) = ((-face.half_width - offset) / slope, (face.half_width - offset) / slope)
  from = max(min(one_edge, other_edge), -side.half_width)
  to = min(max(one_edge, other_edge), side.half_width)
  if from > to { return [] }

  var found = List<Meeting>()
  for distance in [from, to] {
    point = side.middle + side_line * distance
    gap = (point - face.middle).dot(face.outward)
    if gap <= margin { found.push(Meeting { point, normal: face.outward, gap }) }
  }

  found
}
