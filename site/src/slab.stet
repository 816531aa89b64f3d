// The one shape that everything in the bin is made of: a rectangle at any angle.
//
// Lengths are in centimeters, as seen from the street. The origin is the middle of the slot, x runs
// to the right and y runs down, so a point's y is its depth.
import vectors { Vec2 }

pub type Vector = Vec2<F64>

pub fn vector(x: F64, y: F64) -> Vector { Vec2 { x, y } }

// The same vector after a quarter turn clockwise.
pub fn quarter_turn(of: Vector) -> Vector { vector(-of.y, of.x) }

// The unit vector that's this many degrees clockwise from pointing right.
pub fn direction(degrees: F64) -> Vector {
  vector(degrees.to_radians().cos(), degrees.to_radians().sin())
}

// `along` is the unit vector that the slab's length lies on.
pub data Slab { center: Vector, along: Vector, half_length: F64, half_thickness: F64 }

// A level slab, by its edges.
pub fn Slab.level(left: F64, top: F64, right: F64, bottom: F64) -> Slab {
  Slab {
    center: vector((left + right) / 2.0, (top + bottom) / 2.0),
    along: vector(1.0, 0.0),
    half_length: (right - left) / 2.0,
    half_thickness: (bottom - top) / 2.0,
  }
}

pub fn Slab.across(self) -> Vector { quarter_turn(@along) }

pub fn Slab.degrees(self) -> F64 { @along.y.atan2(@along.x).to_degrees() }

// The distance from the center to a corner.
pub fn Slab.radius(self) -> F64 { vector(@half_length, @half_thickness).length() }

// How far the slab extends from its center along a unit vector.
pub fn Slab.reach(self, toward: Vector) -> F64 {
  @half_length * @along.dot(toward).abs() + @half_thickness * @along.cross(toward).abs()
}

pub fn Slab.corners(self) -> [Vector; 4] {
  (end, side) = (@along * @half_length, @across() * @half_thickness)
  [@center - end - side, @center + end - side, @center + end + side, @center - end + side]
}

// A spot is a place on the slab, measured along and across it, which stays put as the slab moves.
pub fn Slab.nearest_spot(self, point: Vector) -> Vector {
  offset = point - @center
  vector(
    max(-@half_length, min(@along.dot(offset), @half_length)),
    max(-@half_thickness, min(@along.cross(offset), @half_thickness)),
  )
}

pub fn Slab.point_at(self, spot: Vector) -> Vector {
  @center + @along * spot.x + @across() * spot.y
}

// How far a point is from the slab, which is zero for a point inside it.
pub fn Slab.distance_to(self, point: Vector) -> F64 {
  offset = point - @center
  past_end = max(@along.dot(offset).abs() - @half_length, 0.0)
  past_side = max(@along.cross(offset).abs() - @half_thickness, 0.0)
  vector(past_end, past_side).length()
}

// The space between two slabs' shadows on a line, which is negative if the shadows overlap.
pub fn Slab.gap_along(self, other: Slab, line: Vector) -> F64 {
  (other.center - @center).dot(line).abs() - @reach(line) - other.reach(line)
}

// Two rectangles are apart only if a side of one of them separates them. So this is negative just
// when they overlap, and then it's how deep the overlap is.
pub fn Slab.gap_to(self, other: Slab) -> F64 {
  max(
    max(@gap_along(other, @along), @gap_along(other, @across())),
    max(@gap_along(other, other.along), @gap_along(other, other.across())),
  )
}

pub fn Slab.overlaps(self, other: Slab) -> Bool { @gap_to(other) < 0.0 }
