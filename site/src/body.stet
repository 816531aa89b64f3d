// A slab that has weight and motion. Every tape weighs 1, so an impulse is also a change of speed.
import ./slab { Slab, Vector, quarter_turn, vector }

// A body is at rest once no part of it has moved faster than a creep, in centimeters a second, for
// this many ticks in a row.
const creep = 0.2
const ticks_to_rest = 40

// `spin` is in radians a second, clockwise. The two `ease` fields are the inverses of the mass and
// of the moment of inertia, so both are zero for a body that's bolted down.
pub data Body {
  slab: Slab,
  velocity: Vector = vector(0.0, 0.0),
  spin: F64 = 0.0,
  ease_of_moving: F64 = 0.0,
  ease_of_turning: F64 = 0.0,
  still_ticks: Int = 0,
}

pub fn Body.fixed(slab: Slab) -> Body { Body { slab } }

pub fn Body.loose(slab: Slab, velocity: Vector, spin: F64) -> Body {
  inertia = vector(slab.half_length, slab.half_thickness).length_squared() / 3.0
  Body { slab, velocity, spin, ease_of_moving: 1.0, ease_of_turning: 1.0 / inertia }
}

// An arm runs from the body's center to a point on it.
pub fn Body.velocity_at(self, arm: Vector) -> Vector { @velocity + quarter_turn(arm) * @spin }

// How much speed a point gains along a line, for each unit of impulse along that line.
pub fn Body.give_at(self, arm: Vector, line: Vector) -> F64 {
  leverage = arm.cross(line)
  @ease_of_moving + @ease_of_turning * leverage * leverage
}

pub fn Body.push(edit self, arm: Vector, impulse: Vector) {
  @velocity += impulse * @ease_of_moving
  @spin += arm.cross(impulse) * @ease_of_turning
}

// No point of the body moves faster than this.
pub fn Body.top_speed(self) -> F64 {
  @velocity.length() + @spin.abs() * (@slab.half_length + @slab.half_thickness)
}

// Turning by a small step along the tangent needs no sine, so every browser gets the same pile.
pub fn Body.move(edit self, seconds: F64) {
  @slab.center += @velocity * seconds
  turned = @slab.along + @slab.across() * (@spin * seconds)
  @slab.along = turned / turned.length()
  @still_ticks = if @top_speed() < creep { min(@still_ticks, ticks_to_rest - 1) + 1 } else { 0 }
}

pub fn Body.is_resting(self) -> Bool { @still_ticks >= ticks_to_rest }
