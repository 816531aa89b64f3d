// A slab that has weight and motion. Every tape weighs 1, so an impulse is also a change of speed.
import ./slab { Slab, Vector, quarter_turn, vector }

// A body is at rest once no part of it has strayed further than this from where it paused, for this
// many ticks. Going by speed wouldn't do, since a tall pile can tremble too finely to see.
const tremble = 0.04
pub const ticks_to_rest = 40

// `spin` is in radians a second, clockwise. The two `ease` fields are the inverses of the mass and
// of the moment of inertia, so both are zero for a body that's bolted down.
pub type Body {
  pub readonly slab: Slab,
  pub velocity: Vector = vector(0.0, 0.0),
  spin: F64 = 0.0,
  ease_of_moving: F64 = 0.0,
  ease_of_turning: F64 = 0.0,
  paused_at: Slab,
  pub readonly still_ticks: Int = 0,
}
  // A body is never more than 0.4 mm from where it paused.
  claim identical(@slab, @paused_at) or stray(@paused_at, @slab) <= 0.04
  claim @still_ticks >= 0

pub fn Body.fixed(slab: Slab) -> Body { Body { slab, paused_at: slab } }

pub fn Body.loose(slab: Slab, velocity: Vector, spin: F64) -> Body {
  inertia = slab.radius() * slab.radius() / 3.0
  Body {
    slab,
    velocity,
    spin,
    ease_of_moving: 1.0,
    ease_of_turning: 1.0 / inertia,
    paused_at: slab,
  }
}

// An arm runs from the body's center to a point on it.
pub fn Body.velocity_at(self, arm: Vector) -> Vector { @velocity + quarter_turn(arm) * @spin }

// How much speed a point gains along a line, for each unit of impulse along that line.
pub fn Body.give_at(self, arm: Vector, line: Vector) -> F64 {
  leverage = arm.cross(line)
  @ease_of_moving + @ease_of_turning * leverage * leverage
}

pub fn Body.push(edit self, arm: Vector, impulse: Vector) {
  @velocity += impulse * @ease_of_moving
  @spin += arm.cross(impulse) * @ease_of_turning
}

// No point of the body moves faster than this.
pub fn Body.top_speed(self) -> F64 { @velocity.length() + @spin.abs() * @slab.radius() }

// Turning by a small step along the tangent needs no sine, so every browser gets the same pile.
pub fn Body.slab_after(self, seconds: F64) -> Slab {
  turned = @slab.along + @slab.across() * (@spin * seconds)
  Slab { ..@slab, center: @slab.center + @velocity * seconds, along: turned / turned.length() }
}

// No point of a slab is further than this from where it was.
fn stray(from: Slab, to: Slab) -> F64 {
  (to.center - from.center).length() + (to.along - from.along).length() * to.radius()
}

pub fn Body.move(edit self, seconds: F64) {
  // A tick counts toward rest only if it's spent at the same pause, and then it counts once.
  claim @still_ticks == 0
    or (identical(@paused_at, old @paused_at) and @still_ticks <= old @still_ticks + 1)

  @slab = @slab_after(seconds)
  if stray(@paused_at, @slab) <= tremble {
    if @still_ticks < ticks_to_rest { @still_ticks += 1 }
  } else {
    (@paused_at, @still_ticks) = (@slab, 0)
  }
}

// Spends a tick exactly where it is.
pub fn Body.stay(edit self) {
  claim identical(@slab, old @slab)

  (@velocity, @spin) = (vector(0.0, 0.0), 0.0)
  if @still_ticks < ticks_to_rest { @still_ticks += 1 }
}

pub fn Body.is_resting(self) -> Bool {
  // Forty ticks are a fifth of a second.
  claim result == (@still_ticks >= 40)

  @still_ticks >= ticks_to_rest
}
