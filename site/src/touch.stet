// A point at which two bodies push on each other, and the impulses that keep them apart.
import ./body { Body }
import ./collision { Meeting }
import ./slab { Slab, Vector, quarter_turn }

// Bodies may sink this far into each other, which keeps a resting pair in touch. Each tick takes
// back a share of any overlap beyond it.
const allowed_overlap = 0.02
const recovery = 0.15

// Cases flex, so they may sink this much further for each unit of press. Without that, a tape
// that's wedged between two others would be pushed on harder and harder, until it shot out.
const flex = 0.0005

// A slower approach than this, in centimeters a second, doesn't bounce.
const least_bouncing_speed = 15.0

// `grip` is the coefficient of friction, and `bounce` is the share of speed that comes back.
pub data Feel { grip: F64, bounce: F64 }

// `first` and `second` are positions in the list of bodies. `approach` is how fast they were
// closing when the tick began. `press` and `rub` are the impulses so far, along the normal and
// across it.
pub type Touch {
  pub readonly first: Int,
  pub readonly second: Int,
  pub readonly meeting: Meeting,
  pub readonly approach: F64 = 0.0,
  feel: Feel,
  first_spot: Vector,
  second_spot: Vector,
  first_arm: Vector,
  second_arm: Vector,
  press_give: F64,
  rub_give: F64,
  press: F64 = 0.0,
  rub: F64 = 0.0,
}

pub fn Touch.new(bodies: [Body], first: Int, second: Int, meeting: Meeting, feel: Feel) -> Touch {
  (a, b) = (bodies[first], bodies[second])
  (first_arm, second_arm) = (meeting.point - a.slab.center, meeting.point - b.slab.center)
  (normal, tangent) = (meeting.normal, quarter_turn(meeting.normal))
  Touch {
    first,
    second,
    meeting,
    approach: (a.velocity_at(first_arm) - b.velocity_at(second_arm)).dot(normal),
    feel,
    first_spot: a.slab.nearest_spot(meeting.point),
    second_spot: b.slab.nearest_spot(meeting.point),
    first_arm,
    second_arm,
    press_give: a.give_at(first_arm, normal) + b.give_at(second_arm, normal),
    rub_give: a.give_at(first_arm, tangent) + b.give_at(second_arm, tangent),
  }
}

// A touch is found a little before the bodies meet, so it may not have pushed at all.
pub fn Touch.is_pressing(self) -> Bool { @press > 0.0 }

// Where the touch is now that the bodies have moved. A corner of one has slid along a side of the
// other, so the corner's spot is the one that's still on both. If it has slid off the end, the
// touch is halfway between the two.
pub fn Touch.point_on(self, bodies: [Body]) -> Vector {
  (a, b) = (bodies[@first].slab, bodies[@second].slab)
  (on_a, on_b) = (a.point_at(@first_spot), b.point_at(@second_spot))
  if b.distance_to(on_a) < a.distance_to(on_b) { halfway(on_a, b) } else { halfway(on_b, a) }
}

fn halfway(point: Vector, slab: Slab) -> Vector {
  point.mix(slab.point_at(slab.nearest_spot(point)), 0.5)
}

// Whether this is the same touch as one from the tick before.
pub fn Touch.continues(self, earlier: Touch) -> Bool {
  @first == earlier.first
    and @second == earlier.second
    and (@meeting.point - earlier.meeting.point).length_squared() < 0.25
}

// Starting from the last tick's impulses lets a tall pile carry its weight in a few passes. A blow
// isn't a weight, so it isn't carried over.
pub fn Touch.resume(edit self, edit bodies: [Body], earlier: Touch) {
  if earlier.approach > least_bouncing_speed { return }
  (@press, @rub) = (earlier.press, earlier.rub)
  @apply(edit bodies, @meeting.normal * @press + quarter_turn(@meeting.normal) * @rub)
}

// Lets the bodies close what gap is left in the coming `seconds`, and no more.
pub fn Touch.keep_apart(edit self, edit bodies: [Body], seconds: F64) {
  gap = @meeting.gap
  room = if gap > 0.0 { gap } else { min(gap + allowed_overlap + flex * @press, 0.0) * recovery }
  @part_at(edit bodies, -room / seconds)
  @resist_sliding(edit bodies)
}

// Once the bodies have moved, those that met stop closing, or bounce.
pub fn Touch.rebound(edit self, edit bodies: [Body]) {
  if not @is_pressing() { return }
  bounce = if @approach > least_bouncing_speed { @feel.bounce * @approach } else { 0.0 }
  @part_at(edit bodies, bounce)
  @resist_sliding(edit bodies)
}

// Presses until the bodies part at this speed or faster. A touch can never pull.
fn Touch.part_at(edit self, edit bodies: [Body], speed: F64) {
  shortfall = speed - @relative_velocity(bodies).dot(@meeting.normal)
  press = max(@press + shortfall / @press_give, 0.0)
  @apply(edit bodies, @meeting.normal * (press - @press))
  @press = press
}

fn Touch.resist_sliding(edit self, edit bodies: [Body]) {
  tangent = quarter_turn(@meeting.normal)
  limit = @feel.grip * @press
  rub = max(-limit, min(@rub - @relative_velocity(bodies).dot(tangent) / @rub_give, limit))
  @apply(edit bodies, tangent * (rub - @rub))
  @rub = rub
}

fn Touch.relative_velocity(self, bodies: [Body]) -> Vector {
  bodies[@second].velocity_at(@second_arm) - bodies[@first].velocity_at(@first_arm)
}

fn Touch.apply(self, edit bodies: [Body], impulse: Vector) {
  bodies[@first].push(@first_arm, -impulse)
  bodies[@second].push(@second_arm, impulse)
}
