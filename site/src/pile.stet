// The tapes in the bin, and how they move from one tick to the next.
import ./bin { Fixture, Material }
import ./body { Body, ticks_to_rest }
import ./collision { meetings }
import ./ending
import ./slab { Slab, Vector }
import ./touch { Feel, Touch }

pub const tick_ms = 5
pub const tick_seconds = F64(tick_ms) / 1000.0

// In centimeters a second, each second. It's a quarter of the Earth's, so things fall at half
// speed, and the ear has time to tell one depth from another.
pub const gravity = 245.0

// Each sweep goes through the touches and back again, since going just one way favors one side.
const solving_sweeps = 6
const rebound_sweeps = 4

// Bodies that are this close stay in touch even if they're still.
const least_margin = 0.05

// Surfaces grip better the longer they lie together. After this many ticks with no new tape, the
// grip doubles over a second, so a tape that's barely sliding stops and doesn't creep on.
const ticks_before_bedding_in = 400

// A tape that's slower than this, in centimeters a second, is only creeping.
const fastest_creep = 1.0

// What a tape can run into. Tapes are numbered from 0, in the order that they were posted.
pub type Obstacle = tape(Int) | fixture(Fixture)

// Whether an obstacle, if it's a fixture, is one of these, in the same place and material.
pub spec fn is_in_bin(obstacle: Obstacle, fixtures: [Fixture]) -> Bool {
  if obstacle is :fixture(struck) {
    any fixture in fixtures { identical(fixture, struck) }
  } else {
    true
  }
}

// A tape pressed on something during a tick, having closed on it at `speed`.
pub data Blow { tape: Int, obstacle: Obstacle, point: Vector, speed: F64 }

// `bodies` has the fixtures first, and then the tapes. `is_reached` is whether the newest tape has
// come to any of the others yet. `undisturbed_ticks` counts from when that tape was added, and
// `stuck_at` is what that count was when the pile stuck. `creeping_ticks` is how long nothing has
// been faster than a creep.
pub type Pile {
  pub readonly fixtures: List<Fixture>,
  bodies: List<Body>,
  touches: List<Touch> = [],
  is_reached: Bool = true,
  pub readonly undisturbed_ticks: Int = 0,
  pub readonly creeping_ticks: Int = 0,
  pub readonly stuck_at: Int? = none,
}
  claim @fixtures.size <= @bodies.size
  // Each tick that a pile is stuck for counts toward its rest.
  claim if @stuck_at is some(tick) {
    tick <= @undisturbed_ticks and every tape in @bodies[@fixtures.size..] {
      tape.still_ticks >= min(@undisturbed_ticks - tick, ticks_to_rest)
    }
  }

pub fn Pile.new(take fixtures: List<Fixture>) -> Pile {
  claim result.tapes().is_empty() and identical(result.fixtures, fixtures)

  Pile { bodies: fixtures.map(fixture => Body.fixed(fixture.slab)), fixtures }
}

pub fn Pile.tapes(self) -> [Body] { @bodies[@fixtures.size..] }

pub fn Pile.is_at_rest(self) -> Bool { @tapes().all(tape => tape.is_resting()) }

pub fn Pile.is_slower_than(self, speed: F64) -> Bool {
  @tapes().all(tape => tape.top_speed() < speed)
}

// Holds every tape where it is, until the next is added.
pub fn Pile.stick(edit self) {
  // No tape is stuck in the flap's way if it was going to slip clear.
  proved require @stuck_at is none and ending.next_to_slip(self) is none

  @stuck_at = @undisturbed_ticks
}

pub fn Pile.add(edit self, tape: Body) {
  claim @tapes().size == old @tapes().size + 1 and identical(@fixtures, old @fixtures)

  @bodies.push(tape)
  (@undisturbed_ticks, @stuck_at, @is_reached) = (0, none, false)
}

// Whether a blow in the coming tick is just as hard as its two things are now closing.
pub spec fn Pile.accounts_for(self, blow: Blow) -> Bool {
  any first in 0..@bodies.size {
    identical(blow.obstacle, @obstacle_at(first))
      and close_at(@bodies, first, @fixtures.size + blow.tape, blow.speed)
  }
}

// Whether two bodies are closing at this very speed, at a place where they meet. It works that out
// apart from `Touch`, so that a slip there can't change both.
spec fn close_at(bodies: [Body], first: Int, second: Int, speed: F64) -> Bool {
  opaque
  0 <= first < second < bodies.size and {
    (a, b) = (bodies[first], bodies[second])
    any meeting in meetings(a.slab, b.slab, margin_between(a, b)) {
      closing =
        a.velocity_at(meeting.point - a.slab.center) - b.velocity_at(meeting.point - b.slab.center)
      identical(speed, closing.dot(meeting.normal))
    }
  }
}

// Moves everything on by one tick, and returns the blows that were struck in it.
pub fn Pile.tick(edit self) -> List<Blow> {
  claim @tapes().size == old @tapes().size and identical(@fixtures, old @fixtures)
  claim every blow in result { is_in_bin(blow.obstacle, @fixtures) }
  claim every blow in result { (old self).accounts_for(blow) }

  // A pile never sticks by itself, and one that's stuck stays stuck.
  claim @stuck_at == old @stuck_at

  if @stuck_at is not none {
    for edit tape in @bodies[@fixtures.size..] { tape.stay() }
    @undisturbed_ticks += 1
    return []
  }

  // The pile lies still until the new tape reaches it. A tape that slid off by itself any sooner
  // would be heard as the new one's landing.
  newest = @bodies.size - 1
  @is_reached = @is_reached or @find_touches(newest).any(touch => touch.first >= @fixtures.size)
  first_moving = if @is_reached { @fixtures.size } else { newest }

  var touches = @find_touches(first_moving)
  advance(edit @bodies, first_moving, edit touches, @touches)

  // Tapes that are lying still keep their touches, which carry their weight.
  @touches = @touches.filter(touch => touch.second < first_moving) + touches
  @undisturbed_ticks += 1
  @creeping_ticks = if @is_slower_than(fastest_creep) { @creeping_ticks + 1 } else { 0 }
  touches.filter(touch => touch.is_pressing()).map(touch => @blow_of(touch))
}

fn advance(edit bodies: [Body], first_moving: Int, edit touches: [Touch], earlier: [Touch]) {
  claim every i, touch in touches {
    was = (old touches)[i]
    touch.first == was.first
      and touch.second == was.second
      and identical(touch.approach, was.approach)
  }

  for edit tape in bodies[first_moving..] { tape.velocity.y += gravity * tick_seconds }
  for edit touch in touches {
    if earlier.first_where(other => touch.continues(other)) is some(other) {
      touch.resume(edit bodies, other)
    }
  }

  for _ in 0..solving_sweeps {
    for i in 0..touches.size { touches[i].keep_apart(edit bodies, tick_seconds) }
    for i in reverse 0..touches.size { touches[i].keep_apart(edit bodies, tick_seconds) }
  }

  for edit tape in bodies[first_moving..] { tape.move(tick_seconds) }
  for _ in 0..rebound_sweeps {
    for i in 0..touches.size { touches[i].rebound(edit bodies) }
    for i in reverse 0..touches.size { touches[i].rebound(edit bodies) }
  }
}

// A touch's second body is always a moving tape. A pair counts only if it would end the tick in
// contact, or a corner that's about to miss another by a hair would glance off thin air.
fn Pile.find_touches(self, first_moving: Int) -> List<Touch> {
  claim every touch in result {
    0 <= touch.first < @bodies.size and close_at(@bodies, touch.first, touch.second, touch.approach)
  }

  ahead = @bodies.map(body => body.slab_after(tick_seconds))
  var touches = List<Touch>()
  for second in first_moving..@bodies.size {
    for first in 0..second {
      if are_close(ahead[first], ahead[second]) { touches.append(@touches_between(first, second)) }
    }
  }

  touches
}

// The first test is quick, and rules out most pairs.
fn are_close(a: Slab, b: Slab) -> Bool {
  a.gap_along(b, a.across()) <= least_margin and a.gap_to(b) <= least_margin
}

fn Pile.touches_between(self, first: Int, second: Int) -> List<Touch> {
  proved require 0 <= first < second < @bodies.size
  claim every touch in result {
    touch.first == first
      and touch.second == second
      and close_at(@bodies, first, second, touch.approach)
  }

  (a, b) = (@bodies[first], @bodies[second])
  margin = margin_between(a, b)
  material = @obstacle_at(first).material()
  bedding_in = F64(max(@undisturbed_ticks - ticks_before_bedding_in, 0)) * tick_seconds
  feel = Feel { grip: material.grip * min(1.0 + bedding_in, 2.0), bounce: material.bounce }
  meetings(a.slab, b.slab, margin).map(meeting => Touch(@bodies, first, second, meeting, feel))
}

fn margin_between(a: Body, b: Body) -> F64 {
  least_margin + (a.top_speed() + b.top_speed()) * tick_seconds
}

fn Pile.obstacle_at(self, position: Int) -> Obstacle {
  if position < @fixtures.size {
    :fixture(@fixtures[position])
  } else {
    :tape(position - @fixtures.size)
  }
}

fn Pile.blow_of(self, touch: Touch) -> Blow {
  Blow {
    tape: touch.second - @fixtures.size,
    obstacle: @obstacle_at(touch.first),
    point: touch.point_on(@bodies),
    speed: touch.approach,
  }
}

pub fn Obstacle.material(self) -> Material {
  match self {
    :tape(_) => :case
    :fixture(fixture) => fixture.material
  }
}
