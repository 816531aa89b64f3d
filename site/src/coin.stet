// A coin, and how it falls through a pile that it never moves.
import ./pile { Obstacle, Pile, gravity, is_in_bin, tick_seconds }
import ./slab { Slab, Vector }
import ./throw { Throw, tape_thickness }

pub const coin_radius = tape_thickness / 2.0

// A coin meets whatever it's closing on from within this many centimeters. It goes less far than
// that in a step, so it can't clip a corner between one step and the next.
const reach = 0.02
const steps_in_a_tick = 50

// A coin met something, having closed on it at `speed`. If it didn't land, it glanced off.
pub data Clink { obstacle: Obstacle, point: Vector, speed: F64, is_landing: Bool }

pub type Coin {
  pub readonly center: Vector,
  velocity: Vector,
  pub readonly has_landed: Bool = false,
}

pub fn Coin.new(throw: Throw) -> Coin {
  tape = throw.tape()
  Coin { center: tape.slab.center, velocity: tape.velocity }
}

// Moves the coin on by one tick, and returns what it met. It gains speed just as a tape does.
pub fn Coin.tick(edit self, pile: Pile) -> List<Clink> {
  claim every clink in result {
    is_in_bin(clink.obstacle, pile.fixtures) and clink.speed > 0.0
  }

  // It lands once, and after that it's silent.
  claim if old @has_landed { result.is_empty() and @has_landed }
  claim result.count(clink => clink.is_landing)
    == (if @has_landed == old @has_landed { 0 } else { 1 })

  if @has_landed { return [] }
  @velocity.y += gravity * tick_seconds
  var clinks = List<Clink>()
  for _ in 0..steps_in_a_tick {
    @center += @velocity * (tick_seconds / F64(steps_in_a_tick))
    clink = @clink_in(pile) else continue
    clinks.push(clink)
    if clink.is_landing {
      @has_landed = true
      break
    }

    @velocity.x /= -3.0
  }

  clinks
}

fn Coin.clink_in(self, pile: Pile) -> Clink? {
  for fixture in pile.fixtures {
    (point, speed) = @meeting(fixture.slab) else continue
    return Clink {
      obstacle: :fixture(fixture),
      point,
      speed,
      is_landing: not fixture.is_side_wall(),
    }
  }

  for number, tape in pile.tapes() {
    (point, speed) = @meeting(tape.slab) else continue
    return Clink { obstacle: :tape(number), point, speed, is_landing: true }
  }

  none
}

// Where the coin meets a slab, and how fast it's closing on it.
fn Coin.meeting(self, slab: Slab) -> (Vector, F64)? {
  if slab.distance_to(@center) > coin_radius + reach { return none }
  point = slab.point_at(slab.nearest_spot(@center))
  toward = point - @center
  speed = @velocity.dot(toward) / toward.length()
  if speed > 0.0 { (point, speed) } else { none }
}
