// One instant in the bin: where everything is, and what has just hit what. The pictures and the
// sounds are both made from frames, so they can't disagree.
import ./bin { Fixture, Material }
import ./coin { Clink, coin_radius }
import ./flap
import ./pile { Blow, Obstacle, is_in_bin }
import ./slab { Slab, Vector }

// Two things are in contact at a point if each is within 3 mm of it. They met at some moment in the
// tick, and a corner that only grazed another may have slid that far by the end of it.
const touching_distance = 0.3

// A tape that closes on something more slowly than this, in centimeters a second, is only leaning.
// A coin never leans, so it's heard however lightly it grazes.
pub const least_audible_speed = 4.0

pub type Contact = flap_shut(speed: F64) | blow(Blow) | clink(Clink)

pub fn Contact.point(self) -> Vector {
  match self {
    :flap_shut(_) => flap.lip
    :blow(blow) => blow.point
    :clink(clink) => clink.point
  }
}

pub fn Contact.speed(self) -> F64 {
  match self {
    :flap_shut(speed) => speed
    :blow(blow) => blow.speed
    :clink(clink) => clink.speed
  }
}

pub fn Contact.material(self) -> Material {
  match self {
    :flap_shut(_) => :flap
    :blow(blow) => blow.obstacle.material()
    :clink(clink) => clink.obstacle.material()
  }
}

// `coin` is where the middle of a coin is, if there's one in the bin.
pub type Frame {
  pub readonly tapes: List<Slab>,
  pub readonly coin: Vector?,
  pub readonly flap_opening: F64,
  pub readonly contacts: List<Contact>,
}
  // No frame can hold a contact between things that aren't touching in it, at that very point.
  claim every contact in @contacts { is_touching(contact, @tapes, @coin, @flap_opening) }

// A frame doesn't know the bin, so it's the game that claims this of each of its frames.
pub spec fn strikes_only(frame: Frame, fixtures: [Fixture]) -> Bool {
  every contact in frame.contacts {
    match contact {
      :flap_shut(_) => true
      :blow(blow) => is_in_bin(blow.obstacle, fixtures)
      :clink(clink) => is_in_bin(clink.obstacle, fixtures)
    }
  }
}

// This shares no code and no limit with `is_real`, so that one slip can't change both.
spec fn is_touching(contact: Contact, tapes: [Slab], coin: Vector?, flap_opening: F64) -> Bool {
  match contact {
    :flap_shut(_) => flap_opening == 0.0
    :blow(Blow { tape, obstacle, point, .. }) => 0 <= tape < tapes.size
      and tapes[tape].distance_to(point) <= 0.3
      and match obstacle {
        :tape(other) =>
          0 <= other < tapes.size and other != tape and tapes[other].distance_to(point) <= 0.3
        :fixture(fixture) => fixture.slab.distance_to(point) <= 0.3
      }
    // A coin's rim is 1.6 cm from its middle.
    :clink(Clink { obstacle, point, .. }) => coin is some(center)
      and ((point - center).length() - 1.6).abs() <= 0.3
      and match obstacle {
        :tape(number) => 0 <= number < tapes.size and tapes[number].distance_to(point) <= 0.3
        :fixture(fixture) => fixture.slab.distance_to(point) <= 0.3
      }
  }
}

// The physics proposes contacts, and the frame keeps those that are real and can be heard.
pub fn Frame.new(
  take tapes: List<Slab>,
  flap_opening: F64,
  proposed: [Contact],
  coin: Vector? = none,
) -> Frame {
  claim identical(result.tapes, tapes) and identical(result.flap_opening, flap_opening)
  claim identical(result.coin, coin)

  // Nothing is added, and nothing that's real and can be heard is left out.
  claim every kept in result.contacts {
    any contact in proposed { identical(contact, kept) }
  }

  claim every contact in proposed {
    if (contact is :clink(_) or contact.speed() >= 4.0)
        and is_touching(contact, tapes, coin, flap_opening) {
      any kept in result.contacts { identical(contact, kept) }
    }
  }

  contacts =
    proposed.filter(contact => is_audible(contact) and is_real(contact, tapes, coin, flap_opening))
  Frame { tapes, coin, flap_opening, contacts }
}

// Whether every part of every tape is within this distance of where it is in the other frame. No
// part of a tape goes further than its corners do.
pub fn Frame.is_within(self, distance: F64, other: Frame) -> Bool {
  claim never panics

  if @tapes.size != other.tapes.size { return false }
  for number, tape in @tapes {
    there = other.tapes[number].corners()
    for i, corner in tape.corners() {
      if not ((there[i] - corner).length() <= distance) { return false }
    }
  }

  true
}

fn is_audible(contact: Contact) -> Bool {
  contact is :clink(_) or contact.speed() >= least_audible_speed
}

fn is_real(contact: Contact, tapes: [Slab], coin: Vector?, flap_opening: F64) -> Bool {
  match contact {
    :flap_shut(_) => flap_opening == 0.0
    :blow(blow) => blow.obstacle != :tape(blow.tape)
      and is_on(:tape(blow.tape), blow.point, tapes)
      and is_on(blow.obstacle, blow.point, tapes)
    :clink(clink) => coin is some(center)
      and ((clink.point - center).length() - coin_radius).abs() <= touching_distance
      and is_on(clink.obstacle, clink.point, tapes)
  }
}

fn is_on(obstacle: Obstacle, point: Vector, tapes: [Slab]) -> Bool {
  match obstacle {
    :tape(number) =>
      tapes.get(number) is some(tape) and tape.distance_to(point) <= touching_distance
    :fixture(fixture) => fixture.slab.distance_to(point) <= touching_distance
  }
}
