// Groups a drop's knocks into the sounds that an ear would hear them as.
import ./bin { Material }
import ./drop { Cue }

// Knocks on one material that come this close together are heard as one sound. The width is in
// centimeters, and takes in both ends of a tape.
const blend_ms = 30
const blend_width = 20.0

// `members` has the positions of its knocks among the drop's. `speed` adds up their speeds, and
// `moment` each speed times its x. `reserved` takes in those knocks, and any that it's keeping room
// for.
pub type Sound {
  pub readonly ms: Int,
  pub readonly material: Material,
  pub readonly members: List<Int> = [],
  pub readonly speed: F64 = 0.0,
  moment: F64 = 0.0,
  reserved: Span,
}

// A sound is placed nearest to its hardest knock, so a tape that lands flat is heard at its middle.
pub fn Sound.x(self) -> F64 { @moment / @speed }

// Each knock joins the first sound that has room for it, or else starts a new one.
pub fn blended(knocks: [Cue]) -> List<Sound> {
  claim if knocks.first() is some(knock) {
    result.first() is some(sound) and is_heard_in(knock, sound.ms, sound.material)
  }

  // Every knock is part of a sound, and only of one that has its material and time.
  claim every number in 0..knocks.size {
    any sound in result { sound.members.has(number) }
  }

  claim if is_in_order(knocks) {
    every sound in result { is_true_to(sound, knocks) }
  }

  var sounds = List<Sound>()
  for number, knock in knocks {
    invariant if is_in_order(knocks) {
      every sound in sounds {
        sound.ms <= knocks[number - 1].ms and is_true_to(sound, knocks)
      }
    }

    found = sounds.find_where(sound => sound.has_room_for(knock, knocks))
    if found is none { sounds.push(Sound.at(knock)) }
    sounds[found else (sounds.size - 1)].add(number, knocks)
  }

  sounds
}

fn Sound.at(knock: Cue) -> Sound {
  Sound { ms: knock.ms, material: knock.contact.material(), reserved: Span.at(knock) }
}

fn Sound.matches(self, knock: Cue) -> Bool {
  knock.contact.material() == @material and knock.ms - @ms <= blend_ms
}

fn Sound.has_room_for(self, knock: Cue, knocks: [Cue]) -> Bool {
  @matches(knock) and @reserved.joined(@room_needed_by(knock, knocks)).is_narrow()
}

fn Sound.add(edit self, number: Int, knocks: [Cue]) {
  knock = knocks[number]
  @members.push(number)
  @speed += knock.contact.speed()
  @moment += knock.contact.speed() * knock.contact.point().x
  @reserved = @reserved.joined(@room_needed_by(knock, knocks))
}

// A knock needs room for the same tape's others too, if they could all fit. Then one that a flat
// landing sets off in the pile doesn't come between that landing's two ends.
fn Sound.room_needed_by(self, knock: Cue, knocks: [Cue]) -> Span {
  var landing = Span.at(knock)
  for other in knocks {
    if other.ms >= @ms and @matches(other) and is_same_tape(knock, other) {
      landing = landing.joined(Span.at(other))
    }
  }

  if landing.is_narrow() { landing } else { Span.at(knock) }
}

fn is_same_tape(one: Cue, other: Cue) -> Bool {
  one.contact is :blow(first) and other.contact is :blow(second) and first.tape == second.tape
}

// A stretch of the bin, from left to right.
data Span { left: F64, right: F64 }

fn Span.at(knock: Cue) -> Span {
  Span { left: knock.contact.point().x, right: knock.contact.point().x }
}

fn Span.joined(self, other: Span) -> Span {
  Span { left: min(@left, other.left), right: max(@right, other.right) }
}

fn Span.is_narrow(self) -> Bool { @right - @left <= blend_width }

pub spec fn is_in_order(knocks: [Cue]) -> Bool {
  every later, knock in knocks {
    every earlier in 0..later { knocks[earlier].ms <= knock.ms }
  }
}

pub spec fn is_heard_in(knock: Cue, ms: Int, material: Material) -> Bool {
  material == knock.contact.material() and 0 <= knock.ms - ms <= 30
}

spec fn is_true_to(sound: Sound, knocks: [Cue]) -> Bool {
  every number in sound.members {
    0 <= number < knocks.size and is_heard_in(knocks[number], sound.ms, sound.material)
  }
}
