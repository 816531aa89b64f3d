// Puts a drop's sounds into words, for anyone who can't hear them or is still learning to. A
// caption says only what an ear could tell: when, what, and roughly where.
import ./bin { Material }
import ./drop { Cue }

// Contacts on one material that come this close together are heard as one sound. The width is in
// centimeters, and takes in both ends of a tape.
const blend_ms = 30
const blend_width = 20.0

// After the first sound, one that's gentler than this isn't worth a caption, unless it's the
// hardest.
const least_notable_speed = 20.0
const most_captions = 4

pub table Place | label: Str {
  far_left      | "far left"
  left          | "left"
  middle        | "middle"
  right         | "right"
  far_right     | "far right"
}

pub type Cause = knock | coin_glance | coin_landing

// `ms` is the time in the drop, and `delay_ms` is how long that is after the flap shut.
// `is_hardest` marks the caption of a tape's hardest knock.
pub data Caption {
  ms: Int,
  delay_ms: Int,
  cause: Cause,
  material: Material,
  place: Place,
  is_hardest: Bool = false,
}

table sound_of(material: Material) -> Str {
  :flap   => "flap snaps"
  :wall   => "steel rings"
  :floor  => "floor booms"
  :carton => "cardboard thuds"
  :case   => "plastic clacks"
}

table surface_of(material: Material) -> Str {
  :flap or :wall => "steel"
  :floor         => "the floor"
  :carton        => "cardboard"
  :case          => "plastic"
}

pub fn Caption.words(self) -> Text {
  sound: Text = match @cause {
    :knock => sound_of(@material)
    :coin_glance => "coin glances off {surface_of(@material)}"
    :coin_landing => "coin lands on {surface_of(@material)}"
  }

  "{(F64(@delay_ms) / 1000.0).to_fixed(2)} s: {sound}, {@place.label}"
}

pub fn captions_of(cues: [Cue]) -> List<Caption> {
  shut_ms = cues.first_where(cue => cue.contact is :flap_shut(_))?.ms else 0
  knocks = cues.filter(cue => cue.contact is :blow(_))
  knock_captions(knocks, shut_ms) + cues.filter_map(cue => coin_caption(cue, shut_ms))
}

// Each of a coin's contacts has a caption, however gentle it is or like the last.
fn coin_caption(cue: Cue, shut_ms: Int) -> Caption? {
  :clink(clink) = cue.contact else return none
  Caption {
    ms: cue.ms,
    delay_ms: max(cue.ms - shut_ms, 0),
    cause: if clink.is_landing { :coin_landing } else { :coin_glance },
    material: clink.obstacle.material(),
    place: place_at(clink.point.x),
  }
}

fn knock_captions(knocks: [Cue], shut_ms: Int) -> List<Caption> {
  claim result.size <= 4

  // The first knock and the hardest always have a caption of their material, at their time.
  claim if knocks.first() is some(knock) {
    result.first() is some(caption) and is_heard_in(knock, caption.ms, caption.material)
  }

  claim every number, knock in knocks {
    if is_in_order(knocks) and is_hardest(knocks, number) {
      any caption in result { is_heard_in(knock, caption.ms, caption.material) }
    }
  }

  var captions = List<Caption>()
  sounds = blended(knocks)
  for done, sound in sounds {
    invariant if done > 0 {
      captions[0].ms == sounds[0].ms and captions[0].material == sounds[0].material
    }

    invariant every caption in captions {
      if caption.is_hardest {
        any other in sounds {
          other.is_hardest and other.ms == caption.ms and other.material == caption.material
        }
      }
    }

    invariant if sounds[..done].any(it => it.is_hardest) { captions.any(it => it.is_hardest) }

    place = place_at(sound.moment / sound.speed)
    is_new = not captions.any(other => other.material == sound.material and other.place == place)
    if captions.is_empty() or sound.is_hardest or (is_new and sound.speed >= least_notable_speed) {
      // The latest of the others makes room for the hardest.
      if sound.is_hardest { captions.truncate(most_captions - 1) }
      if captions.size == most_captions { continue }
      captions.push(Caption {
        ms: sound.ms,
        delay_ms: max(sound.ms - shut_ms, 0),
        cause: :knock,
        material: sound.material,
        place,
        is_hardest: sound.is_hardest,
      })
    }
  }

  captions
}

spec fn is_in_order(knocks: [Cue]) -> Bool {
  every later, knock in knocks {
    every earlier in 0..later { knocks[earlier].ms <= knock.ms }
  }
}

// Of equally hard knocks, the earliest counts.
spec fn is_hardest(knocks: [Cue], number: Int) -> Bool {
  speed = knocks[number].contact.speed()
  every other, knock in knocks {
    if other < number { knock.contact.speed() < speed } else { knock.contact.speed() <= speed }
  }
}

spec fn is_heard_in(knock: Cue, ms: Int, material: Material) -> Bool {
  material == knock.contact.material() and 0 <= knock.ms - ms <= 30
}

// `speed` adds up the contacts' speeds, and `moment` each speed times its x. So a sound is placed
// nearest to its hardest contact, and a tape that lands flat is heard at its middle.
data Sound {
  ms: Int,
  material: Material,
  span: Span,
  speed: F64 = 0.0,
  moment: F64 = 0.0,
  is_hardest: Bool = false,
}

// A stretch of the bin, from left to right.
data Span { left: F64, right: F64 }

fn Span.at(cue: Cue) -> Span {
  Span { left: cue.contact.point().x, right: cue.contact.point().x }
}

fn Span.joined(self, other: Span) -> Span {
  Span { left: min(@left, other.left), right: max(@right, other.right) }
}

fn Span.is_narrow(self) -> Bool { @right - @left <= blend_width }

fn Sound.could_include(self, cue: Cue) -> Bool {
  cue.contact.material() == @material and cue.ms - @ms <= blend_ms
}

// How wide the sound would be with this knock. It leaves room for the same tape's other knocks, so
// that one which a flat landing sets off in the pile doesn't come between that landing's two ends.
fn Sound.span_with(self, cue: Cue, cues: [Cue]) -> Span {
  var landing = Span.at(cue)
  for other in cues {
    if other.ms >= @ms and @could_include(other) and is_same_tape(cue, other) {
      landing = landing.joined(Span.at(other))
    }
  }

  @span.joined(if landing.is_narrow() { landing } else { Span.at(cue) })
}

fn is_same_tape(one: Cue, other: Cue) -> Bool {
  one.contact is :blow(first) and other.contact is :blow(second) and first.tape == second.tape
}

fn blended(cues: [Cue]) -> List<Sound> {
  claim if cues.first() is some(cue) {
    result.first() is some(sound) and is_heard_in(cue, sound.ms, sound.material)
  }

  claim every number, cue in cues {
    if is_in_order(cues) and is_hardest(cues, number) {
      result.any(sound => sound.is_hardest) and every sound in result {
        if sound.is_hardest { is_heard_in(cue, sound.ms, sound.material) }
      }
    }
  }

  hardest = cues.find_where(cue => cues.all(other => other.contact.speed() <= cue.contact.speed()))
  var sounds = List<Sound>()
  for number, cue in cues {
    invariant sounds.is_empty() == (number == 0)
    invariant if is_in_order(cues) {
      every sound in sounds { sound.ms <= cues[number - 1].ms }
    }

    invariant if hardest is some(it) and is_in_order(cues) {
      (it >= number or sounds.any(sound => sound.is_hardest)) and every sound in sounds {
        if sound.is_hardest { is_heard_in(cues[it], sound.ms, sound.material) }
      }
    }

    material = cue.contact.material()
    found = sounds.find_where(
      sound => sound.could_include(cue) and sound.span_with(cue, cues).is_narrow()
    )
    if found is none {
      sounds.push(Sound { ms: cue.ms, material, span: Span.at(cue) })
    }

    edit sound = sounds[found else (sounds.size - 1)]
    sound.span = sound.span_with(cue, cues)
    sound.speed += cue.contact.speed()
    sound.moment += cue.contact.speed() * cue.contact.point().x
    if number == hardest { sound.is_hardest = true }
  }

  sounds
}

// The bin is cut into fifths.
fn place_at(x: F64) -> Place {
  Place.all[((x / bin.half_width + 1.0) * 2.5).floor().to_int_clamped(0, 4)]
}
