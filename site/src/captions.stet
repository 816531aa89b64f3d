// Puts a drop's sounds into words, for anyone who can't hear them or is still learning to. A
// caption says only what an ear could tell: when, what, and roughly where.
import ./bin { Material }
import ./blend { Sound, blended, is_heard_in, is_in_order }
import ./drop { Cue }

// After the first sound, one that's gentler than this isn't worth a caption, unless it's the
// hardest.
const least_notable_speed = 20.0
const most_captions = 4

pub table Place | label: Str {
  far_left      | "far left"
  left          | "left"
  middle        | "middle"
  right         | "right"
  far_right     | "far right"
}

pub type Cause = knock | coin_glance | coin_landing

// `ms` is the time in the drop, and `delay_ms` is how long that is after the flap shut.
// `is_hardest` marks the caption of a tape's hardest knock.
pub data Caption {
  ms: Int,
  delay_ms: Int,
  cause: Cause,
  material: Material,
  place: Place,
  is_hardest: Bool = false,
}

fn Caption.new(ms: Int, shut_ms: Int, cause: Cause, material: Material, x: F64) -> Caption {
  Caption { ms, delay_ms: max(ms - shut_ms, 0), cause, material, place: place_at(x) }
}

table sound_of(material: Material) -> Str {
  :flap   => "flap snaps"
  :wall   => "steel rings"
  :floor  => "floor booms"
  :carton => "cardboard thuds"
  :case   => "plastic clacks"
}

table surface_of(material: Material) -> Str {
  :flap or :wall => "steel"
  :floor         => "the floor"
  :carton        => "cardboard"
  :case          => "plastic"
}

pub fn Caption.words(self) -> Text {
  sound: Text = match @cause {
    :knock => sound_of(@material)
    :coin_glance => "coin glances off {surface_of(@material)}"
    :coin_landing => "coin lands on {surface_of(@material)}"
  }

  "{(F64(@delay_ms) / 1000.0).to_fixed(2)} s: {sound}, {@place.label}"
}

pub fn captions_of(cues: [Cue]) -> List<Caption> {
  shut_ms = cues.first_where(cue => cue.contact is :flap_shut(_))?.ms else 0
  knocks = cues.filter(cue => cue.contact is :blow(_))
  knock_captions(knocks, shut_ms) + cues.filter_map(cue => coin_caption(cue, shut_ms))
}

// Each of a coin's contacts has a caption, however gentle it is or like the last.
fn coin_caption(cue: Cue, shut_ms: Int) -> Caption? {
  :clink(clink) = cue.contact else return none
  cause: Cause = if clink.is_landing { :coin_landing } else { :coin_glance }
  Caption(cue.ms, shut_ms, cause, clink.obstacle.material(), clink.point.x)
}

fn knock_captions(knocks: [Cue], shut_ms: Int) -> List<Caption> {
  claim result.size <= 4

  // The first knock and the hardest always have a caption of their material, at their time.
  claim if knocks.first() is some(knock) {
    result.first() is some(caption) and is_heard_in(knock, caption.ms, caption.material)
  }

  claim every number, knock in knocks {
    if is_in_order(knocks) and closed_fastest(knocks, number) {
      any caption in result { is_heard_in(knock, caption.ms, caption.material) }
    }
  }

  hardest = find_hardest(knocks)
  captions = notable(blended(knocks), hardest).map(sound => {
    caption = Caption(sound.ms, shut_ms, :knock, sound.material, sound.x())
    Caption { ..caption, is_hardest: includes(sound, hardest) }
  })

  cut_to_fit(captions)
}

// Of equally hard knocks, this finds the earliest.
fn find_hardest(knocks: [Cue]) -> Int? {
  knocks.find_where(knock => knocks.all(other => other.contact.speed() <= knock.contact.speed()))
}

fn includes(sound: Sound, knock: Int?) -> Bool { knock is some(it) and sound.members.has(it) }

// The first sound, the one that has the hardest knock, and any other that's loud enough and new.
fn notable(sounds: [Sound], hardest: Int?) -> List<Sound> {
  claim identical(result.first(), sounds.first())
  claim identical(
    result.first_where(sound => includes(sound, hardest)),
    sounds.first_where(sound => includes(sound, hardest)),
  )

  var chosen = List<Sound>()
  for sound in sounds {
    is_needed = chosen.is_empty() or includes(sound, hardest)
    is_new = not chosen.any(other => is_like(sound, other))
    if is_needed or (is_new and sound.speed >= least_notable_speed) { chosen.push(sound) }
  }

  chosen
}

fn is_like(one: Sound, other: Sound) -> Bool {
  one.material == other.material and place_at(one.x()) == place_at(other.x())
}

// Keeps the earliest captions, though the last of those makes room for the hardest.
fn cut_to_fit(take captions: List<Caption>) -> List<Caption> {
  if captions.find_where(caption => caption.is_hardest) is some(at) and at >= most_captions {
    captions.swap(most_captions - 1, at)
  }

  captions.truncate(most_captions)
  captions
}

// Of equally hard knocks, the earliest counts.
spec fn closed_fastest(knocks: [Cue], number: Int) -> Bool {
  speed = knocks[number].contact.speed()
  every other, knock in knocks {
    if other < number { knock.contact.speed() < speed } else { knock.contact.speed() <= speed }
  }
}

// The bin is cut into fifths.
fn place_at(x: F64) -> Place {
  Place.all[((x / bin.half_width + 1.0) * 2.5).floor().to_int_clamped(0, 4)]
}
