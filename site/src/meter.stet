// What the level meters show, which is a rough picture of what each ear is getting.
import ./drop { Cue }
import ./synth { share, side_of }
import ./voice { loudness_of }

pub const segments = 10

// How many milliseconds a meter takes to fall to about a third.
const fall_ms = 160.0

pub data Levels { left: Int = 0, right: Int = 0 }

// How many segments are lit at a time in a drop.
pub fn levels_at(cues: [Cue], ms: Int) -> Levels {
  var left = 0.0, right = 0.0
  for cue in cues {
    if cue.ms > ms { continue }
    peak = if cue.contact is :flap_shut(_) { 0.3 } else { loudness_of(cue.contact) }
    level = peak * (F64(cue.ms - ms) / fall_ms).exp()
    side = side_of(cue.contact.point().x)
    (left, right) = (max(left, level * share(-side)), max(right, level * share(side)))
  }

  Levels { left: lit(left), right: lit(right) }
}

fn lit(level: F64) -> Int { (level * F64(segments)).round().to_int_clamped(0, segments) }
