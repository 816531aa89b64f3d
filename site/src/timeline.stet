// The replay's timeline, on which a night's drops are laid end to end.
import ./drop { Drop }

// A time within one of the drops.
pub data Playhead { number: Int, ms: Int }

// A drop takes one more millisecond than it lasts, so that its last frame has a time of its own.
fn span_of(drop: Frozen<Drop>) -> Int { drop.duration_ms() + 1 }

pub fn start_of(drops: [Frozen<Drop>], number: Int) -> Int {
  drops[..number.clamp(0, drops.size)].sum(span_of)
}

pub fn end_of(drops: [Frozen<Drop>]) -> Int { max(start_of(drops, drops.size) - 1, 0) }

// A time before the first drop or after the last is taken to be at that end.
pub fn locate(drops: [Frozen<Drop>], ms: Int) -> Playhead? {
  claim (result is none) == drops.is_empty()
  claim if result is some(playhead) {
    drops.get(playhead.number) is some(drop) and 0 <= playhead.ms <= drop.duration_ms()
  }

  var left = max(ms, 0)
  for number, drop in drops {
    if left < span_of(drop) or number == drops.size - 1 {
      return Playhead { number, ms: min(left, drop.duration_ms()) }
    }

    left -= span_of(drop)
  }

  none
}
