// The replay's timeline, on which a night's drops are laid end to end. A coin that isn't replayed
// keeps its number, but takes no time.
import ./drop { Drop }

// A time within one of the drops.
pub data Playhead { number: Int, ms: Int }

// A drop takes one more millisecond than it lasts, so that its last frame has a time of its own.
fn span_of(drop: Frozen<Drop>) -> Int {
  if drop.is_replayed { drop.duration_ms() + 1 } else { 0 }
}

pub fn start_of(drops: [Frozen<Drop>], number: Int) -> Int {
  drops[..number.clamp(0, drops.size)].sum(span_of)
}

pub fn end_of(drops: [Frozen<Drop>]) -> Int { max(start_of(drops, drops.size) - 1, 0) }

// The start of the drop that's replayed `count` after this one, or before it if that's negative.
pub fn start_after(drops: [Frozen<Drop>], number: Int, count: Int) -> Int {
  replayed = drops.filter(drop => drop.is_replayed)
  start_of(replayed, drops[..number].count(drop => drop.is_replayed) + count)
}

// A time before the first drop or after the last is taken to be at that end.
pub fn locate(drops: [Frozen<Drop>], ms: Int) -> Playhead? {
  claim (result is none) == not drops.any(drop => drop.is_replayed)
  claim if result is some(playhead) {
    drops.get(playhead.number) is some(drop)
      and drop.is_replayed
      and 0 <= playhead.ms <= drop.duration_ms()
  }

  last = try drops.find_last_where(drop => drop.is_replayed)
  var left = max(ms, 0)
  for number, drop in drops {
    if left < span_of(drop) or number == last {
      return Playhead { number, ms: min(left, drop.duration_ms()) }
    }

    left -= span_of(drop)
  }

  none
}
