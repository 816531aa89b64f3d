// A lull is a moment in a drop when there's nothing left to wait for: three seconds have passed
// with no sound, and no tape is falling or toppling.
import ./frame { Frame }
import ./pile { overlaps_flap, tick_ms }

const silent_ticks = 600

// A tape that has gone no further than this, in centimeters, over this many ticks is only swaying.
const widest_sway = 0.2
const watched_ticks = 40

// Whether the last of these frames is a lull. It shares no limit with `ends_in_lull`, so that one
// slip can't change both.
pub spec fn is_lull(frames: [Frame]) -> Bool {
  opaque
  now = frames.size - 1
  now * tick_ms >= 3000 and every tick, frame in frames {
    ms_ago = (now - tick) * tick_ms
    (ms_ago >= 3000 or frame.contacts.is_empty())
      and (ms_ago > 200 or frame.is_within(0.2, frames[now]))
  }
}

pub spec fn is_blocking(frame: Frame, number: Int) -> Bool {
  0 <= number < frame.tapes.size and overlaps_flap(frame.tapes[number])
}

pub spec fn is_blocked(frame: Frame) -> Bool {
  any number in 0..frame.tapes.size { is_blocking(frame, number) }
}

// Whether a tape that's in the flap's way at this tick is clear of it at a later one.
pub spec fn slips_clear(frames: [Frame], tick: Int) -> Bool {
  any number in 0..frames[tick].tapes.size {
    is_blocking(frames[tick], number)
      and any later in tick..frames.size { not is_blocking(frames[later], number) }
  }
}

pub fn ends_in_lull(frames: [Frame]) -> Bool {
  claim result == is_lull(frames)

  now = frames.size - 1
  now >= silent_ticks
    and frames[frames.size - silent_ticks..].all(frame => frame.contacts.is_empty())
    and frames[now - watched_ticks..].all(frame => frame.is_within(widest_sway, frames[now]))
}
