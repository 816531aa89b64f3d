import ./bin
import ./drop { Drop }
import ./helpers { play }
import ./night { Night }
import ./throw { Throw }

// Whether, by its sounds and its pictures, a drop has nothing left to wait for at this time.
fn is_idle(drop: Drop, ms: Int) -> Bool {
  if ms < 3000 or drop.cues().any(cue => ms - 3000 < cue.ms <= ms) { return false }
  for earlier in ms - 200..ms by tick_ms {
    for number, tape in drop.frame_at(earlier).tapes {
      for i, corner in drop.frame_at(ms).tapes[number].corners() {
        if (corner - tape.corners()[i]).length() > 0.2 { return false }
      }
    }
  }

  true
}

fn has_tape_yet_to_clear(drop: Drop, ms: Int) -> Bool {
  for number, tape in drop.frame_at(ms).tapes {
    is_clear_later =
      drop.frames[ms / tick_ms..].any(frame => not frame.tapes[number].overlaps(bin.flap_space))
    if tape.overlaps(bin.flap_space) and is_clear_later { return true }
  }

  false
}

fn expect_no_idle_wait(drop: Drop) {
  for ms in 0..drop.duration_ms() - 500 by tick_ms {
    expect not is_idle(drop, ms) or has_tape_yet_to_clear(drop, ms)
  }
}

// Many of these land on end, and rock there in silence.
test "no first tape keeps the player waiting for nothing" {
  for tilt in 0..=30 {
    for shove in 1..=10 {
      expect_no_idle_wait(play(:monday, [Throw { tilt, shove }]).drops[0])
    }
  }
}

test "nor does any later one" (night: Night, is_mirrored: Bool, throws: [Throw; 12]) {
  set_time_limit(120s)
  for drop in play(night, throws, is_mirrored: is_mirrored).drops { expect_no_idle_wait(drop) }
}
