// Hearing a tape or a coin again, while the wall is still solid. It only ever reads the visit.
import ./frame_clock { follow_clock }
import ./session
import ./speaker { Speaker }
import ./timeline { Playhead }

// The drop that was chosen last, and how far it has got. It's kept after the drop's end, since
// steel rings on and the captions stay up.
pub var playhead: Playhead? = none

pub live is_playing = play.running
pub live can_hear = session.visit.phase == :aiming

pub fn hear(number: Int) {
  if @can_hear and 0 <= number < session.visit.ended_drops().size { play(number) }
}

pub fn hear_latest() { hear(session.visit.ended_drops().size - 1) }

action play(number: Int) {
  restart if running

  drop = session.visit.game.drops[number]
  Speaker.hush()
  speaker.play_drop(drop, 0)
  @playhead = Playhead { number, ms: 0 }
  await follow_clock(drop.duration_ms(), ms => @playhead = Playhead { number, ms })
}

// If nothing has been chosen, this leaves the last real drop to ring on.
pub fn cut_off() {
  if @playhead.take() is none { return }
  play.stop()
  Speaker.hush()
}
