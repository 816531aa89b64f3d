// The page's state, and what the player can do to it.
import ./speaker { Speaker }
import ./throw { Shove, Throw, Tilt }
import ./visit { Visit, shove_ms }

pub var visit = Visit(:monday, false)
pub var aim = Throw {}

pub live can_post = @visit.phase == :aiming

pub fn set_tilt(degrees: Int) {
  @aim.tilt = degrees.clamp(-throw.steepest_tilt, throw.steepest_tilt)
}

pub fn set_shove(strength: Int) { @aim.shove = strength.clamp(1, throw.hardest_shove) }

// The sound runs on the audio clock, to the sample, and the picture follows the time that has
// passed.
pub action post() {
  skip if running

  if not @visit.post(@aim) { return }
  drop = @visit.latest_drop() else return
  Speaker.play(drop.cues(), -shove_ms)

  started = await Window.next_frame()
  while @visit.phase is :listening(_) {
    now = await Window.next_frame()
    @visit.listen_until((now - started).to_int_clamped(0, 1_000_000) - shove_ms)
  }
}
