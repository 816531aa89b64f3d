// The state of the replay that's shown once the wall has turned transparent.
import ./frame_clock { follow_clock }
import ./game { coin_count, count_of, tape_count }
import ./session
import ./speaker { Speaker }
import ./timeline

// How long the finished pile is shown for, and how long it then takes to wind back.
const first_look = 2.5s
const rewind_ms = 1200

pub type Mode = paused | rewinding | playing

pub var mode = Mode.paused
pub var position_ms = 0

pub live end_ms = timeline.end_of(session.visit.game.drops)
pub live playhead = timeline.locate(session.visit.game.drops, @position_ms)
pub live is_at_end = @position_ms >= @end_ms

// The counts wind back with the picture.
live drops_shown = if @playhead is some(playhead) { playhead.number + 1 } else { 0 }
pub live in_bin = count_of(:tape, session.visit.game.drops[..@drops_shown])
pub live in_hand = tape_count - @in_bin
pub live coins_left = coin_count - count_of(:coin, session.visit.game.drops[..@drops_shown])

// Shows how the night ended, winds back to the empty bin, and plays.
pub action begin() {
  restart if running

  (@mode, @position_ms) = (:paused, @end_ms)
  await sleep(first_look)

  // A hidden tab has no frames, so this keeps the sound from starting without its picture.
  _ = await Window.next_frame()
  if not Window.matches_media("(prefers-reduced-motion: reduce)") {
    @mode = :rewinding
    await follow_clock(rewind_ms, ms => @position_ms = @end_ms * (rewind_ms - ms) / rewind_ms)
  }

  @position_ms = 0
  run()
}

// Each drop's sound is started as its picture is, so the two can't drift apart over a long replay.
action run() {
  restart if running

  @mode = :playing
  while not @is_at_end {
    from = @playhead else break
    drop = session.visit.game.drops[from.number]
    start = @position_ms
    speaker.play_drop(drop, from.ms)
    await follow_clock(drop.duration_ms() - from.ms, ms => @position_ms = start + ms)
    @position_ms = min(@position_ms + 1, @end_ms)
  }

  @mode = :paused
}

// Stops the picture, and leaves the sound to the caller.
pub fn stop() {
  begin.stop()
  run.stop()
  @mode = :paused
}

fn pause() {
  stop()
  Speaker.hush()
}

pub fn play_or_pause() {
  was_moving = @mode != :paused
  pause()
  if was_moving { return }
  if @is_at_end { @position_ms = 0 }
  run()
}

pub fn seek(ms: Int) {
  pause()
  @position_ms = ms.clamp(0, @end_ms)
}

// Plays from the start of an earlier or a later tape or coin. After the last, it stops at the end.
pub fn skip_drops(count: Int) {
  from = @playhead else return
  seek(timeline.start_after(session.visit.game.drops, from.number, count))
  run()
}
