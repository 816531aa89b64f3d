// The page's state, and what the player can do to it.
import storage
import widgets/dialog
import ./chalk
import ./drop { Thing }
import ./grip
import ./night { Night }
import ./recall
import ./replay
import ./scores { Scores }
import ./speaker { Speaker }
import ./throw { Throw }
import ./timeline { Playhead }
import ./visit { Progress, Visit, shove_ms }

// Each tab has a night of its own, so these are kept with the tab.
live progress = storage.slot("progress", Progress {}, area: :session, on.outside_change: catch_up())
live captions = storage.slot("captions", true, area: :session)

pub var visit = Visit.resume(@progress.value)
pub var aim = @visit.latest_aim() else Throw {}
pub live shows_captions = @captions.value

pub live scores = storage.slot("scores", Scores {})
pub live can_post = @visit.phase == :aiming

// The drop that's being heard or was heard last, and how far it has got. A take-back leaves none.
pub live playhead: Playhead? = match @visit.phase {
  :looking => replay.playhead
  :listening(ms) => Playhead { number: @visit.game.drops.size - 1, ms }
  :aiming if recall.playhead is not none => recall.playhead
  :aiming if @visit.has_just_taken_back() => none
  :aiming => timeline.locate(@visit.game.drops, timeline.end_of(@visit.game.drops))
}

pub live is_sounding = @visit.phase is :listening(_) or replay.mode == :playing or recall.is_playing

pub fn toggle_captions() { @captions.set(not @shows_captions) }

pub fn set_tilt(degrees: Int) {
  @aim.tilt = degrees.clamp(-throw.steepest_tilt, throw.steepest_tilt)
}

pub fn set_shove(strength: Int) { @aim.shove = strength.clamp(1, throw.hardest_shove) }

// The sound runs on the audio clock, to the sample, and the picture follows the time that has
// passed.
pub action post(thing: Thing) {
  skip if running

  is_taken = match thing {
    :tape => @visit.post(@aim)
    :coin => @visit.drop_coin(@aim)
  }

  if not is_taken { return }
  @progress.set(@visit.progress())
  grip.forget()
  recall.cut_off()
  drop = @visit.latest_drop() else return
  speaker.play_drop(drop, -shove_ms)

  await follow_clock(shove_ms + drop.duration_ms(), ms => @visit.listen_until(ms - shove_ms))
  if @visit.phase == :looking {
    note_score()
    replay.begin()
  }
}

pub fn take_back() {
  if not @visit.take_back(@aim) { return }
  @progress.set(@visit.progress())
  grip.forget()
  recall.cut_off()

  // The latest drop may still be ringing.
  Speaker.hush()
}

task resume_finished_night { show_any_ending() }

// The page may have been left as the last tape fell. The replay waits to be asked for, since a
// browser allows no sound until then.
fn show_any_ending() {
  if @visit.phase == :looking {
    note_score()
    replay.seek(replay.end_ms)
  }
}

// Back and Forward can return to a page that the browser kept just as it was left, though the night
// has gone on in another page of this tab.
fn catch_up() {
  choose_night.stop()
  stop_everything()
  @visit = Visit.resume(@progress.value)
  @aim = @visit.latest_aim() else Throw {}
  show_any_ending()
}

fn stop_everything() {
  post.stop()
  recall.cut_off()
  replay.pause()
  chalk.forget()
  grip.forget()
}

fn note_score() {
  (night, returned) = (@visit.night, @visit.game.in_bin())
  @scores.change(it => it.note(night, returned))
}

// Starts a night afresh. If one is under way, this asks first.
pub action choose_night(night: Night) {
  skip if running

  if @visit.is_under_way() and not await will_walk_away() { return }

  stop_everything()
  chalk.wipe()
  @visit = Visit(night, Random.below(2) == 1)
  @progress.set(@visit.progress())
  @aim = Throw {}
  Window.focus("post")
  Window.scroll_into_view("wall")
}

fn will_walk_away() -> Bool {
  detail = "You'll start again with twenty tapes and five coins, and won't see this pile."
  await dialog.confirm("Walk away?", detail: detail, accept: "Walk away", decline: "Stay")
}

// Calls `show` at each frame with the milliseconds that have passed, and last of all with `length`.
// A hidden tab has no frames, but its sound plays on, so this catches up when it's shown again.
pub fn follow_clock(length: Int, show: fn(Int)) {
  started = await Window.next_frame()
  loop {
    passed = (await Window.next_frame() - started).to_int_clamped(0, max(length, 0))
    show(passed)
    if passed >= length { return }
  }
}
