// The night that this tab is on, and the moves that change it.
import storage
import widgets/dialog
import ./aim
import ./bests
import ./chalk
import ./frame_clock { follow_clock }
import ./grip
import ./night { Night }
import ./recall
import ./replay
import ./speaker { Speaker }
import ./visit { Progress, Visit, shove_ms }

// Each tab has a night of its own, so this is kept with the tab.
live progress = storage.slot("progress", Progress {}, area: :session, on.outside_change: catch_up())

pub var visit = Visit.resume(@progress.value)
pub live can_post = @visit.phase == :aiming

pub fn post_tape() {
  if not @visit.post(aim.current) { return }
  after_move()
  follow_drop()
}

pub fn spend_coin() {
  if not @visit.drop_coin(aim.current) { return }
  after_move()
  follow_drop()
}

pub fn take_back() {
  if not @visit.take_back(aim.current) { return }
  after_move()

  // The latest drop rings on under a new tape or coin, but a take-back is silent.
  Speaker.hush()
}

// Any move that isn't refused is saved, and ends a drag or an entry that's playing.
fn after_move() {
  save()
  grip.forget()
  recall.cut_off()
}

fn save() { @progress.set(@visit.progress()) }

// The sound runs on the audio clock, to the sample, and the picture follows the time that has
// passed.
action follow_drop() {
  restart if running

  drop = @visit.latest_drop() else return
  speaker.play_drop(drop, -shove_ms)
  await follow_clock(shove_ms + drop.duration_ms(), ms => @visit.listen_until(ms - shove_ms))
  if @visit.phase == :looking {
    note_score()
    replay.begin()
  }
}

fn note_score() { bests.note(@visit.night, @visit.game.in_bin()) }

// Starts a night afresh. If one is under way, this asks first.
pub action choose_night(night: Night) {
  skip if running

  if @visit.is_under_way() and not await will_walk_away() { return }

  switch_to(Progress { night, is_mirrored: Random.below(2) == 1 })
  chalk.wipe()
  save()
  Window.focus("post")
  Window.scroll_into_view("wall")
}

fn will_walk_away() -> Bool {
  detail = "You'll start again with twenty tapes and five coins, and won't see this pile."
  await dialog.confirm("Walk away?", detail: detail, accept: "Walk away", decline: "Stay")
}

// Back and Forward can return to a page that the browser kept just as it was left, though the night
// has gone on in another page of this tab. That page has saved it, and its chalk too.
fn catch_up() {
  choose_night.stop()
  switch_to(@progress.value)
}

// Leaves this visit for another. Nothing that was begun in this one goes on, or is heard.
fn switch_to(other: Progress) {
  follow_drop.stop()
  recall.cut_off()
  replay.stop()
  Speaker.hush()
  chalk.forget()
  grip.forget()

  @visit = Visit.resume(other)
  aim.reset()
  show_any_ending()
}

task resume_finished_night { show_any_ending() }

// The page may have been left as the last tape fell. The replay waits to be asked for, since a
// browser allows no sound until then.
fn show_any_ending() {
  if @visit.phase == :looking {
    note_score()
    replay.seek(replay.end_ms)
  }
}
