// The page's state, and what the player can do to it.
import storage
import widgets/dialog
import ./aim
import ./bests
import ./chalk
import ./drop { Thing }
import ./frame_clock { follow_clock }
import ./grip
import ./night { Night }
import ./recall
import ./replay
import ./speaker { Speaker }
import ./visit { Progress, Visit, shove_ms }

// Each tab has a night of its own, so this is kept with the tab.
live progress = storage.slot("progress", Progress {}, area: :session, on.outside_change: catch_up())

pub var visit = Visit.resume(@progress.value)

pub live can_post = @visit.phase == :aiming

// The sound runs on the audio clock, to the sample, and the picture follows the time that has
// passed.
pub action post(thing: Thing) {
  skip if running

  is_taken = match thing {
    :tape => @visit.post(aim.current)
    :coin => @visit.drop_coin(aim.current)
  }

  if not is_taken { return }
  @progress.set(@visit.progress())
  grip.forget()
  recall.cut_off()
  drop = @visit.latest_drop() else return
  speaker.play_drop(drop, -shove_ms)

  await follow_clock(shove_ms + drop.duration_ms(), ms => @visit.listen_until(ms - shove_ms))
  if @visit.phase == :looking {
    bests.note(@visit.night, @visit.game.in_bin())
    replay.begin()
  }
}

pub fn take_back() {
  if not @visit.take_back(aim.current) { return }
  @progress.set(@visit.progress())
  grip.forget()
  recall.cut_off()

  // The latest drop may still be ringing.
  Speaker.hush()
}

task resume_finished_night { show_any_ending() }

// The page may have been left as the last tape fell. The replay waits to be asked for, since a
// browser allows no sound until then.
fn show_any_ending() {
  if @visit.phase == :looking {
    bests.note(@visit.night, @visit.game.in_bin())
    replay.seek(replay.end_ms)
  }
}

// Back and Forward can return to a page that the browser kept just as it was left, though the night
// has gone on in another page of this tab.
fn catch_up() {
  choose_night.stop()
  stop_everything()
  @visit = Visit.resume(@progress.value)
  aim.reset()
  show_any_ending()
}

fn stop_everything() {
  post.stop()
  recall.cut_off()
  replay.pause()
  chalk.forget()
  grip.forget()
}

// Starts a night afresh. If one is under way, this asks first.
pub action choose_night(night: Night) {
  skip if running

  if @visit.is_under_way() and not await will_walk_away() { return }

  stop_everything()
  chalk.wipe()
  @visit = Visit(night, Random.below(2) == 1)
  @progress.set(@visit.progress())
  aim.reset()
  Window.focus("post")
  Window.scroll_into_view("wall")
}

fn will_walk_away() -> Bool {
  detail = "You'll start again with twenty tapes and five coins, and won't see this pile."
  await dialog.confirm("Walk away?", detail: detail, accept: "Walk away", decline: "Stay")
}
