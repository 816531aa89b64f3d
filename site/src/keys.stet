// The keyboard's shortcuts.
import browser
import widgets/shortcuts { Command }
import ./aim
import ./chalk
import ./grip
import ./recall
import ./replay
import ./session

type Action =
  | tilt(degrees: Int)
  | shove(steps: Int)
  | post
  | drop_coin
  | hear_again
  | take_back
  | cancel_drag
  | chalk
  | play
  | skip(drops: Int)

const aiming: List<Command<Action>> = [
  Command { id: :tilt(-2), label: "Tilt left", keys: "left" },
  Command { id: :tilt(2), label: "Tilt right", keys: "right" },
  Command { id: :shove(1), label: "Shove harder", keys: "up" },
  Command { id: :shove(-1), label: "Shove more gently", keys: "down" },
  Command { id: :post, label: "Post the tape", keys: "space" },
  Command { id: :drop_coin, label: "Drop a coin", keys: "d" },
  Command { id: :hear_again, label: "Hear the latest again", keys: "r" },
  Command { id: :take_back, label: "Take the latest tape back", keys: "u" },
  Command { id: :cancel_drag, label: "Cancel the drag", keys: "escape" },
  Command { id: :chalk, label: "Pick up the chalk", keys: "c" },
]

const looking: List<Command<Action>> = [
  Command { id: :skip(-1), label: "Previous tape", keys: "left" },
  Command { id: :skip(1), label: "Next tape", keys: "right" },
  Command { id: :play, label: "Play or pause", keys: "space" },
]

var listener = shortcuts.Listener()

// The latest button to be clicked or tapped, unless Tab has moved the focus since.
var clicked: Element? = none

// Whether the key that went down last was a Space that the game took.
var has_taken_space = false

// This hears `mousedown`, which is what moves the focus, even for a finger.
pub fn note_click(event: PointerEvent) {
  button = browser.event_of(event.handle)?.target?.as<Element>()?.closest("button") else return
  @clicked = button
}

pub fn press(event: KeyEvent) {
  @has_taken_space = false
  if event.key == "Tab" and not (event.ctrl or event.alt or event.meta) { @clicked = none }
  if belongs_to_focus(event.key) { return }
  commands = if session.visit.phase == :looking { looking } else { aiming }
  chosen = @listener.press(event, commands) else return
  @has_taken_space = event.key == " "
  match chosen {
    :tilt(degrees) => aim.set_tilt(aim.current.tilt + degrees)
    :shove(steps) => aim.set_shove(aim.current.shove + steps)
    :cancel_drag => grip.cancel()
    :chalk => chalk.pick_up()
    :skip(drops) => replay.skip_drops(drops)

    // A key that's held down would otherwise post every tape, or every coin.
    :post => if not event.repeat { session.post_tape() }
    :drop_coin => if not event.repeat { session.spend_coin() }
    :hear_again => if not event.repeat { recall.hear_latest() }
    :take_back => if not event.repeat { session.take_back() }
    :play => if not event.repeat { replay.play_or_pause() }
  }
}

// When Space comes up, Chromium clicks a button that still looks pressed, as one does for a moment
// after a tap.
pub fn release(event: KeyEvent) {
  if event.key == " " and @has_taken_space { event.prevent_default() }
  @has_taken_space = false
}

// A button that the keys have reached keeps the space bar, and a slider keeps the arrows. No key
// that's pressed in the dialog comes here.
fn belongs_to_focus(key: Str) -> Bool {
  focused = document.active_element else return false
  match focused.tag_name {
    "BUTTON" => key == " " and not is_focused_by_click(focused)
    "INPUT" => key.starts_with("Arrow")
    else => false
  }
}

// A click in the dialog closes it, which gives the focus back to the button that opened it.
fn is_focused_by_click(focused: Element) -> Bool {
  @clicked is some(button) and (button == focused or button.closest("dialog") is not none)
}
