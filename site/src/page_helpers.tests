import json
import test_tabs { BrowserTab, becomes_true, css, open_tab }
import ./drop { Cue }
import ./speaker { Speaker }
import ./throw { Throw }
import ./visit { Progress }

// A speaker that makes no sound. A test reads what it was given from the port's calls.
pub data Mute {}

pub Mute is Speaker {
  fn play(self, _cues: [Cue], _from_ms: Int) {}
  fn hush(self) {}
}

// The street's picture, whose points are in centimeters from the middle of the slot.
pub const wall = css("#wall")

// A low frame rate gets through a whole night quickly.
pub fn open_store() -> BrowserTab {
  tab = open_tab("/")
  tab.set_frame_rate(10)
  tab
}

// What the display says is in hand, and in the bin.
pub fn counts(tab: BrowserTab) -> List<Text> { tab.texts(css("#in-hand, #in-bin")) }

pub fn coins_left(tab: BrowserTab) -> Text { tab.texts(css("#coins")).join("") }

// The tilt and the shove, or in the replay, the tape or coin that's being shown.
pub fn readings(tab: BrowserTab) -> List<Text> { tab.texts(css(".reading")) }

pub fn street_captions(tab: BrowserTab) -> List<Text> { tab.texts(css(".caption")) }

// The word in the corner of the replay, which is empty while the wall is solid.
pub fn on_screen(tab: BrowserTab) -> Text { tab.texts(css(".on-screen")).join("") }

pub fn is_flap_shut(tab: BrowserTab) -> Bool {
  tab.attribute(css(".flap"), "transform") == "translate(0 -6.5) scale(1 1.000)"
}

// The receipt's heading and verdict, and then each of its lines, such as "You owe: $1.50".
pub fn receipt(tab: BrowserTab) -> List<Text> {
  lines = tab.texts(css(".receipt dt, .receipt dd")).chunks(2).map(line => line.join(": "))
  tab.texts(css(".receipt h2, .verdict")) + lines
}

// Each night's best, from Monday to Friday.
pub fn bests(tab: BrowserTab) -> List<Text> { tab.texts(css(".night b")) }

// What the list's entries are called.
pub fn names(tab: BrowserTab) -> List<Text> { tab.texts(css(".entry-name")) }

// An entry's button. Positions on the list are counted from 1.
pub fn entry(position: Int) -> Text { css("#heard li:nth-child({position}) button") }

pub fn listed_captions(tab: BrowserTab, position: Int) -> List<Text> {
  tab.texts(css("#heard li:nth-child({position}) .entry-caption"))
}

// Opens a night as a reload would, which is how a test chooses the way round that its bin is.
pub fn resume(progress: Progress) -> BrowserTab {
  tab = open_store()
  tab.store(:session, "progress", json.encode(progress))
  tab.reload()
  tab
}

// Posts a tape, and waits until it has come to rest.
pub fn post(tab: BrowserTab, throw: Throw) { let_go(tab, throw, "Post it") }

pub fn drop_coin(tab: BrowserTab, throw: Throw) { let_go(tab, throw, "Drop a coin") }

fn let_go(tab: BrowserTab, throw: Throw, button: Str) {
  tab.type("Tilt", "{throw.tilt}")
  tab.type("Shove", "{throw.shove}")
  tab.click(button)
  expect becomes_true(16s, () => not tab.is_visible("Listen…"))
}

// On Monday, ten level tapes make a stack that reaches the flap.
pub fn jam_the_slot(tab: BrowserTab) {
  for _ in 0..10 { post(tab, Throw {}) }
}

// Posts level tapes until the night is over, whatever is in the bin.
pub fn finish_night(tab: BrowserTab) {
  while tab.is_visible("Post it") { post(tab, Throw {}) }
}
