import sim { always }
import test_tabs { BrowserTab, becomes_true, css, role, wait }
import ./helpers { play, throws_of }
import ./page_helpers {
  Mute, coins_left, counts, jam_the_slot, on_screen, open_store, post, readings, resume,
  street_captions,
}
import ./throw { Throw }
import ./visit { Progress, SpentCoin }

with test_tabs, Speaker = Mute {}

test "the bin stays hidden until the tape that jams it has come to rest" {
  tab = open_store()
  for _ in 0..9 { post(tab, Throw {}) }
  tab.click("Post it")

  // It lands at once, but the pile is given two seconds in which to topple.
  wait(2s)
  expect tab.count(css(".piled")) == 0 and on_screen(tab) == ""

  wait(1s)
  expect on_screen(tab) == "Jammed" and counts(tab) == ["10", "10"]
  expect tab.count(css(".piled")) == 10 and tab.count(css(".waiting")) == 10
  expect not tab.is_visible("Post it")
}

// The tenth tape's middle is 9.5 × 3.2 cm above a floor that's 38 cm down, give or take the squash.
test "the tape that blocks the flap is pointed out where it lies" {
  tab = open_store()
  jam_the_slot(tab)
  placed = tab.attribute(css(".blocker"), "transform") else ""
  expect placed.contains(" 7.6") or placed.contains(" 7.7")
  expect tab.count(css(".piled[transform='{placed}']", showing: "Night Fax")) == 1
}

test "an earlier tape that's levered into the flap's way is the one that's blamed" {
  set_time_limit(120s)
  written = "2,6 -11,2 -23,1 26,7 23,1 -1,10 9,9 3,1 24,10 -14,3 -6,2 12,2 -28,3 -22,6 -12,6 9,10"
  tab = open_store()
  for throw in throws_of(written) { post(tab, throw) }
  expect counts(tab) == ["04", "16"]
  expect tab.texts(css(".verdict")) == ["Jazzercise 3 came to rest against the flap."]
  placed = tab.attribute(css(".blocker"), "transform") else ""
  expect tab.count(css(".piled[transform='{placed}']", showing: "Jazzercise 3")) == 1
}

// Whether the display's two counts make twenty, and the picture agrees with them. A tape counts as
// in the bin from the start of its shove.
fn shows_twenty(tab: BrowserTab) -> Bool {
  [some(unposted), some(posted)] = counts(tab).map(count => count.to_int()) else return false
  held = if tab.is_visible("Post it") { tab.count(css(".held")) } else { 0 }
  unposted + posted == 20
    and tab.count(css(".waiting")) + held == unposted
    and tab.count(css(".piled")) == (if on_screen(tab) == "" { 0 } else { posted })
}

test "the page shows twenty tapes at every moment of a night, its replay and the next" {
  set_time_limit(120s)
  tab = open_store()
  always(
    () => shows_twenty(tab),
    () => {
      jam_the_slot(tab)
      expect becomes_true(5s, () => on_screen(tab) == "Play")
      wait(3s)
      tab.click("Next tape")
      tab.type("Replay", "0")
      tab.click("Try again")
      tab.click("Post it")
      wait(300ms)
      tab.click("Friday")
      tab.click("Walk away")
      post(tab, Throw {})
    },
  )
}

test "the replay winds back, and plays every drop with the sounds that it had" {
  tab = open_store()
  jam_the_slot(tab)
  expect becomes_true(3s, () => on_screen(tab) == "Rewind")
  expect becomes_true(2s, () => on_screen(tab) == "Play")
  for in_bin in 1..=10 {
    expect becomes_true(2s, () => tab.count(css(".piled")) == in_bin)
    expect counts(tab) == ["{20 - in_bin}", in_bin.zero_pad(2)]
    expect tab.count(css(".waiting")) == 20 - in_bin
  }

  expect becomes_true(3s, () => on_screen(tab) == "Jammed")
  wait(5s)
  played = Speaker.play.calls
  expect played.size == 20
  for number in 0..10 {
    expect played[10 + number].args.cues == played[number].args.cues
    expect played[10 + number].args.from_ms == 0
  }
}

test "scrubbing shows a tape in the air, and rings where it lands" {
  tab = open_store()
  jam_the_slot(tab)

  // In 0.4 s it falls 19.6 cm, and stepping by ticks makes that 19.845.
  tab.type("Replay", "400")
  expect tab.attribute(css(".piled"), "transform") == "translate(0.00 19.85) rotate(0.0)"
  expect tab.count(css(".ring-floor")) == 0 and tab.count(css(".blocker")) == 0

  tab.type("Replay", "560")
  expect tab.count(css(".ring-floor[cy='38.00']")) == 2
  expect tab.count(css(".ring-floor[cx='-9.50']")) == 1
    and tab.count(css(".ring-floor[cx='9.50']")) == 1

  // The replay doesn't start by itself once the player has taken over.
  wait(10s)
  expect on_screen(tab) == "Pause" and Speaker.play.calls.size == 10
}

test "pausing cuts off the sound, and playing takes it up from the same moment" {
  tab = open_store()
  jam_the_slot(tab)
  tab.type("Replay", "300")
  tab.click(role(:button, "Play"))
  expect Speaker.play.calls[10].args.from_ms == 300
  expect Speaker.play.calls[10].args.cues == play(:monday, [Throw {}]).drops[0].cues()[1..]

  hushes = Speaker.hush.calls.size
  tab.click(role(:button, "Pause"))
  position = tab.value("Replay")
  wait(3s)
  expect Speaker.hush.calls.size == hushes + 1 and tab.value("Replay") == position
}

test "the skip buttons step through the tapes, and stop at each end" {
  tab = open_store()
  jam_the_slot(tab)
  tab.click("Next tape")
  expect on_screen(tab) == "Jammed"
  tab.click("Previous tape")
  expect readings(tab) == ["9. Turbo Vicar"] and on_screen(tab) == "Play"
  for _ in 0..12 { tab.click("Previous tape") }
  expect readings(tab) == ["1. Laser Dentist"]
  tab.click("Next tape")
  expect readings(tab) == ["2. Moth Cop"]
}

test "the last tape's fall is traced, and it isn't blamed for the jam until the end" {
  tab = open_store()
  jam_the_slot(tab)
  tab.click("Previous tape")
  tab.click("Next tape")
  wait(1s)
  expect tab.count(css(".piled")) == 10 and tab.count(css(".blocker, .blocked")) == 0
  trail = tab.attribute(css(".trail"), "points") else ""
  expect trail.starts_with("0.0,0.0 0.0,0.1 0.0,0.2 0.0,0.5 ")
  wait(2s)
  expect tab.count(css(".blocker, .blocked")) == 2
}

test "with reduced motion, the first tape's sound waits for a hidden tab to be shown" {
  tab = open_store()
  tab.set_reduced_motion(true)
  jam_the_slot(tab)
  tab.hide()
  wait(1m)
  expect Speaker.play.calls.size == 10
  tab.show()
  wait(300ms)
  expect Speaker.play.calls.size == 11 and counts(tab) == ["19", "01"]
}

// The tab is hidden in the first look, in the rewind, and in the first and a later drop.
test "however a replay is hidden, no drop's sound starts without its picture" {
  set_time_limit(120s)
  tab = open_store()
  tab.set_reduced_motion(each(false, true))
  jam_the_slot(tab)
  wait(each(1s, 3s, 4s, 6s))
  tab.hide()
  started = Speaker.play.calls.size
  wait(1m)
  expect Speaker.play.calls.size == started

  tab.show()
  expect becomes_true(20s, () => Speaker.play.calls.size == 20 and on_screen(tab) == "Jammed")
}

// A Monday that ten level tapes have jammed, with a coin before the first and after the ninth.
fn open_replay_with_coins() -> BrowserTab {
  coins = [
    SpentCoin { after_tapes: 0, throw: Throw { tilt: 30, shove: 10 } },
    SpentCoin { after_tapes: 9, throw: Throw {} },
  ]
  resume(Progress { throws: List.filled(10, Throw {}), coins })
}

test "stepping stops at a coin, which isn't counted as a tape" {
  tab = open_replay_with_coins()
  for _ in 0..2 { tab.click("Previous tape") }
  expect readings(tab) == ["9. Turbo Vicar"] and coins_left(tab) == "4"
  expect tab.count(css(".falling-coin")) == 0

  tab.click("Next tape")
  expect readings(tab) == ["Coin 2"] and tab.count(css(".falling-coin")) == 1
  expect counts(tab) == ["11", "09"] and coins_left(tab) == "3" and shows_twenty(tab)

  tab.click("Next tape")
  expect readings(tab) == ["10. Night Fax"] and counts(tab) == ["10", "10"]
  expect tab.count(css(".falling-coin")) == 0
}

// It meets the wall 27.4 cm across after 203 ms, and comes back at 45 cm a second.
test "the replay shows a coin fall, ring where it meets things, and slip away" {
  tab = open_replay_with_coins()
  tab.type("Replay", "420")
  expect counts(tab) == ["20", "00"] and tab.count(css(".piled")) == 0
  expect tab.attribute(css(".falling-coin"), "transform") == "translate(17.62 21.87) scale(1.00)"
  expect tab.count(css(".ring-wall[cx='29.00']")) == 1
  expect street_captions(tab) == ["0.13 s: coin glances off steel, far right"]
  expect tab.count(css(".trail[points$=' 17.6,21.9 ']")) == 1

  tab.type("Replay", "695")
  expect tab.count(css(".falling-coin[opacity='0.50']")) == 1
  expect tab.count(css(".ring-floor[cy='38.00']")) == 1
  tab.type("Replay", "845")
  expect tab.count(css(".falling-coin")) == 0 and readings(tab) == ["Coin 1"]
}

test "the replay sounds each coin in its turn, and shows twenty tapes throughout" {
  tab = open_replay_with_coins()
  always(
    () => shows_twenty(tab),
    () => {
      tab.click(role(:button, "Play"))
      expect becomes_true(30s, () => on_screen(tab) == "Jammed")
    },
  )
  clinks = Speaker.play.calls.map(call => call.args.cues.count(cue => cue.contact is :clink(_)))
  expect clinks == [2, 0, 0, 0, 0, 0, 0, 0, 0, 0, 1, 0]
}
