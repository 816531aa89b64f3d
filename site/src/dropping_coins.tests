// Dropping a coin, as the player sees and hears it.
import test_tabs { css, open_tab, wait }
import ./page_helpers {
  Mute, bests, coins_left, counts, drop_coin, is_flap_shut, open_store, post, readings, receipt,
  street_captions,
}
import ./speaker { Speaker }
import ./throw { Throw }
import ./visit

with test_tabs, Speaker = Mute {}

test "a coin has one sound after the flap, and leaves the tapes and the aim as they were" {
  tab = open_store()
  expect coins_left(tab) == "5"
  drop_coin(tab, Throw {})
  expect Speaker.play.calls.size == 1 and Speaker.play.calls[0].args.from_ms == -200
  expect Speaker.play.calls[0].args.cues.map(cue => cue.ms) == [75, 545]
  expect street_captions(tab) == ["0.47 s: coin lands on the floor, middle"]
  expect coins_left(tab) == "4" and counts(tab) == ["20", "00"]

  drop_coin(tab, Throw { tilt: 30, shove: 10 })
  expect street_captions(tab)
    == ["0.13 s: coin glances off steel, far right", "0.47 s: coin lands on the floor, right"]
  expect readings(tab) == ["30° right", "10 of 10"]
  expect tab.texts(css(".held .title")) == ["Laser Dentist"]
}

// It lands 745 ms after the click.
test "a coin pushes the flap open, and a tape is offered within half a second of its landing" {
  tab = open_tab("/")
  tab.click("Drop a coin")
  expect tab.count(css(".held-coin")) == 1 and tab.count(css(".waiting")) == 20
  wait(230ms)
  expect not is_flap_shut(tab)
  wait(515ms)
  expect is_flap_shut(tab) and tab.is_visible("Listen…") and tab.is_disabled("Drop a coin")
  wait(500ms)
  expect tab.is_visible("Post it") and not tab.is_disabled("Drop a coin")
}

test "a sixth coin is refused with no sound, and a tape can still be posted" {
  tab = open_store()
  for _ in 0..6 {
    tab.press("d")
    wait(2s)
  }

  expect coins_left(tab) == "0" and Speaker.play.calls.size == 5 and tab.is_disabled("Drop a coin")
  tab.press("space")
  expect counts(tab) == ["19", "01"]
}

test "a coin is charged for, doesn't count toward a best, and can't follow a jam" {
  tab = open_store()
  for _ in 0..9 { post(tab, Throw {}) }
  drop_coin(tab, Throw {})
  post(tab, Throw {})
  tab.press("d")
  expect coins_left(tab) == "4" and Speaker.play.calls.size == 11
  expect receipt(tab) == [
    "Slot jammed",
    "Night Fax came to rest against the flap.",
    "Returned: 10 of 20",
    "Late: 10 × $1.50",
    "Coins: 1 × $0.25",
    "You owe: $15.25",
  ]
  expect bests(tab)[0] == "10"
}

test "a coin puts the night under way, and the next night has five again" {
  tab = open_store()
  drop_coin(tab, Throw {})
  tab.click("Tuesday")
  tab.click("Stay")
  expect tab.is_visible("Monday night") and coins_left(tab) == "4"
  tab.click("Tuesday")
  tab.click("Walk away")
  expect tab.is_visible("Tuesday night") and coins_left(tab) == "5"
}
