// Aiming and posting a tape, as the player sees and hears it.
import test_tabs { css, open_tab, wait }
import ./helpers { play }
import ./page_helpers { Mute, counts, is_flap_shut, open_store, post, readings }
import ./speaker { Speaker }
import ./throw { Throw }
import ./visit

with test_tabs, Speaker = Mute {}

test "a posted tape leaves the hand, and the next is taken from the stack" {
  tab = open_store()
  post(tab, Throw {})
  expect counts(tab) == ["19", "01"]
  expect tab.texts(css(".held .title")) == ["Moth Cop"]
  expect tab.count(css(".waiting")) == 18
}

test "the sliders tilt the tape in hand, and its path bends toward the low end" {
  tab = open_tab("/")
  tab.type("Tilt", "-12")
  tab.type("Shove", "8")
  expect readings(tab) == ["12° left", "8 of 10"]
  expect tab.attribute(css(".held-tape"), "transform") == "rotate(-12) scale(1.400)"

  // After 0.42 s at 12 × 8 × 0.45 cm a second, it has gone 18.14 cm across and 21.61 cm down.
  expect tab.count(css(".aim-dot[cx='-18.14'][cy='21.61']")) == 1
}

// The shove takes 200 ms, and the flap's snap comes 75 ms after it.
test "the flap is pushed open by the tape, and is shut by the time that it's heard" {
  tab = open_tab("/")
  expect is_flap_shut(tab)
  tab.click("Post it")
  wait(230ms)
  expect not is_flap_shut(tab)
  wait(90ms)
  expect is_flap_shut(tab) and tab.count(css(".held")) == 0
}

test "the speaker is given each drop's contacts, and nothing else" {
  tab = open_store()
  tab.type("Tilt", "5")
  wait(5s)
  expect Speaker.play.calls.is_empty()

  throws = [Throw { tilt: -25, shove: 9 }, Throw { tilt: 3, shove: 2 }]
  for throw in throws { post(tab, throw) }
  wait(5s)
  expect Speaker.play.calls.size == 2
  for number, drop in play(:monday, throws).drops {
    expect Speaker.play.calls[number].args.cues == drop.cues()
    expect Speaker.play.calls[number].args.from_ms == -200
  }
}

test "a tape can't be posted while the last is still falling" {
  tab = open_tab("/")
  tab.click("Post it")
  wait(500ms)
  tab.press_in("Listen…", "enter")
  wait(3s)
  expect counts(tab) == ["19", "01"] and Speaker.play.calls.size == 1
}

test "the meters jump on the side that's struck, and are dark in silence" {
  tab = open_tab("/")
  tab.type("Tilt", "-30")
  tab.type("Shove", "10")
  tab.click("Post it")
  wait(200ms)
  expect tab.count(css(".meter .lit")) == 0
  wait(200ms)
  expect tab.count(css("#left-meter .lit")) >= 7 and tab.count(css("#right-meter .lit")) <= 1
  wait(5s)
  expect tab.count(css(".meter .lit")) == 0
}

test "a tape that was posted just before the tab was hidden has landed when it's shown again" {
  tab = open_tab("/")
  tab.click("Post it")
  wait(100ms)
  tab.hide()
  wait(1m)
  tab.show()
  wait(100ms)
  expect tab.is_visible("Post it") and counts(tab) == ["19", "01"]
}
