import test_tabs { BrowserTab, css, wait }
import ./helpers { creeping_throws, play, throws_of }
import ./page_helpers {
  Mute, bests, counts, drop_coin, finish_night, listed_captions, names, open_store, post, readings,
  street_captions, wall,
}
import ./speaker { Speaker }
import ./throw { Throw }

with test_tabs, Speaker = Mute {}

test "a night that's under way is still there after a reload" {
  tab = open_store()
  tab.click("Friday")
  for _ in 0..3 { post(tab, Throw {}) }
  tab.reload()
  expect counts(tab) == ["17", "03"] and tab.is_visible("Friday night")
  expect tab.texts(css(".held .title")) == ["Dial M for Modem"]
}

test "a reload has the last throw's aim and a new night the level one, and captions stay off" {
  tab = open_store()
  post(tab, Throw { tilt: 26, shove: 8 })
  tab.type("Tilt", "-10")
  tab.click("Show captions")
  tab.reload()
  expect readings(tab) == ["26° right", "8 of 10"]
  expect tab.attribute("Show captions", "aria-pressed") == "false"

  tab.click("Tuesday")
  tab.click("Walk away")
  expect readings(tab) == ["level", "5 of 10"]
  post(tab, Throw {})
  expect names(tab) == ["Tape 1"] and listed_captions(tab, 1).is_empty()
  expect street_captions(tab).is_empty()
}

// The shove takes 200 ms, and the fifth tape's last sound comes 955 ms after that.
test "the next tape is offered within three and a half seconds of silence, and after a reload" {
  tab = open_store()
  throws = creeping_throws() + [Throw {}]
  for throw in throws[..4] { post(tab, throw) }
  tab.type("Tilt", "0")
  tab.type("Shove", "2")
  tab.click("Post it")
  wait(4100ms)
  expect tab.is_visible("Listen…")
  wait(555ms)
  expect tab.is_visible("Post it") and counts(tab) == ["15", "05"]

  // The sixth tape sounds just as it would have, so it has met the same pile.
  tab.reload()
  post(tab, throws[5])
  expect Speaker.play.calls[5].args.cues == play(:monday, throws).drops[5].cues()
}

// All the words and controls, and the chalk and the pile.
fn all_shown(tab: BrowserTab) -> List<Text> {
  var shown: List<Text> = [tab.screen()]
  for (target, name) in [(".chalk-line", "points"), (".blocker", "transform")] {
    if tab.count(css(target)) > 0 { shown.push(tab.attribute(css(target), name) else "") }
  }

  shown
}

fn expect_reload_changes_nothing(tab: BrowserTab) {
  before = all_shown(tab)
  tab.reload()
  expect all_shown(tab) == before
}

test "a reload changes nothing, at any point of any night" {
  set_time_limit(120s)
  night = each(Night.all)
  tab = open_store()
  tab.click(night.label)
  expect_reload_changes_nothing(tab)

  tab.point_at(wall, -20.0, 30.0)
  tab.pointer_down()
  tab.pointer_up()
  for throw in throws_of("-20,7 14,3 25,9") {
    post(tab, throw)
    expect_reload_changes_nothing(tab)
  }

  drop_coin(tab, Throw { tilt: -28, shove: 8 })
  expect_reload_changes_nothing(tab)

  tab.click("Show captions")
  finish_night(tab)
  expect tab.count(css(".chalk-line, .blocker")) == 2
  expect_reload_changes_nothing(tab)

  tab.click("Try again")
  expect_reload_changes_nothing(tab)
}

test "a reload as the last tape falls shows how the night ended, and counts it as a best" {
  tab = open_store()
  for _ in 0..9 { post(tab, Throw {}) }
  tab.click("Post it")
  tab.reload()
  wait(10s)
  expect tab.is_visible("Jammed") and counts(tab) == ["10", "10"]
  expect bests(tab)[0] == "10" and Speaker.play.calls.size == 10
}

test "two tabs each keep their own night" {
  (first, second) = (open_store(), open_store())
  post(first, Throw {})
  second.click("Thursday")
  first.reload()
  expect first.is_visible("Monday night") and counts(first) == ["19", "01"]
}

test "a saved night or chalk line that makes no sense is ignored" {
  tab = open_store()
  tab.store(:session, "progress", `{"night":"friday","throws":[{"tilt":90,"shove":5}]}`)
  tab.store(:session, "chalk", `{"depths":[20]}`)
  tab.reload()
  expect tab.is_visible("Monday night") and counts(tab) == ["20", "00"]
  expect tab.count(css(".chalk-line")) == 0
}
