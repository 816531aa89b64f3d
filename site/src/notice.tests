import test_tabs { BrowserTab, css, open_tab, wait }
import ./helpers { play, winning_throws }
import ./page_helpers {
  Mute, bests, counts, finish_night, jam_the_slot, on_screen, open_store, post, receipt, resume,
}
import ./speaker { Speaker }
import ./throw { Throw }
import ./visit { Progress }

with test_tabs, Speaker = Mute {}

// Two tapes go to the sides, and nine more stack up across the gap between them.
fn jam_after_eleven(tab: BrowserTab) {
  post(tab, Throw { tilt: -9, shove: 10 })
  post(tab, Throw { tilt: 9, shove: 10 })
  for _ in 0..9 { post(tab, Throw {}) }
}

test "a jam is charged for by the tapes that are left in hand" {
  tab = open_store()
  jam_after_eleven(tab)
  expect receipt(tab) == [
    "Slot jammed",
    "Dad on Mars came to rest against the flap.",
    "Returned: 11 of 20",
    "Late: 9 × $1.50",
    "You owe: $13.50",
  ]
}

test "returning all twenty costs nothing, and shows the pile too" {
  set_time_limit(120s)
  tab = open_store()
  for throw in winning_throws(:monday) { post(tab, throw) }
  expect receipt(tab) == [
    "All returned",
    "Every tape is back, and the flap swings free.",
    "Returned: 20 of 20",
    "Late: 0 × $1.50",
    "You owe: $0.00",
  ]
  expect tab.count(css(".piled")) == 20 and tab.count(css(".waiting, .blocker")) == 0
  expect tab.is_visible("All in") and tab.count(css(".cleared")) == 1
}

test "a twentieth tape that jams the slot is still returned" {
  throws = winning_throws(:friday)[..19] + [Throw {}]
  expect verdict(play(:friday, throws)).starts_with("Every tape is back. Be Kind is blocking")
}

test "a twentieth tape that jams the slot costs nothing, and no night follows Friday" {
  set_time_limit(120s)
  tab = resume(Progress { night: :friday })
  for throw in winning_throws(:friday)[..19] + [Throw {}] { post(tab, throw) }
  expect on_screen(tab) == "Jammed" and bests(tab)[4] == "20"
  expect receipt(tab) == [
    "All returned",
    "Every tape is back. Be Kind is blocking the flap, but that's the next customer's problem.",
    "Returned: 20 of 20",
    "Late: 0 × $1.50",
    "You owe: $0.00",
  ]
  expect tab.texts(css(".receipt button")) == ["Try again"]
}

test "each night's best is kept, through a worse try and a reload" {
  set_time_limit(120s)
  tab = open_store()
  expect bests(tab) == ["–", "–", "–", "–", "–"]
  jam_after_eleven(tab)
  tab.click("Try again")
  jam_the_slot(tab)
  tab.reload()
  expect bests(tab) == ["11", "–", "–", "–", "–"]
}

test "the next night starts clean, even in the middle of a replay" {
  tab = open_store()
  jam_the_slot(tab)
  wait(5s)
  (plays, hushes) = (Speaker.play.calls.size, Speaker.hush.calls.size)
  tab.click("On to Tuesday")
  wait(20s)
  expect Speaker.play.calls.size == plays and Speaker.hush.calls.size == hushes + 1
  expect tab.is_visible("Tuesday night") and counts(tab) == ["20", "00"]
  expect tab.count(css(".piled, .carton, .caption")) == 0 and tab.is_focused("Post it")

  finish_night(tab)
  expect tab.count(css(".carton")) == 1 and bests(tab) == ["10", "10", "–", "–", "–"]
}

test "leaving a night that's under way asks first" {
  tab = open_store()
  tab.click("Friday")
  post(tab, Throw {})
  tab.click("Wednesday")
  tab.click("Stay")
  expect tab.is_visible("Friday night") and counts(tab) == ["19", "01"]
  tab.click("Wednesday")
  tab.click("Walk away")
  expect tab.is_visible("Wednesday night") and counts(tab) == ["20", "00"]
}

test "walking away while a tape is falling silences it, and the next can be posted at once" {
  tab = open_tab("/")
  tab.click("Post it")
  tab.click("Tuesday")
  tab.click("Walk away")
  expect Speaker.hush.calls.size == 1
  tab.click("Post it")
  expect counts(tab) == ["19", "01"] and Speaker.play.calls.size == 2
}

test "a night's bin comes both ways round" {
  set_time_limit(120s)
  tab = open_store()
  tab.click("Tuesday")
  var sides = Set<Text>()
  while sides.size < 2 {
    finish_night(tab)
    sides.add(tab.attribute(css(".carton"), "transform") else "")
    tab.click("Try again")
  }

  expect sides.has("translate(-20.50 31.00) rotate(0.0)")
  expect sides.any(side => side.starts_with("translate(20.50 31.00)"))
}
