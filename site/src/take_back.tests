// Taking a tape back, as the player sees and hears it.
import sim { always }
import test_tabs { BrowserTab, becomes_true, css, role, wait }
import ./helpers { creeping_throws, play, throws_of }
import ./page_helpers {
  Mute, bests, coins_left, counts, drop_coin, entry, finish_night, jam_the_slot, listed_captions,
  names, open_store, post, readings, receipt, street_captions,
}
import ./speaker { Speaker }
import ./throw { Throw }
import ./visit

with test_tabs, Speaker = Mute {}

fn after_tapes(throws: [Throw]) -> BrowserTab {
  tab = open_store()
  for throw in throws { post(tab, throw) }
  tab
}

// Presses U, and expects that to change nothing that's shown, saved or heard.
fn expect_refusal(tab: BrowserTab) {
  (shown, saved) = (tab.screen(), tab.stored(:session, "progress"))
  (plays, hushes) = (Speaker.play.calls.size, Speaker.hush.calls.size)
  tab.press("u")
  expect tab.screen() == shown and tab.stored(:session, "progress") == saved
  expect Speaker.play.calls.size == plays and Speaker.hush.calls.size == hushes
}

test "the latest tape comes back at once and in silence, but a second doesn't" {
  tab = after_tapes(throws_of("26,8 -6,2"))
  expect not tab.is_disabled("Take it back")
  if each(false, true) { tab.click("Take it back") } else { tab.press("u") }
  expect counts(tab) == ["19", "01"] and names(tab) == ["Tape 1"]
  expect tab.texts(css(".held .serial, .held .title")) == ["2", "Moth Cop"]
  expect readings(tab) == ["6° left", "2 of 10"] and tab.count(css(".waiting")) == 18

  always(() => tab.count(css(".caption, .meter .lit, .cutaway")) == 0, () => wait(5s))
  expect Speaker.play.calls.size == 2 and Speaker.hush.calls.size == 1
  expect tab.is_disabled("Take it back")
  expect_refusal(tab)
}

test "a take-back leaves the aim and the chalk as they are, and a reload then changes nothing" {
  tab = after_tapes(throws_of("26,8 -6,2"))
  for key in ["right", "up", "c", "shift+right"] { tab.press(key) }
  chalk = tab.attribute(css(".chalk-line"), "points")
  tab.press("u")
  shown = tab.screen()
  tab.reload()
  expect tab.screen() == shown and counts(tab) == ["19", "01"]
  expect readings(tab) == ["4° left", "3 of 10"]
  expect tab.attribute(css(".chalk-line"), "points") == chalk
}

test "after a take-back, the next tape has the same number, and meets the pile as it was before" {
  tab = after_tapes(creeping_throws()[..4] + [Throw {}])
  tab.press("u")
  if each(false, true) { tab.reload() }
  post(tab, Throw { tilt: 0, shove: 2 })
  expect names(tab).last() == "Tape 5" and listed_captions(tab, 5).size == 4
  expect listed_captions(tab, 5)[0] == "0.39 s: plastic clacks, middle"
  expect listed_captions(tab, 5)[3] == "0.83 s: plastic clacks, far right"
  expect street_captions(tab).first() == "0.39 s: plastic clacks, middle"

  due = play(:monday, creeping_throws()).drops[4]
  expect Speaker.play.calls[5].args.cues == due.cues() and due.duration_ms() == 4150
}

test "after a take-back, a coin finds the pile a tape lower" {
  tab = after_tapes(throws_of("0,5 0,5"))
  (takes_back, silence) = each((true, "0.45"), (false, "0.42"))
  if takes_back { tab.press("u") }
  drop_coin(tab, Throw {})
  expect street_captions(tab) == ["{silence} s: coin lands on plastic, middle"]
}

test "a take-back is refused with no tape in the bin, while something falls, and after a jam" {
  tab = open_store()
  expect tab.is_disabled("Take it back")
  expect_refusal(tab)
  drop_coin(tab, Throw {})
  expect tab.is_disabled("Take it back")
  expect_refusal(tab)

  for button in ["Post it", "Drop a coin", "Post it"] {
    tab.click(button)
    wait(400ms)
    expect tab.is_disabled("Take it back")
    expect_refusal(tab)
    expect becomes_true(5s, () => not tab.is_disabled("Take it back"))
  }

  finish_night(tab)
  expect counts(tab) == ["10", "10"] and not tab.is_visible("Take it back")
  expect_refusal(tab)
}

test "a take-back that's refused isn't charged for" {
  tab = open_store()
  expect_refusal(tab)
  jam_the_slot(tab)
  expect_refusal(tab)
  expect receipt(tab) == [
    "Slot jammed",
    "Night Fax came to rest against the flap.",
    "Returned: 10 of 20",
    "Late: 10 × $1.50",
    "You owe: $15.00",
  ]
}

test "a take-back costs a dollar, doesn't count toward a best, and is left out of the replay" {
  set_time_limit(120s)
  tab = open_store()
  drop_coin(tab, Throw {})
  for _ in 0..9 { post(tab, Throw {}) }
  tab.press("u")
  for _ in 0..2 { post(tab, Throw {}) }
  if each(false, true) { tab.reload() }
  expect receipt(tab) == [
    "Slot jammed",
    "Night Fax came to rest against the flap.",
    "Returned: 10 of 20",
    "Late: 10 × $1.50",
    "Coins: 1 × $0.25",
    "Taken back: $1.00",
    "You owe: $16.25",
  ]
  expect bests(tab)[0] == "10"

  tab.click(role(:button, "Play"))
  expect becomes_true(30s, () => tab.is_visible("Jammed"))
  tapes = play(:monday, List.filled(10, Throw {})).drops.map(drop => drop.cues())
  expect Speaker.play.calls[12..].map(call => call.args.cues)
    == [Speaker.play.calls[0].args.cues] + tapes
}

test "the notice gives a take-back's price and its key" {
  tab = open_store()
  expect tab.is_visible("Once in each try, you can take the latest tape back. It costs $1.00.")
  expect tab.has_text(css(".keys span", showing: "U"), "take back")
}

test "a U that's held down from during a fall doesn't take the tape back when it lands" {
  tab = open_store()
  tab.press("space")
  tab.key_down("u")
  wait(3s)
  tab.key_repeat("u")
  expect counts(tab) == ["19", "01"]
}

test "an emptied bin is still a night under way, with its take-back used, until the next night" {
  tab = after_tapes(throws_of("0,5"))
  tab.press("u")
  tab.reload()
  expect counts(tab) == ["20", "00"] and names(tab).is_empty()
  tab.click("Tuesday")
  tab.click("Stay")

  post(tab, Throw {})
  expect street_captions(tab).first() == "0.47 s: floor booms, middle"
  expect_refusal(tab)
  tab.reload()
  expect_refusal(tab)

  tab.click("Tuesday")
  tab.click("Walk away")
  post(tab, Throw {})
  tab.press("u")
  expect tab.is_visible("Tuesday night") and counts(tab) == ["20", "00"]
}

test "the hint goes with the first tape, and comes back with it" {
  hint = "Drag the tape, let go, and listen."
  tab = after_tapes([Throw {}])
  expect not tab.is_visible(hint)
  tab.press("u")
  expect tab.is_visible(hint)
}

test "U does nothing behind the question about walking away" {
  tab = after_tapes(throws_of("0,5"))
  tab.click("Tuesday")
  tab.press("u")
  tab.click("Stay")
  expect counts(tab) == ["19", "01"]
}

test "a take-back cuts off an entry that's playing, and R then plays the tape before" {
  tab = after_tapes(throws_of("26,8 -6,2"))
  tab.set_frame_rate(60)
  tab.press("r")
  wait(300ms)
  hushes = Speaker.hush.calls.size
  tab.press("u")
  expect Speaker.hush.calls.size > hushes
  always(() => tab.count(css(".caption, .meter .lit")) == 0, () => wait(5s))

  tab.press("r")
  wait(260ms)
  expect street_captions(tab) == ["0.14 s: steel rings, far right"] and Speaker.play.calls.size == 4
  expect Speaker.play.calls[3].args.cues == Speaker.play.calls[0].args.cues
  expect Speaker.play.calls[3].args.cues[0].contact is :flap_shut(_)
}

test "a night that was saved before there were take-backs has one, and its coin stays spent" {
  tab = open_store()
  tapes = `"throws":[{"tilt":26,"shove":8},{"tilt":-6,"shove":2}]`
  coins = `"coins":[{"after_tapes":0,"throw":{"tilt":0,"shove":5}}]`
  tab.store(:session, "progress", `{"night":"monday","is_mirrored":false,` + "{tapes},{coins}}")
  tab.reload()
  expect counts(tab) == ["18", "02"] and coins_left(tab) == "4"
  tab.press("u")
  expect counts(tab) == ["19", "01"] and coins_left(tab) == "4"
  expect names(tab) == ["Coin 1", "Tape 1"]
}

test "a save with two coins and a take-back keeps its form, and opens as it was left" {
  set_time_limit(120s)
  saved = `{"night":"monday","is_mirrored":false,`
    + `"throws":[{"tilt":0,"shove":5},{"tilt":-20,"shove":7}],`
    + `"coins":[{"after_tapes":1,"throw":{"tilt":0,"shove":5}},`
    + `{"after_tapes":1,"throw":{"tilt":30,"shove":10}}],`
    + `"taken_back":{"throw":{"tilt":0,"shove":5},"went_in":1,"came_out":3,`
    + `"aim":{"tilt":30,"shove":10}}}`
  tab = after_tapes(throws_of("0,5 0,5"))
  for throw in throws_of("0,5 30,10") { drop_coin(tab, throw) }
  tab.press("u")
  post(tab, Throw { tilt: -20, shove: 7 })
  expect tab.stored(:session, "progress") == saved

  tab.reload()
  expect counts(tab) == ["18", "02"] and coins_left(tab) == "3" and tab.is_disabled("Take it back")
  expect names(tab) == ["Tape 1", "Coin 1", "Coin 2", "Tape 2"]
  expect listed_captions(tab, 2) == ["0.42 s: coin lands on plastic, middle"]

  finish_night(tab)
  expect receipt(tab).has("Returned: 10 of 20") and receipt(tab).last() == "You owe: $16.50"
  tab.type("Replay", "0")
  for name in ["Coin 2", "2. Moth Cop"] {
    tab.click("Next tape")
    expect readings(tab) == [name]
  }
}

// The first coin lands on the tape, and the second on the floor beside it.
test "a coin that struck the tape is still listed as it was heard, but isn't in the replay" {
  set_time_limit(120s)
  tab = after_tapes(throws_of("0,5"))
  for throw in throws_of("0,5 10,10") { drop_coin(tab, throw) }
  tab.press("u")
  if each(false, true) { tab.reload() }
  expect counts(tab) == ["20", "00"] and coins_left(tab) == "3"
  expect names(tab) == ["Coin 1", "Coin 2"]
  expect listed_captions(tab, 1) == ["0.45 s: coin lands on plastic, middle"]
  tab.click(entry(1))
  expect Speaker.play.calls[3].args.cues == Speaker.play.calls[1].args.cues

  finish_night(tab)
  tab.type("Replay", "0")
  expect readings(tab) == ["Coin 2"] and coins_left(tab) == "3"
  expect counts(tab) == ["20", "00"] and tab.count(css(".piled")) == 0
  tab.click("Next tape")
  expect readings(tab) == ["1. Laser Dentist"]
  for _ in 0..2 { tab.click("Previous tape") }
  expect readings(tab) == ["Coin 2"]
  expect Speaker.play.calls.last()?.args.cues == Speaker.play.calls[2].args.cues
}

test "a coin that the tape made no difference to is replayed in its turn, on the tapes that are left" {
  set_time_limit(120s)
  tab = after_tapes(throws_of("0,5 0,5 0,5 0,5"))
  drop_coin(tab, Throw { tilt: 30, shove: 10 })
  tab.press("u")
  if each(false, true) { tab.reload() }
  expect counts(tab) == ["17", "03"] and coins_left(tab) == "4"

  finish_night(tab)
  tab.type("Replay", "0")
  for _ in 0..2 { tab.click("Next tape") }
  expect readings(tab) == ["3. Prom Shark"]
  expect becomes_true(5s, () => street_captions(tab).has("0.47 s: coin lands on the floor, right"))
  expect readings(tab) == ["Coin 1"] and tab.count(css(".piled")) == 3
  expect Speaker.play.calls.last()?.args.cues == Speaker.play.calls[4].args.cues
}

test "a coin that landed on the second tape keeps its time on the list, and the replay passes it by" {
  set_time_limit(120s)
  tab = after_tapes(throws_of("0,5 0,5"))
  drop_coin(tab, Throw {})
  tab.press("u")
  expect listed_captions(tab, 2) == ["0.42 s: coin lands on plastic, middle"]

  finish_night(tab)
  tab.type("Replay", "0")
  tab.click("Next tape")
  expect readings(tab) == ["2. Moth Cop"] and coins_left(tab) == "4"
}
