import sim { always }
import test_tabs { BrowserTab, css, wait }
import ./helpers { creeping_throws, play }
import ./page_helpers {
  Mute, bests, coins_left, counts, drop_coin, entry, finish_night, is_flap_shut, listed_captions,
  names, open_store, post, resume, street_captions,
}
import ./throw { Throw }
import ./visit { Progress }

with test_tabs, Speaker = Mute {}

test "each tape and coin is listed in order once its fall has ended, until the next night" {
  tab = open_store()
  post(tab, Throw { tilt: -9, shove: 10 })
  drop_coin(tab, Throw { tilt: 30, shove: 10 })
  tab.type("Tilt", "0")
  tab.type("Shove", "3")
  tab.click("Post it")
  wait(700ms)
  expect tab.is_visible("Listen…") and names(tab) == ["Tape 1", "Coin 1"]
  wait(4s)
  expect names(tab) == ["Tape 1", "Coin 1", "Tape 2"]
  expect tab.texts(css(".entry-aim"))
    == ["9° left, shove 10", "30° right, shove 10", "level, shove 3"]
  expect listed_captions(tab, 2)
    == ["0.13 s: coin glances off steel, far right", "0.47 s: coin lands on the floor, right"]

  tab.click("Tuesday")
  tab.click("Walk away")
  expect names(tab).is_empty()
}

test "on a phone, an entry has all four of its captions" {
  tab = resume(Progress { throws: creeping_throws() })
  tab.resize(390, 800)
  expect listed_captions(tab, 5).size == 4
  expect listed_captions(tab, 5)[3] == "0.83 s: plastic clacks, far right"
}

// Whether the wall is solid, and the counts, the flap and the sixth tape are as they were.
fn is_undisturbed(tab: BrowserTab) -> Bool {
  counts(tab) == ["15", "05"]
    and coins_left(tab) == "5"
    and tab.count(css(".cutaway")) == 0
    and is_flap_shut(tab)
    and tab.texts(css(".held[opacity='1'] .title")) == ["Karate Nan"]
}

test "an entry plays its own sound, with its captions and the meters, and nothing else stirs" {
  tab = open_store()
  for throw in creeping_throws() { post(tab, throw) }
  tab.set_frame_rate(60)
  always(
    () => is_undisturbed(tab),
    () => {
      tab.click(entry(1))
      expect street_captions(tab).is_empty()
      wait(260ms)
      expect street_captions(tab) == ["0.14 s: steel rings, far right"]
      expect tab.count(css("#right-meter .lit")) >= 4 and tab.count(css("#left-meter .lit")) <= 1

      for key in ["left", "c", "space", "escape"] { tab.press(key) }
      expect tab.texts(css("#tilt-reading")) == ["2° left"] and tab.count(css(".chalk-line")) == 1
      expect tab.attribute(entry(1), "aria-current") == "true"
      wait(5s)
    },
  )
  expect street_captions(tab) == listed_captions(tab, 1) and tab.count(css(".meter .lit")) == 0
  expect Speaker.play.calls.size == 6 and Speaker.hush.calls.size == 1
  expect Speaker.play.calls[5].args.cues == Speaker.play.calls[0].args.cues
}

// Steel rings on after the drop's end, so the later of these waits needs a hush too.
test "a tape, a coin or another entry cuts an entry off, and then only that is heard" {
  set_time_limit(120s)
  tab = resume(Progress { throws: creeping_throws() })
  tab.click(entry(1))
  wait(each(300ms, 3s))
  tab.type("Shove", "5")
  (target, first_caption) = each(
    (css("#post"), "0.35 s: plastic clacks, middle"),
    (css(".drop-coin"), "0.36 s: coin lands on plastic, middle"),
    (entry(2), listed_captions(tab, 2)[0]),
  )
  tab.click(target)
  expect Speaker.hush.calls.size == 2 and Speaker.play.calls.size == 2
  expect street_captions(tab).is_empty()
  wait(10s)
  expect street_captions(tab).first() == first_caption and Speaker.play.calls.size == 2
}

test "starting a night cuts an entry off, but staying doesn't" {
  tab = resume(Progress { throws: creeping_throws() })
  tab.click(entry(5))
  tab.click("Tuesday")
  tab.click("Stay")
  expect Speaker.hush.calls.size == 1
  tab.click("Tuesday")
  tab.click("Walk away")
  expect Speaker.hush.calls.size > 1
  always(() => tab.count(css(".caption, .meter .lit")) == 0, () => wait(5s))
}

test "a coin that's refused cuts nothing off" {
  tab = open_store()
  for _ in 0..5 { drop_coin(tab, Throw {}) }
  tab.press("r")
  tab.press("d")
  wait(2s)
  expect Speaker.hush.calls.size == 1 and Speaker.play.calls.size == 6
}

test "nothing is heard again before there's anything, while something falls, or after the night" {
  tab = open_store()
  tab.press("r")
  post(tab, Throw {})
  tab.click(each("Post it", "Drop a coin"))
  wait(400ms)
  tab.press("r")
  tab.press_in(entry(1), "enter")
  wait(3s)
  expect Speaker.play.calls.size == 2 and Speaker.hush.calls.is_empty()

  finish_night(tab)
  played = Speaker.play.calls.size
  tab.press("r")
  expect names(tab).is_empty() and Speaker.play.calls.size == played
}

test "a coin that was falling at a reload is spent and listed, and R plays it" {
  tab = open_store()
  post(tab, Throw {})
  tab.click("Drop a coin")
  wait(300ms)
  tab.reload()
  wait(5s)
  expect coins_left(tab) == "4" and names(tab) == ["Tape 1", "Coin 1"]
  expect listed_captions(tab, 2) == ["0.45 s: coin lands on plastic, middle"]
  expect Speaker.play.calls.size == 2

  tab.press("r")
  expect Speaker.play.calls[2].args.cues == Speaker.play.calls[1].args.cues

  tab.click("Show captions")
  tab.press_in(entry(1), "space")
  wait(2s)
  expect names(tab) == ["Tape 1", "Coin 1"] and tab.count(css(".caption, .entry-caption")) == 0
  expect Speaker.play.calls[3].args.cues == Speaker.play.calls[0].args.cues
  expect coins_left(tab) == "4" and counts(tab) == ["19", "01"]
}

test "a night that was saved before there were coins opens with five, and its tapes can be heard" {
  tab = open_store()
  saved =
    `{"night":"monday","is_mirrored":false,"throws":[{"tilt":26,"shove":8},{"tilt":-6,"shove":2}]}`
  tab.store(:session, "progress", saved)
  tab.store(:local, "scores", `{"best":{"friday":17}}`)
  tab.reload()
  expect counts(tab) == ["18", "02"]
    and coins_left(tab) == "5"
    and names(tab) == ["Tape 1", "Tape 2"]
  expect bests(tab)[4] == "17"

  // The third tape sounds as it would have, so the pile is the same, and listening hasn't moved it.
  tab.click(entry(1))
  tab.click(entry(2))
  post(tab, creeping_throws()[2])
  expect Speaker.play.calls.map(call => call.args.cues)
    == play(:monday, creeping_throws()[..3]).drops.map(drop => drop.cues())
}
