import test_tabs { BrowserTab, css, open_tab, wait }
import ./captions { captions_of }
import ./helpers { could_tell_of, creeping_throws, hardest_knock, play, winning_throws }
import ./page_helpers {
  Mute, coins_left, counts, drop_coin, entry, is_flap_shut, listed_captions, open_store, post,
  readings, resume, street_captions,
}
import ./throw { Throw }
import ./visit { Progress }

with test_tabs, Speaker = Mute {}

test "twenty different tapes are in hand, with the first held up to the slot" {
  tab = open_tab("/")
  expect counts(tab) == ["20", "00"]
  expect tab.texts(css(".held .title")) == ["Laser Dentist"]
  expect tab.count(css(".waiting")) == 19
  expect Set.of(tab.texts(css(".title"))).size == 20
}

test "a posted tape leaves the hand, and the next is taken from the stack" {
  tab = open_store()
  post(tab, Throw {})
  expect counts(tab) == ["19", "01"]
  expect tab.texts(css(".held .title")) == ["Moth Cop"]
  expect tab.count(css(".waiting")) == 18
}

test "the sliders tilt the tape in hand, and its path bends toward the low end" {
  tab = open_tab("/")
  tab.type("Tilt", "-12")
  tab.type("Shove", "8")
  expect readings(tab) == ["12° left", "8 of 10"]
  expect tab.attribute(css(".held-tape"), "transform") == "rotate(-12) scale(1.400)"

  // After 0.42 s at 12 × 8 × 0.45 cm a second, it has gone 18.14 cm across and 21.61 cm down.
  expect tab.count(css(".aim-dot[cx='-18.14'][cy='21.61']")) == 1
}

test "the speaker is given each drop's contacts, and nothing else" {
  tab = open_store()
  tab.type("Tilt", "5")
  wait(5s)
  expect Speaker.play.calls.is_empty()

  throws = [Throw { tilt: -25, shove: 9 }, Throw { tilt: 3, shove: 2 }]
  for throw in throws { post(tab, throw) }
  wait(5s)
  expect Speaker.play.calls.size == 2
  for number, drop in play(:monday, throws).drops {
    expect Speaker.play.calls[number].args.cues == drop.cues()
    expect Speaker.play.calls[number].args.from_ms == -200
  }
}

test "a tape can't be posted while the last is still falling" {
  tab = open_tab("/")
  tab.click("Post it")
  wait(500ms)
  tab.press_in("Listen…", "enter")
  wait(3s)
  expect counts(tab) == ["19", "01"] and Speaker.play.calls.size == 1
}

// The flap shuts at 0.075 s. The first tape falls 36.4 cm in 0.545 s, and the second 33.2 cm in
// 0.52.
test "a caption comes when its sound does, and stays until the next tape" {
  tab = open_tab("/")
  tab.click("Post it")
  wait(700ms)
  expect street_captions(tab).is_empty()
  wait(100ms)
  expect street_captions(tab) == ["0.47 s: floor booms, middle"]
  wait(5s)
  expect street_captions(tab).first() == "0.47 s: floor booms, middle"

  tab.click("Post it")
  expect street_captions(tab).is_empty()
  wait(800ms)
  expect street_captions(tab).first() == "0.45 s: plastic clacks, middle"
}

test "a landing that follows four other sounds has a caption, in the street and on the list" {
  throw = Throw { tilt: -26, shove: 9 }
  tab = resume(Progress { night: :wednesday, throws: [throw] })
  tab.resize(1440, 800)
  post(tab, throw)
  expect street_captions(tab) == [
    "0.00 s: plastic clacks, left",
    "0.10 s: steel rings, far left",
    "0.11 s: plastic clacks, far left",
    "0.97 s: floor booms, right",
  ]
  expect listed_captions(tab, 2) == street_captions(tab)

  // A narrower street has room for fewer.
  tab.resize(1280, 720)
  expect street_captions(tab) == [
    "0.00 s: plastic clacks, left",
    "0.10 s: steel rings, far left",
    "0.97 s: floor booms, right",
  ]
  tab.resize(390, 800)
  expect street_captions(tab) == ["0.00 s: plastic clacks, left", "0.97 s: floor booms, right"]
}

// Among these tapes, the hardest knock comes first, second, third and fourth of four captions.
test "a street of any width has the first and the hardest knock, and as many more as fit" {
  set_time_limit(120s)
  throws = winning_throws(:thursday)[..17]
  tab = resume(Progress { night: :thursday })
  var positions = Set<Int>()
  for drop in play(:thursday, throws).drops {
    post(tab, drop.throw)
    all = captions_of(drop.cues())
    hardest = all.find_where(it => could_tell_of(it, hardest_knock(drop.cues())))
      else panic("the hardest knock has no caption")
    if all.size == 4 { positions.add(hardest) }
    for (width, room) in [(390, 2), (1280, 3), (1440, 4)] {
      tab.resize(width, 800)
      shown = street_captions(tab)
      expect shown.size == min(room, all.size)
      expect shown[0] == all[0].words() and shown.has(all[hardest].words())
    }
  }

  expect positions.size == 4
}

test "captions can be turned off, for playing by ear alone" {
  tab = open_store()
  post(tab, Throw {})
  tab.click("Show captions")
  expect street_captions(tab).is_empty()
  tab.click("Show captions")
  expect not street_captions(tab).is_empty()
}

test "the meters jump on the side that's struck, and are dark in silence" {
  tab = open_tab("/")
  tab.type("Tilt", "-30")
  tab.type("Shove", "10")
  tab.click("Post it")
  wait(200ms)
  expect tab.count(css(".meter .lit")) == 0
  wait(200ms)
  expect tab.count(css("#left-meter .lit")) >= 7 and tab.count(css("#right-meter .lit")) <= 1
  wait(5s)
  expect tab.count(css(".meter .lit")) == 0
}

test "a tape that was posted just before the tab was hidden has landed when it's shown again" {
  tab = open_tab("/")
  tab.click("Post it")
  wait(100ms)
  tab.hide()
  wait(1m)
  tab.show()
  wait(100ms)
  expect tab.is_visible("Post it") and counts(tab) == ["19", "01"]
}

test "on a phone, the slot and the button are both on the first screen" {
  tab = open_tab("/")
  tab.resize(360, 640)
  expect tab.is_visible("Drag the tape, let go, and listen.")
  expect not tab.overflows_horizontally(css("html"))
  button = tab.bounding_box("Post it")
  expect button.y + button.height <= 640.0
}

// Whether a thing is wholly in the window from side to side, and clear of the wall's marks.
fn is_clear_of_marks(tab: BrowserTab, target: Str, width: Int) -> Bool {
  (box, marks) = (tab.bounding_box(target), tab.bounding_box(css(".ruler")))
  0.0 <= box.x
    and box.x + box.width <= F64(width)
    and (box.y >= marks.y + marks.height or box.x >= marks.x + marks.width)
}

// A click fails if its target is covered, or can't be scrolled to.
test "on a phone, upright or sideways, all can be reached and nothing covers the wall's marks" {
  set_time_limit(120s)
  tab = resume(Progress { throws: creeping_throws() })
  (width, height) = each((320, 568), (390, 800), (568, 320), (740, 280), (844, 390))
  tab.resize(width, height)
  drop_coin(tab, Throw { tilt: 30, shove: 10 })
  expect street_captions(tab).size == 2 and not tab.overflows_horizontally(css("html"))
  expect not tab.overflows_horizontally(css(".display"))

  street = tab.bounding_box(css(".street"))
  for row in 1..=2 {
    caption = css(".caption:nth-child({row})")
    box = tab.bounding_box(caption)
    expect is_clear_of_marks(tab, caption, width) and box.y + box.height <= street.y + street.height
  }

  // A finger on the street chalks, so there has to be somewhere else to scroll the page from.
  expect F64(height) - street.height >= 200.0 or F64(width) - street.width >= 200.0

  for target in [
    entry(1),
    entry(6),
    "Show captions",
    "Take it back",
    "Post it",
  ] {
    tab.click(target)
    for part in [".deck", "aside"] { expect is_clear_of_marks(tab, css(part), width) }
  }

  expect Speaker.play.calls.size == 4 and counts(tab) == ["15", "05"]
  tab.click("Friday")
  tab.click("Walk away")
  expect tab.is_visible("Friday night")
}

test "in a wide window, the list and the notice keep clear of the captions" {
  tab = resume(Progress { throws: creeping_throws() })
  tab.resize(each(1024, 1280), 720)
  (paper, caption) = (tab.bounding_box(css("aside")), tab.bounding_box(css(".caption:first-child")))
  expect paper.y + paper.height <= caption.y
}

test "in a wide window, the controls keep to one row, whatever they say" {
  set_time_limit(120s)
  tab = open_tab("/")
  tab.resize(each(960, 1024, 1120, 1279, 1280), 720)
  for (slider, most) in [("Tilt", "30"), ("Shove", "10")] { tab.type(slider, most) }
  expect tab.bounding_box(css(".deck")).height < 100.0
  tab.click("Post it")
  expect tab.bounding_box(css(".deck")).height < 100.0
}

test "clicking and typing at random breaks nothing" {
  set_time_limit(120s)
  open_tab("/").run_random_steps(80)
}

// The shove takes 200 ms, and the flap's snap comes 75 ms after it.
test "the flap is pushed open by the tape, and is shut by the time that it's heard" {
  tab = open_tab("/")
  expect is_flap_shut(tab)
  tab.click("Post it")
  wait(230ms)
  expect not is_flap_shut(tab)
  wait(90ms)
  expect is_flap_shut(tab) and tab.count(css(".held")) == 0
}

test "a coin has one sound after the flap, and leaves the tapes and the aim as they were" {
  tab = open_store()
  expect coins_left(tab) == "5"
  drop_coin(tab, Throw {})
  expect Speaker.play.calls.size == 1 and Speaker.play.calls[0].args.from_ms == -200
  expect Speaker.play.calls[0].args.cues.map(cue => cue.ms) == [75, 545]
  expect street_captions(tab) == ["0.47 s: coin lands on the floor, middle"]
  expect coins_left(tab) == "4" and counts(tab) == ["20", "00"]

  drop_coin(tab, Throw { tilt: 30, shove: 10 })
  expect street_captions(tab)
    == ["0.13 s: coin glances off steel, far right", "0.47 s: coin lands on the floor, right"]
  expect readings(tab) == ["30° right", "10 of 10"]
  expect tab.texts(css(".held .title")) == ["Laser Dentist"]
}

// It lands 745 ms after the click.
test "a coin pushes the flap open, and a tape is offered within half a second of its landing" {
  tab = open_tab("/")
  tab.click("Drop a coin")
  expect tab.count(css(".held-coin")) == 1 and tab.count(css(".waiting")) == 20
  wait(230ms)
  expect not is_flap_shut(tab)
  wait(515ms)
  expect is_flap_shut(tab) and tab.is_visible("Listen…") and tab.is_disabled("Drop a coin")
  wait(500ms)
  expect tab.is_visible("Post it") and not tab.is_disabled("Drop a coin")
}
