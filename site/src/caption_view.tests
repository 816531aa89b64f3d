import test_tabs { open_tab, wait }
import ./helpers { could_tell_of, hardest_knock, play, winning_throws }
import ./page_helpers { Mute, listed_captions, open_store, post, resume, street_captions }
import ./speaker { Speaker }
import ./throw { Throw }
import ./visit { Progress }

with test_tabs, Speaker = Mute {}

// The flap shuts at 0.075 s. The first tape falls 36.4 cm in 0.545 s, and the second 33.2 cm in
// 0.52.
test "a caption comes when its sound does, and stays until the next tape" {
  tab = open_tab("/")
  tab.click("Post it")
  wait(700ms)
  expect street_captions(tab).is_empty()
  wait(100ms)
  expect street_captions(tab) == ["0.47 s: floor booms, middle"]
  wait(5s)
  expect street_captions(tab).first() == "0.47 s: floor booms, middle"

  tab.click("Post it")
  expect street_captions(tab).is_empty()
  wait(800ms)
  expect street_captions(tab).first() == "0.45 s: plastic clacks, middle"
}

test "a landing that follows four other sounds has a caption, in the street and on the list" {
  throw = Throw { tilt: -26, shove: 9 }
  tab = resume(Progress { night: :wednesday, throws: [throw] })
  tab.resize(1440, 800)
  post(tab, throw)
  expect street_captions(tab) == [
    "0.00 s: plastic clacks, left",
    "0.10 s: steel rings, far left",
    "0.11 s: plastic clacks, far left",
    "0.97 s: floor booms, right",
  ]
  expect listed_captions(tab, 2) == street_captions(tab)

  // A narrower street has room for fewer.
  tab.resize(1280, 720)
  expect street_captions(tab) == [
    "0.00 s: plastic clacks, left",
    "0.10 s: steel rings, far left",
    "0.97 s: floor booms, right",
  ]
  tab.resize(390, 800)
  expect street_captions(tab) == ["0.00 s: plastic clacks, left", "0.97 s: floor booms, right"]
}

// Among these tapes, the hardest knock comes first, second, third and fourth of four captions.
test "a street of any width has the first and the hardest knock, and as many more as fit" {
  set_time_limit(120s)
  throws = winning_throws(:thursday)[..17]
  tab = resume(Progress { night: :thursday })
  var positions = Set<Int>()
  for drop in play(:thursday, throws).drops {
    post(tab, drop.throw)
    all = captions_of(drop.cues())
    hardest = all.find_where(it => could_tell_of(it, hardest_knock(drop.cues())))
      else panic("the hardest knock has no caption")
    if all.size == 4 { positions.add(hardest) }
    for (width, room) in [(390, 2), (1280, 3), (1440, 4)] {
      tab.resize(width, 800)
      shown = street_captions(tab)
      expect shown.size == min(room, all.size)
      expect shown[0] == all[0].words() and shown.has(all[hardest].words())
    }
  }

  expect positions.size == 4
}

test "captions can be turned off, for playing by ear alone" {
  tab = open_store()
  post(tab, Throw {})
  tab.click("Show captions")
  expect street_captions(tab).is_empty()
  tab.click("Show captions")
  expect not street_captions(tab).is_empty()
}
