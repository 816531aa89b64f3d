import test_tabs { BrowserTab, css, open_tab }
import ./page_helpers { Mute, counts, jam_the_slot, open_store, readings, resume, wall }
import ./speaker { Speaker }
import ./throw { Throw }
import ./visit { Progress }

with test_tabs, Speaker = Mute {}

fn chalk_across(tab: BrowserTab, from: F64, to: F64, depth: F64) {
  tab.point_at(wall, from, depth)
  tab.pointer_down()
  tab.point_at(wall, to, depth)
  tab.pointer_up()
}

test "chalk goes where the pointer does while it's down, and can be wiped off" {
  tab = open_tab("/")
  chalk_across(tab, 10.0, 12.0, 20.0)
  tab.point_at(wall, -20.0, 30.0)
  expect tab.attribute(css(".chalk-line"), "points") == "10,20.0 10,20.0 12,20.0"
  expect counts(tab) == ["20", "00"]
  tab.click("Wipe it off")
  expect tab.count(css(".chalk-line")) == 0
}

// Nine level tapes reach to 2 mm below the plate, and a tenth would jam the slot.
test "a stroke from the edge of the slot's plate chalks, and so does a click on the tiles beside it" {
  tab = resume(Progress { throws: List.filled(9, Throw {}) })
  chalk_across(tab, -2.0, 2.0, 8.9)
  expect counts(tab) == ["11", "09"] and readings(tab) == ["level", "5 of 10"]
  expect tab.attribute(css(".chalk-line"), "points") == "-2,8.9 -2,8.9 0,8.9 2,8.9"

  chalk_across(tab, 13.6, 13.6, 3.0)
  expect counts(tab) == ["11", "09"] and tab.count(css(".chalk-line[points='14,3.0 14,3.0']")) == 1

  // The held tape sticks out past the opening.
  chalk_across(tab, 11.5, 11.5, 0.0)
  expect counts(tab) == ["10", "10"]
}

// The stack is 32 cm tall under 9 of the 29 columns, and 9 × 32 / 29 is 9.9.
test "the receipt marks the chalk line, which is gone by the next try" {
  tab = open_store()
  chalk_across(tab, -28.0, 28.0, 37.99)
  jam_the_slot(tab)
  expect tab.texts(css(".chalk-score")) == ["On average, your chalk was 9.9 cm out."]
  expect tab.count(css(".miss")) == 29 and tab.count(css(".miss[d$='V 38.0']")) == 20

  // It's too late to improve the guess.
  chalk_across(tab, -8.0, 8.0, 10.0)
  expect tab.texts(css(".chalk-score")) == ["On average, your chalk was 9.9 cm out."]
  tab.click("Try again")
  expect tab.count(css(".chalk-line")) == 0
}

test "the receipt marks a line only if it's at least half way across" {
  (end, mark) = each(
    (-2.0, "Chalk at least half way across to have your line marked."),
    (0.0, "On average, your chalk was 13.3 cm out."),
  )
  tab = open_store()
  chalk_across(tab, -28.0, end, 30.0)
  jam_the_slot(tab)
  expect tab.texts(css(".chalk-score")) == [mark]
}

test "a second finger neither chalks nor ends the first one's stroke" {
  tab = open_tab("/")
  tab.finger_down(wall, -20.0, 30.0)
  tab.finger_down(wall, 20.0, 20.0, finger: 2)
  tab.finger_up(finger: 2)
  tab.finger_move(wall, -16.0, 30.0)
  tab.finger_up()
  expect tab.count(css(".chalk-line")) == 1
  expect tab.attribute(css(".chalk-line"), "points") == "-20,30.0 -20,30.0 -18,30.0 -16,30.0"
}

test "the ruler's last mark is on the floor, at the silence of an empty bin" {
  tab = open_tab("/")
  expect tab.texts(css(".ruler text")) == ["0.1 s", "0.2 s", "0.3 s", "0.4 s", "0.47 s"]
  expect tab.count(css(".notch[d^='M -29 38.1 ']")) == 1
}

test "the keyboard can reach the chalk, and draw with it" {
  tab = open_tab("/")
  tab.press("tab")
  for key in ["up", "up", "shift+right"] { tab.press(key) }
  expect tab.count(css(".chalk-line")) == 1
  expect tab.attribute(css(".chalk-line"), "points") == "-28,36.0 -28,36.0 -26,36.0"
  expect readings(tab) == ["level", "5 of 10"]
}

test "the keyboard's chalk stays on the wall, and Escape gives the keys back to the tape" {
  tab = open_tab("/")
  for key in ["c", "left", "down", "enter"] { tab.press(key) }
  for _ in 0..50 {
    tab.press("right")
    tab.press("up")
  }

  for key in ["enter", "escape", "right"] { tab.press(key) }
  expect tab.count(css(".chalk-line[points='-28,38.0 -28,38.0']")) == 1
  expect tab.count(css(".chalk-line[points='28,-6.0 28,-6.0']")) == 1
  expect tab.count(css("#chalk circle[cx='28'][cy='-6']")) == 1
  expect readings(tab) == ["2° right", "5 of 10"] and counts(tab) == ["20", "00"]
}
