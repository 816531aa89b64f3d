import test_tabs { BrowserTab, css, open_tab, wait }
import ./page_helpers { Mute, coins_left, counts, listed_captions, names, readings, wall }
import ./slab { Slab, direction, vector }
import ./speaker { Speaker }

with test_tabs, Speaker = Mute {}

// Takes hold in the middle of the slot, and drags 8 cm left and 6 cm down.
fn begin_drag(tab: BrowserTab) {
  tab.point_at(wall, 0.0, 0.0)
  tab.pointer_down()
  tab.point_at(wall, -8.0, 6.0)
}

test "dragging aims the tape, and letting go posts it" {
  tab = open_tab("/")
  begin_drag(tab)
  expect readings(tab) == ["12° left", "8 of 10"] and counts(tab) == ["20", "00"]
  tab.point_at(wall, 32.0, -30.0)
  expect readings(tab) == ["30° right", "1 of 10"]
  tab.pointer_up()
  expect counts(tab) == ["19", "01"]

  // With the button up, moving over the slot does nothing.
  wait(4s)
  tab.point_at(wall, -5.0, 5.0)
  expect readings(tab) == ["30° right", "1 of 10"]
}

test "Escape cancels a drag" {
  tab = open_tab("/")
  begin_drag(tab)
  tab.press("escape")
  tab.pointer_up()
  expect readings(tab) == ["level", "5 of 10"] and counts(tab) == ["20", "00"]
}

test "a tape that's posted by the keyboard in the middle of a drag isn't followed by another" {
  tab = open_tab("/")
  begin_drag(tab)
  tab.press("space")
  wait(4s)
  tab.pointer_up()
  expect counts(tab) == ["19", "01"]
}

test "a coin in the middle of a drag takes its aim, and letting go posts nothing" {
  tab = open_tab("/")
  begin_drag(tab)
  tab.press("d")
  wait(3s)
  tab.pointer_up()
  expect counts(tab) == ["20", "00"] and coins_left(tab) == "4"
  expect readings(tab) == ["12° left", "8 of 10"] and names(tab) == ["Coin 1"]
  expect listed_captions(tab, 1) == ["0.47 s: coin lands on the floor, far left"]
}

test "a second finger doesn't take the tape, and an interrupted touch posts nothing" {
  tab = open_tab("/")
  tab.finger_down(wall, 0.0, 0.0)
  tab.finger_move(wall, 4.0, 4.0)
  tab.finger_down(wall, -5.0, 0.0, finger: 2)
  tab.finger_up(finger: 2)
  expect readings(tab) == ["6° right", "7 of 10"] and counts(tab) == ["20", "00"]
  tab.cancel_touch()
  expect readings(tab) == ["level", "5 of 10"] and counts(tab) == ["20", "00"]

  tab.tap(css("#grip"))
  expect counts(tab) == ["19", "01"]
}

test "a take-back in the middle of a drag keeps the aim, and letting go posts nothing" {
  tab = open_tab("/")
  tab.press("space")
  wait(3s)
  begin_drag(tab)
  tab.press("u")
  tab.pointer_up()
  expect readings(tab) == ["12° left", "8 of 10"] and counts(tab) == ["20", "00"]
}

fn press_at(tab: BrowserTab, is_finger: Bool, x: F64, y: F64) {
  if is_finger {
    tab.finger_down(wall, x, y)
  } else {
    tab.point_at(wall, x, y)
    tab.pointer_down()
  }
}

fn move_to(tab: BrowserTab, is_finger: Bool, x: F64, y: F64) {
  if is_finger { tab.finger_move(wall, x, y) } else { tab.point_at(wall, x, y) }
}

fn lift(tab: BrowserTab, is_finger: Bool) {
  if is_finger { tab.finger_up() } else { tab.pointer_up() }
}

// The grid takes in the opening, both ends of the tape, the plate's rim and the tiles round it.
// Each press that doesn't take hold is dragged into the slot, and let go there.
test "only the held tape and the opening take hold, and the rest of the outline chalks" {
  set_time_limit(240s)
  (tilt, shove, is_finger) = each((0, 5, false), (30, 10, false), (-30, 10, true), (0, 1, true))
  tab = open_tab("/")
  tab.type("Tilt", "{tilt}")
  tab.type("Shove", "{shove}")
  aim = readings(tab)
  size = 1.08 + 0.04 * F64(shove)
  expect tab.attribute(css(".held-tape"), "transform") == "rotate({tilt}) scale({size.to_fixed(3)})"
  tape = Slab {
    center: vector(0.0, 0.0),
    along: direction(F64(tilt)),
    half_length: 9.5 * size,
    half_thickness: 1.6 * size,
  }

  for x in [-13.6, -11.0, -10.0, 10.0, 11.0, 12.6] {
    for y in [-7.0, -6.0, 1.0, 6.0, 7.0, 8.9] {
      takes_hold = (x.abs() < 10.5 and y.abs() < 6.5) or tape.distance_to(vector(x, y)) == 0.0
      press_at(tab, is_finger, x, y)
      move_to(tab, is_finger, 0.0, 3.0)
      expect (tab.count(css("#grip.holding")) == 1) == takes_hold
      if takes_hold { tab.press("escape") }
      lift(tab, is_finger)

      expect counts(tab) == ["20", "00"] and readings(tab) == aim
      chalks = not takes_hold and y > -6.5
      expect tab.count(css(".chalk-line")) == (if chalks { 1 } else { 0 })
      if chalks { tab.click("Wipe it off") }
    }
  }
}

test "no tape is held while one falls, so its place chalks, even if the stroke outlasts the fall" {
  is_finger = each(false, true)
  tab = open_tab("/")
  tab.press("space")
  wait(400ms)
  press_at(tab, is_finger, 11.5, 0.0)
  wait(3s)
  move_to(tab, is_finger, 8.0, 0.0)
  lift(tab, is_finger)
  expect tab.attribute(css(".chalk-line"), "points") == "8,0.0 8,0.0 10,0.0 12,0.0"
  expect counts(tab) == ["19", "01"] and tab.is_visible("Post it")
}
