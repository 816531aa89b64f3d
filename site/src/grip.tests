import test_tabs { BrowserTab, css, open_tab, wait }
import ./page_helpers { Mute, counts }
import ./speaker { Speaker }

with test_tabs, Speaker = Mute {}

const wall = css("#wall")

fn readings(tab: BrowserTab) -> List<Text> { tab.texts(css(".reading")) }

// Takes hold in the middle of the slot, and drags 8 cm left and 6 cm down.
fn begin_drag(tab: BrowserTab) {
  tab.point_at(wall, 0.0, 0.0)
  tab.pointer_down()
  tab.point_at(wall, -8.0, 6.0)
}

test "dragging aims the tape, and letting go posts it" {
  tab = open_tab("/")
  begin_drag(tab)
  expect readings(tab) == ["12° left", "8 of 10"] and counts(tab) == ["20", "00"]
  tab.point_at(wall, 32.0, -30.0)
  expect readings(tab) == ["30° right", "1 of 10"]
  tab.pointer_up()
  expect counts(tab) == ["19", "01"]

  // With the button up, moving over the slot does nothing.
  wait(4s)
  tab.point_at(wall, -5.0, 5.0)
  expect readings(tab) == ["30° right", "1 of 10"]
}

test "Escape cancels a drag" {
  tab = open_tab("/")
  begin_drag(tab)
  tab.press("escape")
  tab.pointer_up()
  expect readings(tab) == ["level", "5 of 10"] and counts(tab) == ["20", "00"]
}

test "a tape that's posted by the keyboard in the middle of a drag isn't followed by another" {
  tab = open_tab("/")
  begin_drag(tab)
  tab.press("space")
  wait(4s)
  tab.pointer_up()
  expect counts(tab) == ["19", "01"]
}

test "a second finger doesn't take the tape, and an interrupted touch posts nothing" {
  tab = open_tab("/")
  tab.finger_down(wall, 0.0, 0.0)
  tab.finger_move(wall, 4.0, 4.0)
  tab.finger_down(wall, -5.0, 0.0, finger: 2)
  tab.finger_up(finger: 2)
  expect readings(tab) == ["6° right", "7 of 10"] and counts(tab) == ["20", "00"]
  tab.cancel_touch()
  expect readings(tab) == ["level", "5 of 10"] and counts(tab) == ["20", "00"]

  tab.tap(css("#grip"))
  expect counts(tab) == ["19", "01"]
}

test "a take-back in the middle of a drag keeps the aim, and letting go posts nothing" {
  tab = open_tab("/")
  tab.press("space")
  wait(3s)
  begin_drag(tab)
  tab.press("u")
  tab.pointer_up()
  expect readings(tab) == ["12° left", "8 of 10"] and counts(tab) == ["20", "00"]
}
