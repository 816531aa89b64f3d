import json
import test_tabs { BrowserTab, css, open_tab, role, wait }
import ./page_helpers {
  Mute, coins_left, counts, entry, jam_the_slot, on_screen, open_store, readings, resume, wall,
}
import ./speaker { Speaker }
import ./throw { Throw }
import ./visit { Progress, SpentCoin }

with test_tabs, Speaker = Mute {}

test "the arrows aim, within the limits, and the space bar posts" {
  tab = open_tab("/")
  for key in ["left", "left", "left", "right", "up", "up", "down"] { tab.press(key) }
  expect readings(tab) == ["4° left", "6 of 10"]
  for _ in 0..20 {
    tab.press("right")
    tab.press("down")
  }

  expect readings(tab) == ["30° right", "1 of 10"]
  tab.press("space")
  expect counts(tab) == ["19", "01"]
}

test "holding the space bar posts one tape" {
  tab = open_tab("/")
  tab.key_down("space")
  wait(3s)
  tab.key_repeat("space")
  expect counts(tab) == ["19", "01"]
}

test "holding R plays the latest entry once" {
  tab = resume(Progress { throws: [Throw {}] })
  tab.key_down("r")
  wait(3s)
  tab.key_repeat("r")
  expect Speaker.play.calls.size == 1
}

test "holding the space bar plays the replay, and doesn't pause it" {
  tab = resume(Progress { throws: List.filled(10, Throw {}) })
  tab.type("Replay", "0")
  tab.key_down("space")
  for _ in 0..2 {
    wait(500ms)
    tab.key_repeat("space")
    expect on_screen(tab) == "Play"
  }
}

test "a control that has the focus keeps its own keys" {
  tab = open_tab("/")
  tab.press_in("Show captions", "space")
  expect tab.attribute("Show captions", "aria-pressed") == "false" and counts(tab) == ["20", "00"]
  tab.press_in("Shove", "right")
  expect readings(tab) == ["level", "6 of 10"]
  tab.press("space")
  expect counts(tab) == ["19", "01"]
}

test "Space posts after a click on Drop a coin, but drops a coin once Tab has come back to it" {
  tab = open_store()
  tab.click("Drop a coin")
  wait(2s)
  tab.press("space")
  expect counts(tab) == ["19", "01"] and coins_left(tab) == "4"

  wait(3s)
  tab.press("tab")
  tab.press("shift+tab")
  expect tab.is_focused("Drop a coin")
  tab.press("space")
  expect counts(tab) == ["19", "01"] and coins_left(tab) == "3"
}

test "Space posts after a refused click on Take it back, which is still unused" {
  tab = open_store()
  tab.press("space")
  wait(400ms)
  tab.point_at("Take it back", 20.0, 20.0)
  tab.pointer_down()
  tab.pointer_up()
  wait(3s)
  tab.press("space")
  expect counts(tab) == ["18", "02"]
  wait(3s)
  expect not tab.is_disabled("Take it back")
}

fn tab_to(tab: BrowserTab, target: Str) {
  for _ in 0..30 {
    tab.press("tab")
    if tab.is_focused(target) { return }
  }

  panic("Tab never reaches {target}")
}

fn click_or_tap(tab: BrowserTab, target: Str, is_finger: Bool) {
  if is_finger { tab.tap(target) } else { tab.click(target) }
}

fn expect_space_to_post(tab: BrowserTab) {
  (in_hand, coins) = (counts(tab)[0].to_int() else panic("no count"), coins_left(tab))
  tab.press("space")
  expect counts(tab)[0].to_int() == in_hand - 1 and coins_left(tab) == coins
}

// The count of buttons is there so that a new one can't be left out.
test "after a click or a tap on any button or entry, Space posts" {
  set_time_limit(120s)
  is_finger = each(false, true)
  tab = resume(Progress {
    throws: [Throw {}],
    coins: [SpentCoin { after_tapes: 1, throw: Throw {} }],
  })

  for key in ["c", "enter", "escape"] { tab.press(key) }
  buttons: List<Text> = [
    "Post it", "Drop a coin", "Take it back", "Show captions", "Wipe it off",
    entry(1), entry(2),
    "Monday", "Tuesday", "Wednesday", "Thursday", "Friday",
  ]
  expect tab.count(css("button")) == buttons.size

  for number, button in buttons {
    // This keeps the pile clear of the flap.
    tab.type("Tilt", if number % 2 == 0 { "-25" } else { "25" })
    click_or_tap(tab, button, is_finger)
    if tab.is_visible("Stay") { click_or_tap(tab, "Stay", is_finger) }
    wait(6s)
    expect_space_to_post(tab)
    wait(6s)
  }
}

test "after a click or a tap on any button in the replay, Space plays and pauses, or posts anew" {
  set_time_limit(120s)
  is_finger = each(false, true)
  tab = resume(Progress { throws: List.filled(10, Throw {}) })
  stays: List<Text> = ["Previous tape", role(:button, "Play"), "Next tape", "Show captions"]
  leaves: List<Text> = [
    "Try again", "On to Tuesday", "Monday, best 10", "Tuesday", "Wednesday", "Thursday", "Friday",
  ]
  expect tab.count(css("button")) == stays.size + leaves.size

  for button in stays {
    tab.type("Replay", "5000")
    click_or_tap(tab, button, is_finger)
    was_playing = on_screen(tab) == "Play"
    for is_playing in [not was_playing, was_playing] {
      tab.press("space")
      expect on_screen(tab) == (if is_playing { "Play" } else { "Pause" })
    }
  }

  for button in leaves {
    tab.store(:session, "progress", json.encode(Progress { throws: List.filled(10, Throw {}) }))
    tab.reload()
    click_or_tap(tab, button, is_finger)
    expect_space_to_post(tab)
  }
}

// The question gives the focus back to the night's button as it closes.
test "after the question about walking away, Space posts unless the keys alone were used" {
  tab = resume(Progress { throws: [Throw {}] })
  (is_asked_by_click, answer) = (each(false, true), each("click", "space", "escape"))
  if is_asked_by_click {
    tab.click("Tuesday")
  } else {
    tab_to(tab, "Tuesday")
    tab.press("space")
  }

  if answer == "space" { tab_to(tab, "Stay") }
  if answer == "click" { tab.click("Stay") } else { tab.press(answer) }
  expect not tab.is_visible("Stay") and counts(tab) == ["19", "01"]

  if is_asked_by_click or answer == "click" {
    expect_space_to_post(tab)
  } else {
    tab.press("space")
    expect tab.is_visible("Stay") and counts(tab) == ["19", "01"]
  }
}

// A button goes on looking pressed for a moment after a tap. Holding it makes that moment last.
test "Space doesn't also click a button that still looks pressed" {
  tab = resume(Progress { throws: List.filled(10, Throw {}) })
  tab.type("Replay", "0")
  tab.point_at("Next tape", 10.0, 10.0)
  tab.pointer_down()
  for mode in ["Play", "Pause"] {
    tab.press("space")
    expect on_screen(tab) == mode and readings(tab) == ["1. Laser Dentist"]
  }
}

test "Space still posts after whatever else leaves the focus on a button that was clicked" {
  tab = open_store()
  tab.click("Drop a coin")
  wait(2s)
  match each("an arrow", "another window", "a finger's stroke", "a press that slides off") {
    "an arrow" => tab.press("left")
    "another window" => tab.press("alt+tab")
    "a finger's stroke" => {
      tab.finger_down(wall, -20.0, 30.0)
      tab.finger_move(wall, 20.0, 30.0)
      tab.finger_up()
    }
    else => tab.drag("Show captions", css("#coins"))
  }

  expect_space_to_post(tab)
}

test "once the wall is clear, the same keys work the replay" {
  tab = open_store()
  jam_the_slot(tab)
  tab.press("left")
  tab.press("left")
  tab.press("right")
  tab.press("space")
  expect on_screen(tab) == "Pause" and readings(tab) == ["9. Turbo Vicar"]
}

// These are the figures that chalk.tests gets with a mouse, for the same line and the same stack.
test "the keys alone can play a night, chalk it, have it marked and start the next" {
  tab = open_store()
  tab.press("c")
  for _ in 0..28 { tab.press("shift+right") }
  tab.press("escape")
  for _ in 0..10 {
    tab.press("space")
    wait(3s)
  }

  expect tab.texts(css(".chalk-score")) == ["On average, your chalk was 9.9 cm out."]
  expect tab.count(css(".miss")) == 29
  tab.press_in("On to Tuesday", "enter")
  expect tab.is_visible("Tuesday night") and tab.count(css(".chalk-line")) == 0
}

test "the keys can mark any column of the wall at any depth" {
  set_time_limit(120s)
  tab = open_tab("/")
  tab.press("c")
  for depth in reverse -6..=38 {
    for _ in 0..29 {
      tab.press("space")
      tab.press(if depth % 2 == 0 { "right" } else { "left" })
    }

    // Moving up to the next row leaves no mark.
    tab.press("up")
    row = List.filled_by(29, column => "{2 * column - 28},{depth}.0")
    expect tab.attribute(css(".chalk-line"), "points") == "{row[0]} {row.join(" ")}"
  }

  expect counts(tab) == ["20", "00"]
}

test "D drops one coin however long it's held, and nothing else goes in while that falls" {
  tab = open_tab("/")
  tab.key_down("d")
  wait(3s)
  tab.key_repeat("d")
  tab.key_up("d")
  expect coins_left(tab) == "4"

  tab.press("d")
  wait(500ms)
  for key in ["space", "d"] { tab.press(key) }
  wait(3s)
  expect coins_left(tab) == "3" and counts(tab) == ["20", "00"] and Speaker.play.calls.size == 2
}
