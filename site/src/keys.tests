import test_tabs { BrowserTab, css, open_tab, wait }
import ./page_helpers { Mute, coins_left, counts, jam_the_slot, open_store }
import ./speaker { Speaker }

with test_tabs, Speaker = Mute {}

test "the arrows aim, within the limits, and the space bar posts" {
  tab = open_tab("/")
  for key in ["left", "left", "left", "right", "up", "up", "down"] { tab.press(key) }
  expect tab.texts(css(".reading")) == ["4° left", "6 of 10"]
  for _ in 0..20 {
    tab.press("right")
    tab.press("down")
  }

  expect tab.texts(css(".reading")) == ["30° right", "1 of 10"]
  tab.press("space")
  expect counts(tab) == ["19", "01"]
}

test "holding the space bar posts one tape" {
  tab = open_tab("/")
  tab.key_down("space")
  wait(3s)
  tab.key_repeat("space")
  expect counts(tab) == ["19", "01"]
}

test "a control that has the focus keeps its own keys" {
  tab = open_tab("/")
  tab.press_in("Show captions", "space")
  expect tab.attribute("Show captions", "aria-pressed") == "false" and counts(tab) == ["20", "00"]
  tab.press_in("Shove", "right")
  expect tab.texts(css(".reading")) == ["level", "6 of 10"]
  tab.press("space")
  expect counts(tab) == ["19", "01"]
}

test "Space posts after a click on Drop a coin, but drops a coin once Tab has come back to it" {
  tab = open_store()
  tab.click("Drop a coin")
  wait(2s)
  tab.press("space")
  expect counts(tab) == ["19", "01"] and coins_left(tab) == "4"

  wait(3s)
  tab.press("tab")
  tab.press("shift+tab")
  expect tab.is_focused("Drop a coin")
  tab.press("space")
  expect counts(tab) == ["19", "01"] and coins_left(tab) == "3"
}

test "Space posts after a refused click on Take it back, which is still unused" {
  tab = open_store()
  tab.press("space")
  wait(400ms)
  tab.point_at("Take it back", 20.0, 20.0)
  tab.pointer_down()
  tab.pointer_up()
  wait(3s)
  tab.press("space")
  expect counts(tab) == ["18", "02"]
  wait(3s)
  expect not tab.is_disabled("Take it back")
}

test "once the wall is clear, the same keys work the replay" {
  tab = open_store()
  jam_the_slot(tab)
  tab.press("left")
  tab.press("left")
  tab.press("right")
  tab.press("space")
  expect tab.texts(css(".reading, .on-screen")) == ["Pause", "9. Turbo Vicar"]
}

// These are the figures that chalk.tests gets with a mouse, for the same line and the same stack.
test "the keys alone can play a night, chalk it, have it marked and start the next" {
  tab = open_store()
  tab.press("c")
  for _ in 0..28 { tab.press("shift+right") }
  tab.press("escape")
  for _ in 0..10 {
    tab.press("space")
    wait(3s)
  }

  expect tab.texts(css(".chalk-score")) == ["On average, your chalk was 9.9 cm out."]
  expect tab.count(css(".miss")) == 29
  tab.press_in("On to Tuesday", "enter")
  expect tab.is_visible("Tuesday night") and tab.count(css(".chalk-line")) == 0
}

test "the keys can mark any column of the wall at any depth" {
  set_time_limit(120s)
  tab = open_tab("/")
  tab.press("c")
  for depth in reverse -6..=38 {
    for _ in 0..29 {
      tab.press("space")
      tab.press(if depth % 2 == 0 { "right" } else { "left" })
    }

    // Moving up to the next row leaves no mark.
    tab.press("up")
    row = List.filled_by(29, column => "{2 * column - 28},{depth}.0")
    expect tab.attribute(css(".chalk-line"), "points") == "{row[0]} {row.join(" ")}"
  }

  expect counts(tab) == ["20", "00"]
}

test "D drops one coin however long it's held, and nothing else goes in while that falls" {
  tab = open_tab("/")
  tab.key_down("d")
  wait(3s)
  tab.key_repeat("d")
  tab.key_up("d")
  expect coins_left(tab) == "4"

  tab.press("d")
  wait(500ms)
  for key in ["space", "d"] { tab.press(key) }
  wait(3s)
  expect coins_left(tab) == "3" and counts(tab) == ["20", "00"] and Speaker.play.calls.size == 2
}

test "a sixth coin is refused with no sound, and a tape can still be posted" {
  tab = open_store()
  for _ in 0..6 {
    tab.press("d")
    wait(2s)
  }

  expect coins_left(tab) == "0" and Speaker.play.calls.size == 5 and tab.is_disabled("Drop a coin")
  tab.press("space")
  expect counts(tab) == ["19", "01"]
}
