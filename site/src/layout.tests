// How the page fits windows of different sizes.
import test_tabs { BrowserTab, css, open_tab }
import ./helpers { creeping_throws }
import ./page_helpers { Mute, counts, drop_coin, entry, resume, street_captions }
import ./speaker { Speaker }
import ./throw { Throw }
import ./visit { Progress }

with test_tabs, Speaker = Mute {}

test "on a phone, the slot and the button are both on the first screen" {
  tab = open_tab("/")
  tab.resize(360, 640)
  expect tab.is_visible("Drag the tape, let go, and listen.")
  expect not tab.overflows_horizontally(css("html"))
  button = tab.bounding_box("Post it")
  expect button.y + button.height <= 640.0
}

// Whether a thing is wholly in the window from side to side, and clear of the wall's marks.
fn is_clear_of_marks(tab: BrowserTab, target: Str, width: Int) -> Bool {
  (box, marks) = (tab.bounding_box(target), tab.bounding_box(css(".ruler")))
  0.0 <= box.x
    and box.x + box.width <= F64(width)
    and (box.y >= marks.y + marks.height or box.x >= marks.x + marks.width)
}

// A click fails if its target is covered, or can't be scrolled to.
test "on a phone, upright or sideways, all can be reached and nothing covers the wall's marks" {
  set_time_limit(120s)
  tab = resume(Progress { throws: creeping_throws() })
  (width, height) = each((320, 568), (390, 800), (568, 320), (740, 280), (844, 390))
  tab.resize(width, height)
  drop_coin(tab, Throw { tilt: 30, shove: 10 })
  expect street_captions(tab).size == 2 and not tab.overflows_horizontally(css("html"))
  expect not tab.overflows_horizontally(css(".display"))

  street = tab.bounding_box(css(".street"))
  for row in 1..=2 {
    caption = css(".caption:nth-child({row})")
    box = tab.bounding_box(caption)
    expect is_clear_of_marks(tab, caption, width) and box.y + box.height <= street.y + street.height
  }

  // A finger on the street chalks, so there has to be somewhere else to scroll the page from.
  expect F64(height) - street.height >= 200.0 or F64(width) - street.width >= 200.0

  for target in [
    entry(1),
    entry(6),
    "Show captions",
    "Take it back",
    "Post it",
  ] {
    tab.click(target)
    for part in [".deck", "aside"] { expect is_clear_of_marks(tab, css(part), width) }
  }

  expect Speaker.play.calls.size == 4 and counts(tab) == ["15", "05"]
  tab.click("Friday")
  tab.click("Walk away")
  expect tab.is_visible("Friday night")
}

test "in a wide window, the list and the notice keep clear of the captions" {
  tab = resume(Progress { throws: creeping_throws() })
  tab.resize(each(1024, 1280), 720)
  (paper, caption) = (tab.bounding_box(css("aside")), tab.bounding_box(css(".caption:first-child")))
  expect paper.y + paper.height <= caption.y
}

test "in a wide window, the controls keep to one row, whatever they say" {
  set_time_limit(120s)
  tab = open_tab("/")
  tab.resize(each(960, 1024, 1120, 1279, 1280), 720)
  for (slider, most) in [("Tilt", "30"), ("Shove", "10")] { tab.type(slider, most) }
  expect tab.bounding_box(css(".deck")).height < 100.0
  tab.click("Post it")
  expect tab.bounding_box(css(".deck")).height < 100.0
}
