import test_tabs { css }
import ./page_helpers { Mute, counts, open_store, post }
import ./speaker { Speaker }

with test_tabs, Speaker = Mute {}

test "a night that's under way is still there after a reload" {
  tab = open_store()
  tab.click("Friday")
  for _ in 0..3 { post(tab, Throw {}) }
  tab.reload()
  expect counts(tab) == ["17", "03"] and tab.is_visible("Friday night")
  expect tab.texts(css(".held .title")) == ["Dial M for Modem"]
}
