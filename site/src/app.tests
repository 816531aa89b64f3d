import test_tabs { css, open_tab }
import ./page_helpers { Mute, counts }

with test_tabs, Speaker = Mute {}

test "twenty different tapes are in hand, with the first held up to the slot" {
  tab = open_tab("/")
  expect counts(tab) == ["20", "00"]
  expect tab.texts(css(".held .title")) == ["Laser Dentist"]
  expect tab.count(css(".waiting")) == 19
  expect Set.of(tab.texts(css(".title"))).size == 20
}

test "clicking and typing at random breaks nothing" {
  set_time_limit(120s)
  open_tab("/").run_random_steps(80)
}
