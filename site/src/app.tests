import test_tabs { css, open_tab }

with test_tabs

test "twenty different tapes wait by the slot, with the first on top" {
  tab = open_tab("/")
  titles = tab.texts(css(".waiting .title"))
  expect Set.of(titles).size == 20
  expect titles.last() == "Laser Dentist"
}
