import test_tabs { becomes_true, css, open_tab }
import ./page_helpers { Mute, coins_left, counts, readings, street_captions }

with test_tabs, Speaker = Mute {}

test "twenty different tapes are in hand, with the first held up to the slot" {
  tab = open_tab("/")
  expect counts(tab) == ["20", "00"]
  expect tab.texts(css(".held .title")) == ["Laser Dentist"]
  expect tab.count(css(".waiting")) == 19
  expect Set.of(tab.texts(css(".title"))).size == 20
}

test "the example in README.md runs as shown" {
  tab = open_tab("/")
  steps: List<(Text, List<Text>)> = [
    ("space", ["0.47 s: floor booms, middle"]),
    ("d", ["0.45 s: coin lands on plastic, middle"]),
    (
      "right right right right right up up up up up d",
      ["0.47 s: coin lands on the floor, far right"],
    ),
    (
      "space",
      [
        "0.36 s: steel rings, far right",
        "0.46 s: plastic clacks, right",
        "0.47 s: floor booms, far right",
      ],
    ),
  ]
  for (keys, due) in steps {
    for key in keys.words() { tab.press(key) }
    expect becomes_true(5s, () => tab.is_visible("Post it"))
    expect street_captions(tab) == due
  }

  expect counts(tab) == ["18", "02"] and coins_left(tab) == "3"
  expect readings(tab) == ["10° right", "10 of 10"]
}

test "clicking and typing at random breaks nothing" {
  set_time_limit(120s)
  open_tab("/").run_random_steps(80)
}
