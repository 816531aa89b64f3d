import ./helpers { play }
import ./throw { Throw }

test "every time on the timeline is in just one drop, in order" {
  drops =
    play(:monday, [Throw {}, Throw { tilt: 20, shove: 3 }, Throw { tilt: -9, shove: 9 }]).drops
  var at = 0
  for number, drop in drops {
    expect start_of(drops, number) == at
    for ms in 0..=drop.duration_ms() {
      expect locate(drops, at) == Playhead { number, ms }
      at += 1
    }
  }

  expect end_of(drops) == at - 1
  expect locate(drops, -5) == Playhead { number: 0, ms: 0 }
  expect locate(drops, at + 5000) == locate(drops, end_of(drops))
}

test "an empty timeline has nowhere to be" { expect locate([], 0) is none and end_of([]) == 0 }
