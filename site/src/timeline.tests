import ./helpers { play }
import ./throw { Throw }

test "every time on the timeline is in just one drop, in order" {
  drops =
    play(:monday, [Throw {}, Throw { tilt: 20, shove: 3 }, Throw { tilt: -9, shove: 9 }]).drops
  var at = 0
  for number, drop in drops {
    expect start_of(drops, number) == at
    for ms in 0..=drop.duration_ms() {
      expect locate(drops, at) == Playhead { number, ms }
      at += 1
    }
  }

  expect end_of(drops) == at - 1
  expect locate(drops, -5) == Playhead { number: 0, ms: 0 }
  expect locate(drops, at + 5000) == locate(drops, end_of(drops))
}

test "an empty timeline has nowhere to be" { expect locate([], 0) is none and end_of([]) == 0 }

test "a coin that isn't replayed has no time, and stepping passes over it" {
  var game = play(:monday, [Throw {}, Throw {}])
  expect game.drop_coin(Throw {}) and game.take_back() and game.post(Throw {})
  drops = game.drops
  second_tape = drops[0].duration_ms() + 1

  expect locate(drops, second_tape - 1)?.number == 0
  expect locate(drops, second_tape) == Playhead { number: 2, ms: 0 }
  expect end_of(drops) == second_tape + drops[2].duration_ms()
  expect start_after(drops, 0, 1) == second_tape and start_after(drops, 2, -1) == 0
  expect locate(drops[..2], 60_000)?.number == 0 and locate(drops[1..2], 0) is none
}
