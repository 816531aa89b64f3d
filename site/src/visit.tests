import json
import ./helpers { play, throws_of, winning_throws }

test "a visit that's saved and resumed has the very same drops, whichever way round its bin is" {
  var visit = Visit(each(Night.all), each(false, true))
  for throw in winning_throws(visit.night) {
    _ = visit.post(throw)
    visit.listen_until(60_000)
  }

  resumed = Visit.resume(json.decode<Progress>(json.encode(visit.progress())))
  expect resumed == visit
}

// There are coins before the first tape, two in a row, and one that's still falling at the end.
test "coins are saved and resumed in their places among the tapes" {
  var visit = Visit(each(Night.all), each(false, true))
  for turn, throw in throws_of("30,10 26,8 -10,10 10,10 -6,2 -17,6 0,5 21,7 -30,10") {
    expect if [0, 2, 3, 6, 8].has(turn) { visit.drop_coin(throw) } else { visit.post(throw) }
    resumed = Visit.resume(json.decode<Progress>(json.encode(visit.progress())))
    visit.listen_until(60_000)
    expect resumed == visit
  }
}

test "a night that was saved before there were coins has its pile, and all five" {
  saved =
    `{"night":"monday","is_mirrored":false,"throws":[{"tilt":26,"shove":8},{"tilt":-6,"shove":2}]}`
  game = Visit.resume(json.decode<Progress>(saved)).game
  expect game == play(:monday, throws_of("26,8 -6,2")) and game.coins_left == 5
}

test "only one thing falls at a time" {
  var visit = Visit(:monday, false)
  expect if each(false, true) { visit.drop_coin(Throw {}) } else { visit.post(Throw {}) }
  visit.listen_until(540)
  expect not visit.post(Throw {}) and not visit.drop_coin(Throw {}) and visit.game.drops.size == 1
}
