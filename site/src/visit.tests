import json
import ./drop { Cue, Thing }
import ./helpers { creeping_throws, play, throws_of, winning_throws }

fn reloaded(visit: Visit) -> Visit {
  Visit.resume(json.decode<Progress>(json.encode(visit.progress())))
}

fn started(night: Night, is_mirrored: Bool) -> Visit {
  Visit.resume(Progress { night, is_mirrored })
}

test "a visit that's saved and resumed has the very same drops, whichever way round its bin is" {
  var visit = started(each(Night.all), each(false, true))
  for throw in winning_throws(visit.night) {
    _ = visit.post(throw)
    visit.listen_until(60_000)
  }

  expect reloaded(visit) == visit
}

// There are coins before the first tape, two in a row, and one that's still falling at the end.
test "coins are saved and resumed in their places among the tapes" {
  var visit = started(each(Night.all), each(false, true))
  (tapes, coins) = (creeping_throws(), throws_of("30,10 -10,10 10,10 0,5 -30,10"))
  for is_coin in [true, false, true, true, false, false, true, false, true] {
    expect if is_coin {
      visit.drop_coin(coins[5 - visit.game.coins_left])
    } else {
      visit.post(tapes[visit.game.in_bin()])
    }

    resumed = reloaded(visit)
    visit.listen_until(60_000)
    expect resumed == visit
  }
}

test "a night that was saved before there were coins has its pile, and all five" {
  saved =
    `{"night":"monday","is_mirrored":false,"throws":[{"tilt":26,"shove":8},{"tilt":-6,"shove":2}]}`
  game = Visit.resume(json.decode<Progress>(saved)).game
  expect game == play(:monday, throws_of("26,8 -6,2")) and game.coins_left == 5
}

test "only one thing falls at a time" {
  var visit = started(:monday, false)
  expect if each(false, true) { visit.drop_coin(Throw {}) } else { visit.post(Throw {}) }
  visit.listen_until(540)
  expect not visit.post(Throw {}) and not visit.drop_coin(Throw {}) and visit.game.drops.size == 1
}

test "a night that was saved before there were take-backs has its own unused" {
  saved = `{"night":"monday","is_mirrored":false,"throws":[{"tilt":26,"shove":8}],"coins":[]}`
  var visit = Visit.resume(json.decode<Progress>(saved))
  expect visit.take_back(Throw {}) and visit.game.in_hand == 20 and visit.is_under_way()
}

test "no tape comes back while something is falling" {
  var visit = Visit.resume(Progress { throws: [Throw {}] })
  expect if each(false, true) { visit.drop_coin(Throw {}) } else { visit.post(Throw {}) }
  before = copy visit
  expect not visit.take_back(Throw {}) and visit == before
}

type Attempt = tape(Throw) | coin(Throw) | take_back(aim: Throw)

// The model is a list of throws, with the sounds that each made at the time.
test "whatever is done, one tape at most comes back, and a reload changes nothing" (
  night: Night,
  is_mirrored: Bool,
  attempts: [Attempt; 8],
) {
  set_time_limit(120s)
  var visit = started(night, is_mirrored), heard = List<(Thing, Throw, List<Cue>)>()
  var is_used = false
  for attempt in attempts {
    match attempt {
      :tape(throw) | :coin(throw) => {
        is_taken = if attempt is :tape(_) { visit.post(throw) } else { visit.drop_coin(throw) }
        if is_taken and visit.latest_drop() is some(latest) {
          heard.push((latest.thing, throw, latest.cues()))
          expect visit.latest_aim() == throw
        }
      }
      :take_back(aim) => {
        latest = heard.find_last_where(it => it.0 == :tape)
        is_allowed = latest is not none and not is_used and not visit.game.is_over()
        expect visit.take_back(aim) == is_allowed
        if is_allowed and latest is some(position) {
          _ = heard.remove(position)
          is_used = true
          expect visit.latest_aim() == aim
        }
      }
    }

    visit.listen_until(60_000)
    expect visit.game.drops.map(it => (it.thing, it.throw, it.cues())) == heard
    expect reloaded(visit) == visit
  }
}

test "a nineteenth tape comes back from under all five coins, and the night can still be won" {
  night = each(Night.all)
  throws = winning_throws(night)
  coins =
    throws_of("-30,10 -10,10 0,5 10,10 30,10").map(throw => SpentCoin { after_tapes: 19, throw })
  var visit = Visit.resume(Progress { night, throws: throws[..19], coins })
  expect visit.take_back(Throw {}) and visit.game.in_hand == 2 and visit.game.coins_left == 0
  for throw in throws[18..] {
    expect visit.post(throw)
    visit.listen_until(60_000)
  }

  expect visit.game.pile == play(night, throws).pile and visit.game.in_hand == 0
  expect reloaded(visit) == visit
}
