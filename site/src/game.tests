import ./helpers { creeping_throws, play, stayed_put, throws_of, winning_throws, would_stay_jammed }
import ./night { Night }
import ./slab { Slab }

// The floor is 31.5 cm below the flap, so nine tapes of 3.2 cm fit under it, and the tenth doesn't.
test "level tapes stack up, and the tenth jams the slot" {
  var game = play(:monday, List.filled(9, Throw {}))
  expect game.jammed_by() is none and game.in_hand == 11

  expect game.post(Throw {})
  expect game.jammed_by() == 9 and game.in_hand == 10 and game.in_bin() == 10

  expect not game.post(Throw { tilt: 30, shove: 10 })
  expect game.in_hand == 10 and game.drops.size == 10
}

test "a tape that's falling past the flap isn't a jam" {
  var pile = Pile(bin.shell())
  pile.add(Throw {}.tape())
  _ = pile.tick()
  expect pile.tapes()[0].slab.overlaps(bin.flap_space)
  expect not jams_slot(pile.tapes()[0])
}

test "every night can be won, and there's no twenty-first tape" {
  night = each(Night.all)
  var game = play(night, winning_throws(night))
  expect game.in_hand == 0 and game.in_bin() == 20 and game.jammed_by() is none
  expect not game.post(Throw {})
}

fn is_inside_bin(tape: Slab) -> Bool {
  tape.corners().all(
    corner => corner.x.abs() < bin.half_width + 0.5
      and bin.lid_depth - 0.5 < corner.y < bin.floor_depth + 0.5
  )
}

// Tapes that are at rest may be no more than two millimeters into each other, or into a fixture.
fn is_solid(pile: Pile) -> Bool {
  slabs = pile.fixtures.map(fixture => fixture.slab) + pile.tapes().map(tape => tape.slab)
  for later in pile.fixtures.size..slabs.size {
    if slabs[..later].any(earlier => earlier.gap_to(slabs[later]) < -0.2) { return false }
  }

  true
}

// Whether the pile stays just as it was until the new tape is about to reach it. No corner goes 2
// cm in one tick.
fn waits_to_be_reached(drop: Drop) -> Bool {
  newest = drop.frames[0].tapes.size - 1
  piled = drop.frames[0].tapes[..newest]
  for frame in drop.frames {
    if frame.tapes[..newest] != piled { return false }
    if frame.contacts.any(contact => contact is :blow(blow) and blow.tape != newest) {
      return false
    }

    if piled.any(tape => tape.gap_to(frame.tapes[newest]) < 2.0) { break }
  }

  true
}

test "whatever is thrown, the tapes stay solid and in the bin, and move only once they're reached" (
  night: Night,
  is_mirrored: Bool,
  throws: [Throw; 20],
) {
  set_time_limit(120s)
  var game = Game(night.fixtures(is_mirrored))
  for throw in throws {
    if not game.post(throw) { break }
    drop = game.drops[game.drops.size - 1]
    expect drop.frames.all(frame => frame.tapes.all(tape => is_inside_bin(tape)))
    expect is_solid(game.pile) and stayed_put(drop)
    expect waits_to_be_reached(drop)

    // The next tape has room to go in, unless the slot is jammed.
    is_in_the_way =
      drop.frame_at(drop.duration_ms()).tapes.any(tape => tape.overlaps(bin.flap_space))
    expect is_in_the_way == (game.jammed_by() is not none)
  }

  expect would_stay_jammed(game, 5)
}

test "a coin on a stack that's just under the flap doesn't jam it, and none follows a jam" {
  var game = play(:monday, List.filled(9, Throw {}))
  expect game.drop_coin(Throw {}) and not game.is_over() and game.in_hand == 11
  [_, landing] = game.drops[9].cues() else panic("not two sounds")
  expect landing.ms == 250 and landing.contact is :clink(clink) and clink.obstacle == :tape(8)

  expect game.post(Throw {}) and game.jammed_by() == 9
  expect not game.drop_coin(Throw {}) and game.coins_left == 4
}

test "there's no sixth coin, and five leave a stuck pile just as it was" {
  throws = creeping_throws() + [Throw {}]
  var game = play(:monday, throws[..5])
  for throw in throws_of("0,5 -10,10 10,10 -30,10 30,10") { expect game.drop_coin(throw) }
  expect not game.drop_coin(Throw {}) and game.coins_left == 0 and game.drops.size == 10

  expect game.post(throws[5]) and game.drops[10].duration_ms() == 4055
  without = play(:monday, throws)
  expect game.drops[10] == without.drops[5] and game.pile == without.pile
}

test "the same throws give the same piles, tape sounds and ending, with coins or without" (
  night: Night,
  is_mirrored: Bool,
  turns: [(Throw?, Throw); 14],
) {
  set_time_limit(120s)
  var game = Game(night.fixtures(is_mirrored))
  for (coin, tape) in turns {
    if coin is some(throw) { _ = game.drop_coin(throw) }
    _ = game.post(tape)
  }

  without = play(night, turns.map(turn => turn.1), is_mirrored: is_mirrored)
  expect game.drops.filter(drop => drop.thing == :tape) == without.drops
  expect game.pile == without.pile and game.in_hand == without.in_hand
}

test "a take-back also puts back a tape that had been shifted" {
  throws = creeping_throws()
  var game = play(:monday, throws[..4] + [Throw {}])
  before = play(:monday, throws[..4])
  shift = game.pile.tapes()[3].slab.center - before.pile.tapes()[3].slab.center
  expect shift.length() > 0.1

  expect game.take_back() and game.in_hand == 16
  expect game.pile == before.pile and game.drops == before.drops
  expect game.post(throws[4]) and game.drops[4].duration_ms() == 4150
  expect game == play(:monday, throws)
}

test "no tape comes back from an empty bin, a jam or a night that's won" {
  throws = each(List<Throw>(), List.filled(10, Throw {}), winning_throws(:monday))
  var game = play(:monday, throws)
  before = copy game
  expect not game.take_back() and game == before
}

// The first coin lands on the tape, and the second on the floor beside it.
test "coins that followed the tape keep their sounds, and one that struck it isn't replayed" {
  var game = play(:monday, [Throw {}])
  for throw in throws_of("0,5 10,10") { expect game.drop_coin(throw) }
  heard = game.drops[1..].map(drop => drop.cues())

  expect game.take_back() and game.in_hand == 20 and game.coins_left == 3
  expect game.drops.map(drop => drop.cues()) == heard
  expect game.drops.map(drop => drop.is_replayed) == [false, true]
  expect game.drops[1].frames.all(frame => frame.tapes.is_empty())
}

// The other game never has the tape that's taken back.
test "however full the bin is, the replay has just the coins that the tape made no difference to" {
  set_time_limit(120s)
  night = each(Night.all)
  coins = throws_of("-30,10 -10,10 0,5 10,10 30,10")
  var game = Game(night.fixtures(false)), left_out = 0
  for throw in winning_throws(night)[..19] {
    var with_tape = copy game, without = copy game
    expect with_tape.post(throw) and game.post(throw)
    for coin in coins { expect with_tape.drop_coin(coin) and without.drop_coin(coin) }
    heard = with_tape.drops[without.in_bin() + 1..].map(drop => drop.cues())
    expect with_tape.take_back()

    for number, cues in heard {
      (coin, due) =
        (with_tape.drops[without.in_bin() + number], without.drops[without.in_bin() + number])
      expect coin.cues() == cues
      if cues == due.cues() {
        expect coin == due and coin.is_replayed
      } else {
        expect not coin.is_replayed
        left_out += 1
      }
    }
  }

  expect 0 < left_out < 19 * 5
}

test "the tapes that follow a take-back go just as if that tape had never been posted" (
  night: Night,
  is_mirrored: Bool,
  throws: [Throw; 12],
  mistake: (Int, Throw),
  coins: [Throw?; 2],
) {
  set_time_limit(120s)
  count = mistake.0.floor_mod(throws.size)
  var game = play(night, throws[..count], is_mirrored: is_mirrored)
  _ = game.post(mistake.1)
  for coin in coins {
    if coin is some(throw) { _ = game.drop_coin(throw) }
  }

  is_over = game.is_over()
  expect game.take_back() == not is_over
  if is_over { return }
  for throw in throws[count..] { _ = game.post(throw) }

  without = play(night, throws, is_mirrored: is_mirrored)
  expect game.drops.filter(drop => drop.thing == :tape) == without.drops
  expect game.pile == without.pile and game.in_hand == without.in_hand
}
