import ./helpers { creeping_throws, play, throws_of, winning_throws }
import ./night { Night }
import ./slab { Slab }

// The floor is 31.5 cm below the flap, so nine tapes of 3.2 cm fit under it, and the tenth doesn't.
test "level tapes stack up, and the tenth jams the slot" {
  var game = play(:monday, List.filled(9, Throw {}))
  expect game.jammed_by() is none and game.in_hand == 11

  expect game.post(Throw {})
  expect game.jammed_by() == 9 and game.in_hand == 10 and game.in_bin() == 10

  expect not game.post(Throw { tilt: 30, shove: 10 })
  expect game.in_hand == 10 and game.drops.size == 10
}

test "a tape that's falling past the flap isn't a jam" {
  var pile = Pile(bin.shell())
  pile.add(Throw {}.tape())
  _ = pile.tick()
  expect pile.tapes()[0].slab.overlaps(bin.flap_space)
  expect not jams_slot(pile.tapes()[0])
}

// If this drop were cut short, there would be no jam, and the next tape would go in through this
// one.
test "a tape that creeps on in the flap's way sticks there, and jams the slot" {
  written = "9,9 -1,8 13,7 6,8 23,8 -24,9 -7,2 -26,3 18,8 12,4 -8,5 18,10"
  var game = play(:wednesday, throws_of(written), is_mirrored: true)
  expect game.jammed_by() == 11 and game.in_hand == 8 and not game.post(Throw {})

  // It really has been still for a fifth of a second, and isn't only said to be.
  drop = game.drops[11]
  expect drop.cues().last()?.ms == 250 and 3250 <= drop.duration_ms() <= 3750
  expect stayed_put(drop)
}

// Whether the pictures of a drop's last fifth of a second bear out that its tapes are at rest. Two
// places that are each within 0.4 mm of a third can be 0.8 mm apart.
fn stayed_put(drop: Drop) -> Bool {
  last = drop.frame_at(drop.duration_ms())
  for frame in drop.frames[drop.frames.size - 41..] {
    for number, tape in frame.tapes {
      for i, corner in tape.corners() {
        if (corner - last.tapes[number].corners()[i]).length() > 0.08 { return false }
      }
    }
  }

  true
}

// Each of these once ended with a tape that had only paused on its way past the flap.
test "a tape that jams the slot would have stayed there" {
  (night, written) = each(
    (Night.thursday, "28,3 2,1 30,1 -21,2 6,8 21,9 -1,3 -7,6 22,6 18,6 -8,5 -29,4 0,9"),
    (Night.friday, "11,7 5,3 15,1 -12,1 7,5 7,2 4,7 -19,10 25,10 18,1 -28,2 -19,7 -16,6"),
  )
  game = play(night, throws_of(written))
  var pile = copy game.pile
  for _ in 0..1000 { _ = pile.tick() }
  expect pile.tapes().any(tape => jams_slot(tape)) == (game.jammed_by() is not none)
}

// Whether the tape that jammed the slot, if one did, is in the flap's way at every tick of the next
// so many seconds. ending.tests covers one that's stuck already.
fn would_stay_jammed(game: Game, seconds: Int) -> Bool {
  number = game.jammed_by() else return true
  var pile = copy game.pile
  for _ in 0..seconds * 200 {
    _ = pile.tick()
    if not pile.tapes()[number].slab.overlaps(bin.flap_space) { return false }
  }

  true
}

// The last tape is at rest against the flap after two seconds, and falls nearly five seconds later.
test "a tape that's slipping too slowly to see is heard to fall, and isn't a jam" {
  written = "-23,5 13,8 -1,8 -22,9 17,8 -1,5 -14,7 19,6 2,7 -21,6 14,7 2,8 -25,9 26,9 3,8"
  var game = play(:friday, throws_of(written), is_mirrored: true)
  expect game.drops[14].frame_at(6000).tapes[14].overlaps(bin.flap_space)
  expect game.drops[14].cues(from_ms: 380)[0].ms == 380
  expect game.drops[14].cues(from_ms: 385)[0].ms == 6845
  expect game.jammed_by() is none and game.post(Throw {})
}

// Random nights found these. Each last tape rests against the flap for over seven seconds.
test "a tape that would slip out much later isn't a jam" {
  (night, is_mirrored, written) = each(
    (
      Night.thursday,
      false,
      "21,10 30,9 -27,2 -6,2 3,8 27,9 -3,6 -15,5 -21,2 -20,7 10,3 15,2 -28,6 -20,5 -25,2 20,10",
    ),
    (Night.tuesday, true, "3,5 -30,10 7,9 -15,6 -26,1 12,9 -30,9 7,1 -21,1 14,2 22,5 2,7"),
  )
  game = play(night, throws_of(written), is_mirrored: is_mirrored)
  expect game.drops[game.drops.size - 1].duration_ms() > 9000
  expect game.jammed_by() is none
}

// Left alone, this pile would creep into the flap's way after seven seconds, and out again.
test "a tape that isn't yet in the flap's way isn't waited for" {
  written = "1,1 21,4 -17,9 13,6 -10,1 -1,9 -11,3 15,6 -5,4 11,7 21,10 -22,1 8,10"
  game = play(:monday, throws_of(written))
  expect game.drops[12].cues().last()?.ms == 890 and game.drops[12].duration_ms() == 4080
  expect game.jammed_by() is none
}

test "a jam is declared after two seconds if the tape would only creep in the flap's way" {
  written = "0,9 -14,7 9,8 -4,3 -17,5 4,2 30,1 8,1 26,4 -9,7 -2,10 -18,9 -25,2 6,2 27,8 -9,5"
  game = play(:thursday, throws_of(written))
  expect game.jammed_by() == 15 and game.drops[15].duration_ms() == 2000
  expect would_stay_jammed(game, 20)
}

test "every night can be won, and there's no twenty-first tape" {
  night = each(Night.all)
  var game = play(night, winning_throws(night))
  expect game.in_hand == 0 and game.in_bin() == 20 and game.jammed_by() is none
  expect not game.post(Throw {})
}

fn is_inside_bin(tape: Slab) -> Bool {
  tape.corners().all(
    corner => corner.x.abs() < bin.half_width + 0.5
      and bin.lid_depth - 0.5 < corner.y < bin.floor_depth + 0.5
  )
}

// Tapes that are at rest may be no more than two millimeters into each other, or into a fixture.
fn is_solid(pile: Pile) -> Bool {
  slabs = pile.fixtures.map(fixture => fixture.slab) + pile.tapes().map(tape => tape.slab)
  for later in pile.fixtures.size..slabs.size {
    if slabs[..later].any(earlier => earlier.gap_to(slabs[later]) < -0.2) { return false }
  }

  true
}

// Whether the pile stays just as it was until the new tape is about to reach it. No corner goes 2
// cm in one tick.
fn waits_to_be_reached(drop: Drop) -> Bool {
  newest = drop.frames[0].tapes.size - 1
  piled = drop.frames[0].tapes[..newest]
  for frame in drop.frames {
    if frame.tapes[..newest] != piled { return false }
    if frame.contacts.any(contact => contact is :blow(blow) and blow.tape != newest) {
      return false
    }

    if piled.any(tape => tape.gap_to(frame.tapes[newest]) < 2.0) { break }
  }

  true
}

test "whatever is thrown, the tapes stay solid and in the bin, and move only once they're reached" (
  night: Night,
  is_mirrored: Bool,
  throws: [Throw; 20],
) {
  set_time_limit(120s)
  var game = Game(night.fixtures(is_mirrored))
  for throw in throws {
    if not game.post(throw) { break }
    drop = game.drops[game.drops.size - 1]
    expect drop.frames.all(frame => frame.tapes.all(tape => is_inside_bin(tape)))
    expect is_solid(game.pile) and stayed_put(drop)
    expect waits_to_be_reached(drop)

    // The next tape has room to go in, unless the slot is jammed.
    is_in_the_way =
      drop.frame_at(drop.duration_ms()).tapes.any(tape => tape.overlaps(bin.flap_space))
    expect is_in_the_way == (game.jammed_by() is not none)
  }

  expect would_stay_jammed(game, 5)
}

test "a coin on a stack that's just under the flap doesn't jam it, and none follows a jam" {
  var game = play(:monday, List.filled(9, Throw {}))
  expect game.drop_coin(Throw {}) and not game.is_over() and game.in_hand == 11
  [_, landing] = game.drops[9].cues() else panic("not two sounds")
  expect landing.ms == 250 and landing.contact is :clink(clink) and clink.obstacle == :tape(8)

  expect game.post(Throw {}) and game.jammed_by() == 9
  expect not game.drop_coin(Throw {}) and game.coins_left == 4
}

test "there's no sixth coin, and five leave a stuck pile just as it was" {
  throws = creeping_throws() + [Throw {}]
  var game = play(:monday, throws[..5])
  for throw in throws_of("0,5 -10,10 10,10 -30,10 30,10") { expect game.drop_coin(throw) }
  expect not game.drop_coin(Throw {}) and game.coins_left == 0 and game.drops.size == 10

  expect game.post(throws[5]) and game.drops[10].duration_ms() == 4055
  without = play(:monday, throws)
  expect game.drops[10] == without.drops[5] and game.pile == without.pile
}

test "the same throws give the same piles, tape sounds and ending, with coins or without" (
  night: Night,
  is_mirrored: Bool,
  turns: [(Throw?, Throw); 14],
) {
  set_time_limit(120s)
  var game = Game(night.fixtures(is_mirrored))
  for (coin, tape) in turns {
    if coin is some(throw) { _ = game.drop_coin(throw) }
    _ = game.post(tape)
  }

  without = play(night, turns.map(turn => turn.1), is_mirrored: is_mirrored)
  expect game.drops.filter(drop => drop.thing == :tape) == without.drops
  expect game.pile == without.pile and game.in_hand == without.in_hand
}

test "a take-back also puts back a tape that had been shifted" {
  throws = creeping_throws()
  var game = play(:monday, throws[..4] + [Throw {}])
  before = play(:monday, throws[..4])
  shift = game.pile.tapes()[3].slab.center - before.pile.tapes()[3].slab.center
  expect shift.length() > 0.1

  expect game.take_back() and game.in_hand == 16
  expect game.pile == before.pile and game.drops == before.drops
  expect game.post(throws[4]) and game.drops[4].duration_ms() == 4150
  expect game == play(:monday, throws)
}

test "no tape comes back from an empty bin, a jam or a night that's won" {
  throws = each(List<Throw>(), List.filled(10, Throw {}), winning_throws(:monday))
  var game = play(:monday, throws)
  before = copy game
  expect not game.take_back() and game == before
}

// The first coin lands on the tape, and the second on the floor beside it.
test "coins that followed the tape keep their sounds, and one that struck it isn't replayed" {
  var game = play(:monday, [Throw {}])
  for throw in throws_of("0,5 10,10") { expect game.drop_coin(throw) }
  heard = game.drops[1..].map(drop => drop.cues())

  expect game.take_back() and game.in_hand == 20 and game.coins_left == 3
  expect game.drops.map(drop => drop.cues()) == heard
  expect game.drops.map(drop => drop.is_replayed) == [false, true]
  expect game.drops[1].frames.all(frame => frame.tapes.is_empty())
}

// The other game never has the tape that's taken back.
test "however full the bin is, the replay has just the coins that the tape made no difference to" {
  set_time_limit(120s)
  night = each(Night.all)
  coins = throws_of("-30,10 -10,10 0,5 10,10 30,10")
  var game = Game(night.fixtures(false)), left_out = 0
  for throw in winning_throws(night)[..19] {
    var with_slip = copy game, without = copy game
    expect with_slip.post(throw) and game.post(throw)
    for coin in coins { expect with_slip.drop_coin(coin) and without.drop_coin(coin) }
    heard = with_slip.drops[without.in_bin() + 1..].map(drop => drop.cues())
    expect with_slip.take_back()

    for number, cues in heard {
      (coin, due) =
        (with_slip.drops[without.in_bin() + number], without.drops[without.in_bin() + number])
      expect coin.cues() == cues
      if cues == due.cues() {
        expect coin == due and coin.is_replayed
      } else {
        expect not coin.is_replayed
        left_out += 1
      }
    }
  }

  expect 0 < left_out < 19 * 5
}

test "the tapes that follow a take-back go just as if that tape had never been posted" (
  night: Night,
  is_mirrored: Bool,
  throws: [Throw; 12],
  slip: (Int, Throw),
  coins: [Throw?; 2],
) {
  set_time_limit(120s)
  count = slip.0.floor_mod(throws.size)
  var game = play(night, throws[..count], is_mirrored: is_mirrored)
  _ = game.post(slip.1)
  for coin in coins {
    if coin is some(throw) { _ = game.drop_coin(throw) }
  }

  is_over = game.is_over()
  expect game.take_back() == not is_over
  if is_over { return }
  for throw in throws[count..] { _ = game.post(throw) }

  without = play(night, throws, is_mirrored: is_mirrored)
  expect game.drops.filter(drop => drop.thing == :tape) == without.drops
  expect game.pile == without.pile and game.in_hand == without.in_hand
}
