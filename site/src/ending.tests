import math
import ./bin
import ./drop { Drop }
import ./game { Game }
import ./helpers {
  creeping_throws, last_sound_ms, play, stayed_put, throws_of, winning_throws, would_stay_jammed,
}
import ./night { Night }
import ./pile { falling_after }
import ./throw { Throw }

// Whether, by its sounds and its pictures, a drop has nothing left to wait for at this time.
fn is_idle(drop: Drop, ms: Int) -> Bool {
  if ms < 3000 or drop.cues().any(cue => ms - 3000 < cue.ms <= ms) { return false }
  for earlier in ms - 200..ms by tick_ms {
    for number, tape in drop.frame_at(earlier).tapes {
      for i, corner in drop.frame_at(ms).tapes[number].corners() {
        if (corner - tape.corners()[i]).length() > 0.2 { return false }
      }
    }
  }

  true
}

fn has_tape_yet_to_clear(drop: Drop, ms: Int) -> Bool {
  for number, tape in drop.frame_at(ms).tapes {
    is_clear_later =
      drop.frames[ms / tick_ms..].any(frame => not frame.tapes[number].overlaps(bin.flap_space))
    if tape.overlaps(bin.flap_space) and is_clear_later { return true }
  }

  false
}

fn expect_no_idle_wait(drop: Drop) {
  for ms in 0..drop.duration_ms() - 500 by tick_ms {
    expect not is_idle(drop, ms) or has_tape_yet_to_clear(drop, ms)
  }
}

fn is_held_up(frame: Frame, number: Int, pile: Pile) -> Bool {
  others = frame.tapes[..number] + frame.tapes[number + 1..] + pile.fixtures.map(it => it.slab)
  others.any(other => other.gap_to(frame.tapes[number]) < 0.05)
}

// `free` is the pile as the tape is posted, and is run beside the drop with nothing to stick it.
fn expect_nothing_cut_off(drop: Drop, take free: Pile) {
  for tick in 1..drop.frames.size {
    _ = free.tick()
    if drop.frames[tick].tapes == free.tapes().map(tape => tape.slab) { continue }

    stuck = drop.frames[tick - 1]
    expect is_idle(drop, (tick - 1) * tick_ms)
    expect drop.frames[tick..].all(
      frame => frame.tapes == stuck.tapes and frame.contacts.is_empty()
    )
    for number in 0..stuck.tapes.size { expect is_held_up(stuck, number, free) }
    expect_none_would_slip(stuck, free)
    return
  }
}

fn expect_none_would_slip(stuck: Frame, take free: Pile) {
  if not stuck.tapes.any(tape => tape.overlaps(bin.flap_space)) { return }
  while free.undisturbed_ticks * tick_ms <= 15_000 {
    for number, tape in free.tapes() {
      if stuck.tapes[number].overlaps(bin.flap_space) { expect tape.slab.overlaps(bin.flap_space) }
    }

    _ = free.tick()
  }
}

fn expect_drops_end_on_time(night: Night, is_mirrored: Bool, throws: [Throw]) {
  var game = Game(night.fixtures(is_mirrored))
  for number, throw in throws {
    var free = copy game.pile
    if not game.post(throw) { break }
    free.add(throw.tape())
    expect_no_idle_wait(game.drops[number])
    expect_nothing_cut_off(game.drops[number], free)
  }
}

// Many of these land on end, and rock there in silence.
test "no first tape is cut off, or keeps the player waiting for nothing" {
  for tilt in 0..=30 {
    for shove in 1..=10 {
      expect_drops_end_on_time(:monday, false, [Throw { tilt, shove }])
    }
  }
}

test "whatever is thrown, no tape is cut off, or keeps the player waiting for nothing" (
  night: Night,
  is_mirrored: Bool,
  throws: [Throw; 12],
) {
  set_time_limit(120s)
  expect_drops_end_on_time(night, is_mirrored, throws)
}

// Random nights seldom have a tape in the flap's way at a lull. The first two of these jam, and the
// rest slip clear. In the last, the pile hasn't yet been at rest when the lull comes.
test "a tape in the flap's way isn't cut off, and doesn't keep the player waiting for nothing" {
  (night, is_mirrored, written) = each(
    (Night.wednesday, true, "9,9 -1,8 13,7 6,8 23,8 -24,9 -7,2 -26,3 18,8 12,4 -8,5 18,10"),
    (Night.thursday, false, "-29,9 4,9 -25,7 20,9 22,1 24,4 17,6 28,6 -28,4 7,7"),
    (Night.tuesday, true, "3,5 -30,10 7,9 -15,6 -26,1 12,9 -30,9 7,1 -21,1 14,2 22,5 2,7"),
    (
      Night.friday,
      true,
      "-29,9 22,5 29,10 -27,8 -23,1 -29,6 -9,10 -29,2 8,5 -24,3 -26,5 9,1 -12,9",
    ),
    (
      Night.monday,
      false,
      "-22,8 0,10 10,4 0,3 20,6 8,3 30,7 -22,10 27,10 -9,8 19,5 -18,10 -26,9 -29,7 26,5 7,2 "
        + "-15,9 2,9 17,4",
    ),
  )
  expect_drops_end_on_time(night, is_mirrored, throws_of(written))
}

test "a pile that creeps on in silence is waited for no more than three and a half seconds" {
  var game = play(:monday, creeping_throws())
  expect last_sound_ms(game.drops[4]) == 955
  expect 3955 <= game.drops[4].duration_ms() <= 4455 and game.jammed_by() is none

  expect game.post(Throw {})
  expect game.drops[5].duration_ms() <= last_sound_ms(game.drops[5]) + 3500
}

// Each of these once went on for over 20 seconds.
test "a pile that sways in silence is waited for no more than three and a half seconds" {
  (night, is_mirrored, written, silent_from_ms) = each(
    (Night.wednesday, false, "30,10 30,1 30,9 -29,1 29,2 29,1 30,1 1,9 -30,1 1,9", 1310),
    (
      Night.monday,
      true,
      "-18,3 -12,3 21,5 13,2 8,1 -3,3 -20,7 -2,2 27,6 29,7 0,5 16,6 25,5 5,8",
      2380,
    ),
  )
  game = play(night, throws_of(written), is_mirrored: is_mirrored)
  expect game.in_bin() == throws_of(written).size and game.jammed_by() is none

  drop = game.drops[game.in_bin() - 1]
  expect last_sound_ms(drop) == silent_from_ms
  expect 3000 <= drop.duration_ms() - silent_from_ms <= 3500
}

// If this drop were cut short, there would be no jam, and the next tape would go in through this
// one.
test "a tape that creeps on in the flap's way sticks there, and jams the slot" {
  written = "9,9 -1,8 13,7 6,8 23,8 -24,9 -7,2 -26,3 18,8 12,4 -8,5 18,10"
  var game = play(:wednesday, throws_of(written), is_mirrored: true)
  expect game.jammed_by() == 11 and game.in_hand == 8 and not game.post(Throw {})

  // It really has been still for a fifth of a second, and isn't only said to be.
  drop = game.drops[11]
  expect drop.cues().last()?.ms == 250 and 3250 <= drop.duration_ms() <= 3750
  expect stayed_put(drop)
}

test "a tape that's still rocking widely after three seconds of silence is let go on" {
  drop = play(:friday, throws_of("29,5 18,10")).drops[1]
  expect drop.cues().last()?.ms == 865
  expect not is_idle(drop, 865 + 3500) and drop.duration_ms() > 865 + 3500
}

// The drops' length, the sounds and their speeds, and the tapes' depths, each added up.
fn totals(game: Game) -> Text {
  cues = game.drops.flat_map(drop => drop.cues())
  ms = game.drops.sum(drop => drop.duration_ms())
  speed = math.sum_of(cues, cue => cue.contact.speed())
  depth = math.sum_of(game.pile.tapes(), tape => tape.slab.center.y)
  "{ms} {cues.size} {speed.to_fixed(6)} {depth.to_fixed(6)}"
}

// These were recorded with no rule on lulls. Any change to the physics calls for new ones.
test "a night with no three-second silence has the piles and sounds that it would anyway" {
  (night, expected) = each(
    (Night.monday, "18860 236 15219.584397 511.341367"),
    (Night.tuesday, "18590 203 14563.926965 456.729459"),
    (Night.wednesday, "21960 213 15180.113125 459.658745"),
    (Night.thursday, "20545 235 15400.257706 444.600844"),
    (Night.friday, "18635 195 14371.490869 456.366099"),
  )
  expect totals(play(night, winning_throws(night))) == expected
}

// Each of these once ended with a tape that had only paused on its way past the flap.
test "a tape that jams the slot would have stayed there" {
  (night, written) = each(
    (Night.thursday, "28,3 2,1 30,1 -21,2 6,8 21,9 -1,3 -7,6 22,6 18,6 -8,5 -29,4 0,9"),
    (Night.friday, "11,7 5,3 15,1 -12,1 7,5 7,2 4,7 -19,10 25,10 18,1 -28,2 -19,7 -16,6"),
  )
  game = play(night, throws_of(written))
  var pile = copy game.pile
  for _ in 0..1000 { _ = pile.tick() }
  is_jammed = pile.tapes().any(tape => tape.is_resting() and tape.slab.overlaps(bin.flap_space))
  expect is_jammed == (game.jammed_by() is not none)
}

// The last tape is at rest against the flap after two seconds, and falls nearly five seconds later.
test "a tape that's slipping too slowly to see is heard to fall, and isn't a jam" {
  written = "-23,5 13,8 -1,8 -22,9 17,8 -1,5 -14,7 19,6 2,7 -21,6 14,7 2,8 -25,9 26,9 3,8"
  var game = play(:friday, throws_of(written), is_mirrored: true)
  expect game.drops[14].frame_at(6000).tapes[14].overlaps(bin.flap_space)
  expect game.drops[14].cues(from_ms: 380)[0].ms == 380
  expect game.drops[14].cues(from_ms: 385)[0].ms == 6845
  expect game.jammed_by() is none and game.post(Throw {})
}

// Random nights found these. Each last tape rests against the flap for over seven seconds.
test "a tape that would slip out much later isn't a jam" {
  (night, is_mirrored, written) = each(
    (
      Night.thursday,
      false,
      "21,10 30,9 -27,2 -6,2 3,8 27,9 -3,6 -15,5 -21,2 -20,7 10,3 15,2 -28,6 -20,5 -25,2 20,10",
    ),
    (Night.tuesday, true, "3,5 -30,10 7,9 -15,6 -26,1 12,9 -30,9 7,1 -21,1 14,2 22,5 2,7"),
  )
  game = play(night, throws_of(written), is_mirrored: is_mirrored)
  expect game.drops[game.drops.size - 1].duration_ms() > 9000
  expect game.jammed_by() is none
}

// Left alone, this pile would creep into the flap's way after seven seconds, and out again.
test "a tape that isn't yet in the flap's way isn't waited for" {
  written = "1,1 21,4 -17,9 13,6 -10,1 -1,9 -11,3 15,6 -5,4 11,7 21,10 -22,1 8,10"
  game = play(:monday, throws_of(written))
  expect game.drops[12].cues().last()?.ms == 890 and game.drops[12].duration_ms() == 4080
  expect game.jammed_by() is none
}

test "a jam is declared after two seconds if the tape would only creep in the flap's way" {
  written = "0,9 -14,7 9,8 -4,3 -17,5 4,2 30,1 8,1 26,4 -9,7 -2,10 -18,9 -25,2 6,2 27,8 -9,5"
  game = play(:thursday, throws_of(written))
  expect game.jammed_by() == 15 and game.drops[15].duration_ms() == 2000
  expect would_stay_jammed(game, 20)
}

test "a tape that would take over 15 seconds to creep clear isn't waited for" {
  written = "3,4 6,1 -4,6 12,1 0,7 30,4 -13,7 -10,1 12,5 3,8 13,9 14,6 -15,6 -9,1 16,4"
  game = play(:tuesday, throws_of(written), is_mirrored: true)
  expect game.jammed_by() == 14 and totals(game) == "16915 141 10577.713945 325.835461"
}

test "a pile isn't stuck before twenty seconds just because it's moving" {
  var pile = falling_after(15), wait = Wait()
  for _ in 0..1000 {
    _ = pile.tick()
    expect wait.next_step(pile, []) == (if pile.is_at_rest() { :end } else { :go_on })
  }

  expect pile.is_at_rest() and pile.tapes()[0].slab.center.y.is_near(36.4, 0.05)
}

test "after twenty seconds anything is stuck, and the drop ends a fifth of a second later" {
  var pile = falling_after(20), wait = Wait()
  expect wait.next_step(pile, []) == :stick
  pile.stick()
  for tick in 1..=40 {
    _ = pile.tick()
    expect wait.next_step(pile, []) == (if tick < 40 { :go_on } else { :end })
  }
}
