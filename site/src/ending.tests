import math
import ./bin
import ./drop { Drop }
import ./game { Game }
import ./helpers { play, throws_of, winning_throws }
import ./night { Night }
import ./pile { falling_after }
import ./throw { Throw }

// Whether, by its sounds and its pictures, a drop has nothing left to wait for at this time.
fn is_idle(drop: Drop, ms: Int) -> Bool {
  if ms < 3000 or drop.cues().any(cue => ms - 3000 < cue.ms <= ms) { return false }
  for earlier in ms - 200..ms by tick_ms {
    for number, tape in drop.frame_at(earlier).tapes {
      for i, corner in drop.frame_at(ms).tapes[number].corners() {
        if (corner - tape.corners()[i]).length() > 0.2 { return false }
      }
    }
  }

  true
}

fn has_tape_yet_to_clear(drop: Drop, ms: Int) -> Bool {
  for number, tape in drop.frame_at(ms).tapes {
    is_clear_later =
      drop.frames[ms / tick_ms..].any(frame => not frame.tapes[number].overlaps(bin.flap_space))
    if tape.overlaps(bin.flap_space) and is_clear_later { return true }
  }

  false
}

fn expect_no_idle_wait(drop: Drop) {
  for ms in 0..drop.duration_ms() - 500 by tick_ms {
    expect not is_idle(drop, ms) or has_tape_yet_to_clear(drop, ms)
  }
}

fn is_held_up(frame: Frame, number: Int, pile: Pile) -> Bool {
  others = frame.tapes[..number] + frame.tapes[number + 1..] + pile.fixtures.map(it => it.slab)
  others.any(other => other.gap_to(frame.tapes[number]) < 0.05)
}

// `free` is the pile as the tape is posted, and is run beside the drop with nothing to stick it.
fn expect_nothing_cut_off(drop: Drop, take free: Pile) {
  for tick in 1..drop.frames.size {
    _ = free.tick()
    if drop.frames[tick].tapes == free.tapes().map(tape => tape.slab) { continue }

    stuck = drop.frames[tick - 1]
    expect is_idle(drop, (tick - 1) * tick_ms)
    expect drop.frames[tick..].all(
      frame => frame.tapes == stuck.tapes and frame.contacts.is_empty()
    )
    for number in 0..stuck.tapes.size { expect is_held_up(stuck, number, free) }
    expect_none_would_slip(stuck, free)
    return
  }
}

fn expect_none_would_slip(stuck: Frame, take free: Pile) {
  if not stuck.tapes.any(tape => tape.overlaps(bin.flap_space)) { return }
  while free.undisturbed_ticks * tick_ms <= 15_000 {
    for number, tape in free.tapes() {
      if stuck.tapes[number].overlaps(bin.flap_space) { expect tape.slab.overlaps(bin.flap_space) }
    }

    _ = free.tick()
  }
}

fn expect_drops_end_on_time(night: Night, is_mirrored: Bool, throws: [Throw]) {
  var game = Game(night.fixtures(is_mirrored))
  for number, throw in throws {
    var free = copy game.pile
    if not game.post(throw) { break }
    free.add(throw.tape())
    expect_no_idle_wait(game.drops[number])
    expect_nothing_cut_off(game.drops[number], free)
  }
}

// Many of these land on end, and rock there in silence.
test "no first tape is cut off, or keeps the player waiting for nothing" {
  for tilt in 0..=30 {
    for shove in 1..=10 {
      expect_drops_end_on_time(:monday, false, [Throw { tilt, shove }])
    }
  }
}

test "whatever is thrown, no tape is cut off, or keeps the player waiting for nothing" (
  night: Night,
  is_mirrored: Bool,
  throws: [Throw; 12],
) {
  set_time_limit(120s)
  expect_drops_end_on_time(night, is_mirrored, throws)
}

// Random nights seldom have a tape in the flap's way at a lull. The first two of these jam, and the
// rest slip clear. In the last, the pile hasn't yet been at rest when the lull comes.
test "a tape in the flap's way isn't cut off, and doesn't keep the player waiting for nothing" {
  (night, is_mirrored, written) = each(
    (Night.wednesday, true, "9,9 -1,8 13,7 6,8 23,8 -24,9 -7,2 -26,3 18,8 12,4 -8,5 18,10"),
    (Night.thursday, false, "-29,9 4,9 -25,7 20,9 22,1 24,4 17,6 28,6 -28,4 7,7"),
    (Night.tuesday, true, "3,5 -30,10 7,9 -15,6 -26,1 12,9 -30,9 7,1 -21,1 14,2 22,5 2,7"),
    (
      Night.friday,
      true,
      "-29,9 22,5 29,10 -27,8 -23,1 -29,6 -9,10 -29,2 8,5 -24,3 -26,5 9,1 -12,9",
    ),
    (
      Night.monday,
      false,
      "-22,8 0,10 10,4 0,3 20,6 8,3 30,7 -22,10 27,10 -9,8 19,5 -18,10 -26,9 -29,7 26,5 7,2 "
        + "-15,9 2,9 17,4",
    ),
  )
  expect_drops_end_on_time(night, is_mirrored, throws_of(written))
}

test "a tape that's still rocking widely after three seconds of silence is let go on" {
  drop = play(:friday, throws_of("29,5 18,10")).drops[1]
  expect drop.cues().last()?.ms == 865
  expect not is_idle(drop, 865 + 3500) and drop.duration_ms() > 865 + 3500
}

// The drops' length, the sounds and their speeds, and the tapes' depths, each added up.
fn totals(game: Game) -> Text {
  cues = game.drops.flat_map(drop => drop.cues())
  ms = game.drops.sum(drop => drop.duration_ms())
  speed = math.sum_of(cues, cue => cue.contact.speed())
  depth = math.sum_of(game.pile.tapes(), tape => tape.slab.center.y)
  "{ms} {cues.size} {speed.to_fixed(6)} {depth.to_fixed(6)}"
}

// These were recorded with no rule on lulls. Any change to the physics calls for new ones.
test "a night with no three-second silence has the piles and sounds that it would anyway" {
  (night, expected) = each(
    (Night.monday, "18860 236 15219.584397 511.341367"),
    (Night.tuesday, "18590 203 14563.926965 456.729459"),
    (Night.wednesday, "21960 213 15180.113125 459.658745"),
    (Night.thursday, "20545 235 15400.257706 444.600844"),
    (Night.friday, "18635 195 14371.490869 456.366099"),
  )
  expect totals(play(night, winning_throws(night))) == expected
}

test "a tape that would take over 15 seconds to creep clear isn't waited for" {
  written = "3,4 6,1 -4,6 12,1 0,7 30,4 -13,7 -10,1 12,5 3,8 13,9 14,6 -15,6 -9,1 16,4"
  game = play(:tuesday, throws_of(written), is_mirrored: true)
  expect game.jammed_by() == 14 and totals(game) == "16915 141 10577.713945 325.835461"
}

test "a pile isn't stuck before twenty seconds just because it's moving" {
  var pile = falling_after(15), wait = Wait()
  for _ in 0..1000 {
    _ = pile.tick()
    expect wait.next_step(pile, []) == (if pile.is_at_rest() { :end } else { :go_on })
  }

  expect pile.is_at_rest() and pile.tapes()[0].slab.center.y.is_near(36.4, 0.05)
}

test "after twenty seconds anything is stuck, and the drop ends a fifth of a second later" {
  var pile = falling_after(20), wait = Wait()
  expect wait.next_step(pile, []) == :stick
  pile.stick()
  for tick in 1..=40 {
    _ = pile.tick()
    expect wait.next_step(pile, []) == (if tick < 40 { :go_on } else { :end })
  }
}
