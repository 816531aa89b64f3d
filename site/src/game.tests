import ./helpers { play, throws_of, winning_throws }
import ./night { Night }
import ./slab { Slab }

// The floor is 31.5 cm below the flap, so nine tapes of 3.2 cm fit under it, and the tenth doesn't.
test "level tapes stack up, and the tenth jams the slot" {
  var game = play(:monday, List.filled(9, Throw {}))
  expect game.jammed_by() is none and game.in_hand == 11

  expect game.post(Throw {})
  expect game.jammed_by() == 9 and game.in_hand == 10 and game.in_bin() == 10

  expect not game.post(Throw { tilt: 30, shove: 10 })
  expect game.in_hand == 10 and game.drops.size == 10
}

test "a tape that's falling past the flap isn't a jam" {
  var pile = Pile(bin.shell())
  pile.add(Throw {}.tape())
  _ = pile.tick()
  expect pile.tapes()[0].slab.overlaps(bin.flap_space)
  expect not blocks_flap(pile.tapes()[0])
}

// The last drop was once cut short here, with no jam, and the next tape went in through this one.
test "a tape that creeps on in the flap's way sticks there, and jams the slot" {
  written = "7,6 27,3 16,6 -12,3 5,1 25,9 -29,5 18,10 -9,10 10,4 -1,3 13,8 23,9 -26,8 -9,5"
  var game = play(:friday, throws_of(written), is_mirrored: true)
  expect game.jammed_by() == 14 and not game.post(Throw {})

  // It really has been still for a fifth of a second, and isn't only said to be.
  drop = game.drops[14]
  expect 15_000 < drop.duration_ms() <= 15_200
  expect stayed_put(drop)
}

// Whether the pictures of a drop's last fifth of a second bear out that its tapes are at rest. Two
// places that are each within 0.4 mm of a third can be 0.8 mm apart.
fn stayed_put(drop: Drop) -> Bool {
  last = drop.frame_at(drop.duration_ms())
  for frame in drop.frames[drop.frames.size - 41..] {
    for number, tape in frame.tapes {
      for i, corner in tape.corners() {
        if (corner - last.tapes[number].corners()[i]).length() > 0.08 { return false }
      }
    }
  }

  true
}

// Each of these once ended with a tape that had only paused on its way past the flap.
test "a tape that jams the slot would have stayed there" {
  (night, written) = each(
    (Night.thursday, "28,3 2,1 30,1 -21,2 6,8 21,9 -1,3 -7,6 22,6 18,6 -8,5 -29,4 0,9"),
    (Night.friday, "11,7 5,3 15,1 -12,1 7,5 7,2 4,7 -19,10 25,10 18,1 -28,2 -19,7 -16,6"),
  )
  game = play(night, throws_of(written))
  var pile = copy game.pile
  for _ in 0..1000 { _ = pile.tick() }
  expect pile.tapes().any(tape => blocks_flap(tape)) == (game.jammed_by() is not none)
}

test "every night can be won, and there's no twenty-first tape" {
  night = each(Night.all)
  var game = play(night, winning_throws(night))
  expect game.in_hand == 0 and game.in_bin() == 20 and game.jammed_by() is none
  expect not game.post(Throw {})
}

fn is_inside_bin(tape: Slab) -> Bool {
  tape.corners().all(
    corner => corner.x.abs() < bin.half_width + 0.5
      and bin.lid_depth - 0.5 < corner.y < bin.floor_depth + 0.5
  )
}

// Tapes that are at rest may be no more than two millimeters into each other, or into a fixture.
fn is_solid(pile: Pile) -> Bool {
  slabs = pile.fixtures.map(fixture => fixture.slab) + pile.tapes().map(tape => tape.slab)
  for later in pile.fixtures.size..slabs.size {
    if slabs[..later].any(earlier => earlier.gap_to(slabs[later]) < -0.2) { return false }
  }

  true
}

test "whatever is thrown, the tapes stay solid and in the bin" (
  night: Night,
  is_mirrored: Bool,
  throws: [Throw; 20],
) {
  set_time_limit(120s)
  var game = Game(night.fixtures(is_mirrored))
  for throw in throws {
    if not game.post(throw) { break }
    drop = game.drops[game.drops.size - 1]
    expect drop.frames.all(frame => frame.tapes.all(tape => is_inside_bin(tape)))
    expect is_solid(game.pile) and stayed_put(drop)

    // The next tape has room to go in, unless the slot is jammed.
    is_in_the_way =
      drop.frame_at(drop.duration_ms()).tapes.any(tape => tape.overlaps(bin.flap_space))
    expect is_in_the_way == (game.jammed_by() is not none)
  }
}
