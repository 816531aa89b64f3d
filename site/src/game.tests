import ./helpers { play, winning_throws }
import ./night { Night }
import ./slab { Slab }

// The floor is 31.5 cm below the flap, so nine tapes of 3.2 cm fit under it, and the tenth doesn't.
test "level tapes stack up, and the tenth jams the slot" {
  var game = play(:monday, List.filled(9, Throw {}))
  expect game.jammed_by() is none and game.in_hand == 11

  expect game.post(Throw {})
  expect game.jammed_by() == 9 and game.in_hand == 10 and game.in_bin() == 10

  expect not game.post(Throw { tilt: 30, shove: 10 })
  expect game.in_hand == 10 and game.drops.size == 10
}

test "a tape that's falling past the flap isn't a jam" {
  var pile = Pile(bin.shell())
  pile.add(Throw {}.tape())
  _ = pile.tick()
  expect pile.tapes()[0].slab.overlaps(bin.flap_space)
  expect not blocks_flap(pile.tapes()[0])
}

test "every night can be won, and there's no twenty-first tape" {
  night = each(Night.all)
  var game = play(night, winning_throws(night))
  expect game.in_hand == 0 and game.in_bin() == 20 and game.jammed_by() is none
  expect not game.post(Throw {})
}

fn is_inside_bin(tape: Slab) -> Bool {
  tape.corners().all(
    corner => corner.x.abs() < bin.half_width + 0.5
      and bin.lid_depth - 0.5 < corner.y < bin.floor_depth + 0.5
  )
}

// Tapes that are at rest may be no more than two millimeters into each other, or into a fixture.
fn is_solid(pile: Pile) -> Bool {
  slabs = pile.fixtures.map(fixture => fixture.slab) + pile.tapes().map(tape => tape.slab)
  for later in pile.fixtures.size..slabs.size {
    if slabs[..later].any(earlier => earlier.gap_to(slabs[later]) < -0.2) { return false }
  }

  true
}

test "whatever is thrown, the tapes stay solid and in the bin" (
  night: Night,
  is_mirrored: Bool,
  throws: [Throw; 20],
) {
  set_time_limit(120s)
  var game = Game(night.fixtures(is_mirrored))
  for throw in throws {
    if not game.post(throw) { break }
    drop = game.drops[game.drops.size - 1]
    expect drop.frames.all(frame => frame.tapes.all(tape => is_inside_bin(tape)))
    expect is_solid(game.pile)

    // The next tape has room to go in, unless the slot is jammed.
    is_in_the_way =
      drop.frame_at(drop.duration_ms()).tapes.any(tape => tape.overlaps(bin.flap_space))
    expect is_in_the_way == (game.jammed_by() is not none)
  }
}
