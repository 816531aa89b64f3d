import ./bin
import ./slab { Slab }

fn contacts_of(drop: Drop) -> List<(Int, Contact)> {
  var found = List<(Int, Contact)>()
  for tick, frame in drop.frames {
    for contact in frame.contacts { found.push((tick * tick_ms, contact)) }
  }

  found
}

test "the flap shuts once, and then nothing sounds until the tape lands" {
  var pile = Pile(bin.shell())
  heard = contacts_of(Drop.record(edit pile, Throw {}))
  expect heard.count(((_, contact)) => contact.material() == :flap) == 1
  expect heard[0].0 == 75 and heard[0].1.material() == :flap
  expect heard[1].0 == 545 and heard[1].1.material() == :floor
}

test "a drop's frames run from the slot to where the tape rests" {
  var pile = Pile(bin.shell())
  throw = Throw { tilt: 12, shove: 4 }
  drop = Drop.record(edit pile, throw)
  expect drop.frame_at(-100).tapes == [throw.slab()]
  expect drop.frame_at(60_000).tapes == [pile.tapes()[0].slab]
  expect drop.frame_at(drop.duration_ms()).tapes == [pile.tapes()[0].slab]
  expect drop.frame_at(400).tapes[0].center.y.is_near(245.0 * 0.4 * 0.4 / 2.0, 0.3)
}

// How much a tape's velocity changed, in centimeters a second, judging only by three pictures of
// it.
fn jolt(before: Slab, now: Slab, after: Slab) -> F64 {
  ((after.center - now.center) - (now.center - before.center)).length() / tick_seconds
}

test "no tape is jolted in silence" (throws: [Throw; 8]) {
  var pile = Pile(bin.shell())
  for throw in throws {
    frames = Drop.record(edit pile, throw).frames
    for tick in 1..frames.size - 1 {
      for i, tape in frames[tick].tapes {
        if jolt(frames[tick - 1].tapes[i], tape, frames[tick + 1].tapes[i]) > 20.0 {
          expect frames[tick].contacts.size + frames[tick + 1].contacts.size > 0
        }
      }
    }
  }
}
