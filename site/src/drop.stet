// The record of one fall, from the moment that a tape or a coin leaves the hand until all is still.
import ./coin { Coin }
import ./ending { Wait, is_lull, next_to_slip, shows_in_the_way, slips_clear, stuck_fairly }
import ./flap { Flap, is_in_the_way }
import ./frame { Contact, Frame, strikes_only }
import ./pile { Pile, tick_ms, tick_seconds }
import ./slab { Vector }
import ./throw { Throw }

part proofs/drop

pub table Thing | label: Str {
  tape          | "Tape"
  coin          | "Coin"
}

// A coin that has landed takes this long to slip away behind the pile.
pub const slipping_away_ms = 300

// The floor stops any coin in little over half of this.
const most_ticks_to_land = 200

// There's a frame for each tick, so a contact's time is its frame's position times `tick_ms`. The
// replay leaves out a coin whose fall depended on a tape that has since been taken back.
pub type Drop {
  pub readonly thing: Thing,
  pub readonly throw: Throw,
  pub readonly frames: List<Frame>,
  pub readonly is_replayed: Bool = true,
}
  claim @frames.size >= 1
  claim @is_replayed or @thing == :coin
  // The flap snaps only in a frame that follows one in which it was open.
  claim every tick, frame in @frames {
    every contact in frame.contacts {
      if contact is :flap_shut(_) { tick > 0 and @frames[tick - 1].flap_opening != 0.0 }
    }
  }
  // Nobody waits more than half a second after a lull, unless it's for a tape in the flap's way to
  // slip clear. Only the 20-second limit can end that wait before it has.
  claim every tick in 0..@frames.size {
    if is_lull(@frames[..=tick]) {
      (@frames.size - 1 - tick) * tick_ms <= 500
        or slips_clear(@frames, tick)
        or ((@frames.size - 1) * tick_ms >= 20_000
          and any number in 0..@frames[tick].tapes.size { shows_in_the_way(@frames[tick], number) })
    }
  }

// A contact, and how many milliseconds into its drop it came.
pub data Cue { ms: Int, contact: Contact }

// Posts a tape into the pile, and runs the pile for as long as ending.stet says.
pub fn Drop.record(edit pile: Pile, throw: Throw) -> Drop {
  claim result.thing == :tape and result.is_replayed
  claim pile.tapes().size == old pile.tapes().size + 1
  claim every frame in result.frames { frame.tapes.size == pile.tapes().size }
  claim identical(pile.fixtures, old pile.fixtures)
  claim every frame in result.frames { strikes_only(frame, pile.fixtures) }

  // No drop is cut short.
  claim every tape in pile.tapes() { tape.is_resting() }
  claim next_to_slip(pile) is none
  claim stuck_fairly(pile, result.frames)

  // The replay ends on the very pile that the jam is judged by.
  claim result.frames.last() is some(last)
    and identical(last.tapes, pile.tapes().map(tape => tape.slab))

  pile.add(throw.tape())
  var flap = Flap {}, wait = Wait()
  var frames: List<Frame> = [frame_of(pile, flap, [])]
  for tick in 0..ending.most_ticks {
    invariant pile.undisturbed_ticks == tick
    invariant frames.last() is some(last) and identical(last.flap_opening, flap.opening)
    invariant heeds_lulls(frames, pile, wait.slipping)

    spec earlier = frames
    spec waited = ticks_waited(frames, pile)
    frames.push(next_frame(edit pile, edit flap))
    proof one_more_frame(earlier, frames, waited, wait.slipping)
    prove identical(frames[..=tick + 1], frames)

    match wait.next_step(pile, frames) {
      :go_on => continue
      :stick => pile.stick()
      :end => break
    }
  }

  Drop { thing: :tape, throw, frames }
}

// Drops a coin onto the pile, and follows it until it has landed and slipped away.
pub fn Drop.record_coin(pile: Pile, throw: Throw) -> Drop {
  claim result.thing == :coin and result.throw == throw and result.is_replayed
  claim every frame in result.frames { strikes_only(frame, pile.fixtures) }

  // It moves nothing, and no tape knocks.
  claim every frame in result.frames {
    identical(frame.tapes, pile.tapes().map(tape => tape.slab))
      and every contact in frame.contacts { contact is not :blow(_) }
  }

  // It's silent once it has landed, and the drop ends within half a second.
  claim every tick, frame in result.frames {
    if has_landing(frame) {
      (result.frames.size - 1 - tick) * tick_ms <= 500
        and every later in tick + 1..result.frames.size { not has_clink(result.frames[later]) }
    }
  }

  var coin = Coin(throw), flap = Flap {}
  var frames: List<Frame> = [frame_of(pile, flap, [], coin: coin.center)]
  for _ in 0..most_ticks_to_land {
    invariant frames.last() is some(last) and identical(last.flap_opening, flap.opening)
    invariant not coin.has_landed and every frame in frames { not has_landing(frame) }

    frames.push(next_coin_frame(pile, edit coin, edit flap))
    if coin.has_landed { break }
  }

  if not coin.has_landed { panic("a coin fell through the floor") }

  // The flap goes on swinging as the coin slips away, since a coin can land before it has shut.
  spec landing = frames.size - 1
  for since in 0..slipping_away_ms / tick_ms {
    invariant frames.last() is some(last) and identical(last.flap_opening, flap.opening)
    invariant coin.has_landed and frames.size == landing + 1 + since

    frames.push(next_coin_frame(pile, edit coin, edit flap))
  }

  Drop { thing: :coin, throw, frames }
}

// What becomes of a coin's drop when the latest tape before it is taken back, which leaves `pile`.
// It can be replayed on that pile only if it makes the very same contacts there.
pub fn Drop.after_take_back(self, pile: Pile) -> Drop {
  proved require @thing == :coin
  claim result.thing == :coin and result.throw == @throw
  claim if result.is_replayed {
    result.cues() == @cues() and every frame in result.frames {
      identical(frame.tapes, pile.tapes().map(tape => tape.slab))
        and strikes_only(frame, pile.fixtures)
    }
  } else {
    identical(result.frames, @frames)
  }

  again = Drop.record_coin(pile, @throw)
  if again.cues() == @cues() { again } else { Drop { ..self, is_replayed: false } }
}

spec fn has_clink(frame: Frame) -> Bool {
  any contact in frame.contacts { contact is :clink(_) }
}

spec fn has_landing(frame: Frame) -> Bool {
  any contact in frame.contacts { contact is :clink(clink) and clink.is_landing }
}

fn next_frame(edit pile: Pile, edit flap: Flap) -> Frame {
  claim strikes_only(result, pile.fixtures)

  // Every knock is between things that were closing on each other, and is as hard as they met.
  claim every contact in result.contacts {
    if contact is :blow(blow) { blow.speed >= 4.0 and (old pile).accounts_for(blow) }
  }

  var contacts = pile.tick().map(blow => Contact.blow(blow))
  if flap.swing(tick_seconds) is some(speed) { contacts.push(:flap_shut(speed)) }
  frame_of(pile, flap, contacts)
}

fn next_coin_frame(pile: Pile, edit coin: Coin, edit flap: Flap) -> Frame {
  claim strikes_only(result, pile.fixtures)
  claim if has_landing(result) { coin.has_landed }
  claim if old coin.has_landed { coin.has_landed and not has_clink(result) }
  claim every contact in result.contacts {
    if contact is :clink(clink) { clink.speed > 0.0 }
  }

  var contacts = coin.tick(pile).map(clink => Contact.clink(clink))
  if flap.swing(tick_seconds) is some(speed) { contacts.push(:flap_shut(speed)) }
  frame_of(pile, flap, contacts, coin: coin.center)
}

fn frame_of(pile: Pile, flap: Flap, contacts: [Contact], coin: Vector? = none) -> Frame {
  claim every number, tape in pile.tapes() {
    shows_in_the_way(result, number) == is_in_the_way(tape)
  }

  Frame(pile.tapes().map(tape => tape.slab), flap.opening, contacts, coin: coin)
}

pub fn Drop.duration_ms(self) -> Int { (@frames.size - 1) * tick_ms }

// Before the drop this gives its first frame, and after it its last.
pub fn Drop.frame_at(self, ms: Int) -> read Frame {
  @frames[(ms / tick_ms).clamp(0, @frames.size - 1)]
}

// All that there is to hear from a moment in the drop onward.
pub fn Drop.cues(self, from_ms: Int = 0) -> List<Cue> {
  // Every sound is a contact in the frame that's shown at its time.
  claim every cue in result {
    cue.ms >= from_ms
      and cue.ms % tick_ms == 0
      and @frames.get(cue.ms / tick_ms) is some(frame)
      and any contact in frame.contacts { identical(contact, cue.contact) }
  }

  // No contact is left out.
  claim every tick, frame in @frames {
    every contact in frame.contacts {
      tick * tick_ms < from_ms
        or any cue in result { cue.ms == tick * tick_ms and identical(cue.contact, contact) }
    }
  }

  // None is heard twice.
  claim result.size == range_list(0, @frames.size)
    .sum(tick => if tick * tick_ms < from_ms { 0 } else { @frames[tick].contacts.size })

  var cues = List<Cue>()
  for tick, frame in @frames {
    ms = tick * tick_ms
    if ms < from_ms { continue }
    for contact in frame.contacts { cues.push(Cue { ms, contact }) }
  }

  cues
}
