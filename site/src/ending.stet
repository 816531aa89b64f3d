// When a tape's drop ends. Mostly that's as soon as every tape is at rest, but:
//
// - A tape in the flap's way gets a grace in which to topple clear, and is then waited for if a
//   look ahead shows that it's going to slip out.
// - A pile that creeps or sways on is stuck at a lull, when three seconds have passed with no sound
//   and no tape is falling or toppling. A pile that's stuck soon counts as at rest.
// - As a last resort, any pile is stuck after 20 seconds.
import ./body { ticks_to_rest }
import ./flap { is_in_the_way, lies_in_the_way }
import ./frame { Frame }
import ./pile { Pile, tick_ms }

// A jam ends the night, so a tape that's in the flap's way gets this long in which to topple clear.
const ticks_of_grace = 400

// A few piles would creep on for minutes. So a tape has the first 15 seconds of a drop in which to
// slip out of the flap's way, and more only until nothing is faster than a creep.
const ticks_to_slip = 3000

// A pile in which nothing is faster than this, in centimeters a second, has stopped for good.
const dead_still = 1e-6

// A lull takes this many ticks of silence.
const silent_ticks = 600

// A tape that has gone no further than this, in centimeters, over this many ticks is only swaying.
const widest_sway = 0.2
const watched_ticks = 40

const ticks_to_last_resort = 4000

// No drop is longer than this.
pub const most_ticks = ticks_to_last_resort + ticks_to_rest

// What a drop does after a tick.
pub type Step = go_on | stick | end

// What has to be kept in mind from one tick of a drop to the next. `slipping` is the number of a
// tape that's being waited for.
pub type Wait { ticks_in_the_way: Int = 0, pub readonly slipping: Int? = none }

pub fn Wait.new() -> Wait { Wait {} }

// This is to be asked once after each tick, with the drop's frames so far.
pub fn Wait.next_step(edit self, pile: Pile, frames: [Frame]) -> Step {
  if pile.stuck_at is not none {
    return if pile.is_at_rest() { :end } else { :go_on }
  }

  @ticks_in_the_way = if pile.tapes().any(is_in_the_way) { @ticks_in_the_way + 1 } else { 0 }
  is_settled = pile.is_at_rest() and not (0 < @ticks_in_the_way < ticks_of_grace)
  if not is_out_of_time(pile) {
    // A tape that's going to slip clear is waited for, however long the silence.
    if @slipping is some(number) and is_in_the_way(pile.tapes()[number]) { return :go_on }
    @slipping = none
    if not is_settled and not ends_in_lull(frames) { return :go_on }

    @slipping = next_to_slip(pile)
    if @slipping is not none { return :go_on }
  }

  if is_settled { :end } else { :stick }
}

fn is_out_of_time(pile: Pile) -> Bool { pile.undisturbed_ticks >= ticks_to_last_resort }

fn ends_in_lull(frames: [Frame]) -> Bool {
  claim result == is_lull(frames)

  now = frames.size - 1
  now >= silent_ticks
    and frames[frames.size - silent_ticks..].all(frame => frame.contacts.is_empty())
    and frames[now - watched_ticks..].all(frame => frame.is_within(widest_sway, frames[now]))
}

// A tape can be at rest against the flap, yet be slipping too slowly to see, and fall many seconds
// later. So this runs a copy of the pile on, however long it's silent, and gives the number of the
// first tape to leave the flap's way. It's none if they would all stay.
pub fn next_to_slip(pile: Pile) -> Int? {
  claim if pile.stuck_at is not none or is_out_of_time(pile) { result is none }
  claim if result is some(number) {
    pile.tapes().get(number) is some(tape) and is_in_the_way(tape)
  }

  if not pile.tapes().any(is_in_the_way) { return none }

  var future = copy pile
  for _ in 0..most_ticks {
    if is_done_slipping(future) { break }
    _ = future.tick()
    for number, tape in future.tapes() {
      if is_in_the_way(pile.tapes()[number]) and not is_in_the_way(tape) { return number }
    }
  }

  none
}

// One slow tick wouldn't do, since a tape is slow at the top of a bounce.
fn is_done_slipping(pile: Pile) -> Bool {
  pile.stuck_at is not none
    or is_out_of_time(pile)
    or pile.is_slower_than(dead_still)
    or (pile.undisturbed_ticks >= ticks_to_slip and pile.creeping_ticks >= ticks_to_rest)
}

// The rest of this file is what the claims mean by those rules. It shares no code and no limit with
// the above, so that one mistake can't change both.

// Whether the last of these frames is a lull.
pub spec fn is_lull(frames: [Frame]) -> Bool {
  opaque
  now = frames.size - 1
  now * tick_ms >= 3000 and every tick, frame in frames {
    ms_ago = (now - tick) * tick_ms
    (ms_ago >= 3000 or frame.contacts.is_empty())
      and (ms_ago > 200 or frame.is_within(0.2, frames[now]))
  }
}

// Whether a frame shows this tape in the flap's way.
pub spec fn shows_in_the_way(frame: Frame, number: Int) -> Bool {
  0 <= number < frame.tapes.size and lies_in_the_way(frame.tapes[number])
}

// Whether a tape that's in the flap's way at this tick is clear of it at a later one.
pub spec fn slips_clear(frames: [Frame], tick: Int) -> Bool {
  any number in 0..frames[tick].tapes.size {
    shows_in_the_way(frames[tick], number)
      and any later in tick..frames.size { not shows_in_the_way(frames[later], number) }
  }
}

// Whether the pile that these frames end on was free for 20 seconds at most, and if it stuck, did
// so only then or at a lull.
pub spec fn stuck_fairly(pile: Pile, frames: [Frame]) -> Bool {
  tick = pile.stuck_at else pile.undisturbed_ticks
  pile.undisturbed_ticks == frames.size - 1
    and 0 <= tick * tick_ms <= 20_000
    and (pile.stuck_at is none or tick * tick_ms == 20_000 or is_lull(frames[..=tick]))
}
