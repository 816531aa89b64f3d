// Why no drop is stuck before a lull, or goes on after one.
part of drop

// All that the loop in `Drop.record` keeps true about lulls.
spec fn heeds_lulls(frames: [Frame], pile: Pile, slipping: Int?) -> Bool {
  stuck_fairly(pile, frames)
    and match pile.stuck_at {
      some(tick) => frames.size - 1 - tick <= 40 and (slipping is none or tick == 4000)
      none => frames.size <= 4000
    }
    and waits_only_for_slips(frames, ticks_waited(frames, pile), slipping)
}

// The ticks after which the drop chose to go on, and not to stick.
spec fn ticks_waited(frames: [Frame], pile: Pile) -> Int { pile.stuck_at else frames.size }

// Whether each lull before a tick was waited out for a tape that has since slipped clear, or for
// the one that's slipping now.
spec fn waits_only_for_slips(frames: [Frame], until: Int, slipping: Int?) -> Bool {
  0 <= until <= frames.size and every tick in 0..until {
    if is_lull(frames[..=tick]) {
      slips_clear(frames, tick)
        or (slipping is some(number) and shows_in_the_way(frames[tick], number))
    }
  }
}

proof fn one_more_frame(earlier: [Frame], frames: [Frame], until: Int, slipping: Int?) {
  require frames.size == earlier.size + 1 and identical(frames[..earlier.size], earlier)
  require waits_only_for_slips(earlier, until, slipping)
  claim waits_only_for_slips(frames, until, slipping)
  claim if slipping is some(number) and not shows_in_the_way(frames[earlier.size], number) {
    waits_only_for_slips(frames, until, none)
  }
}
