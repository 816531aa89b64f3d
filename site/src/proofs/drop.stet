// Why no drop is stuck before a lull, or goes on after one.
part of drop

// All that the loop in `Drop.record` keeps true about lulls.
spec fn heeds_lulls(frames: [Frame], pile: Pile, slipping: Int?) -> Bool {
  free_frames = frames.size - pile.stuck_ticks
  0 <= pile.stuck_ticks <= 40
    and free_frames >= 1
    and (if pile.is_stuck { slipping is none })
    and (if pile.is_stuck or pile.stuck_ticks > 0 {
      free_frames > 4000 or is_lull(frames[..free_frames])
    })
    and waits_only_for_slips(frames, ticks_waited(frames, pile), slipping)
}

// The ticks after which the drop chose to go on, and not to stick.
spec fn ticks_waited(frames: [Frame], pile: Pile) -> Int {
  if pile.is_stuck { frames.size - 1 - pile.stuck_ticks } else { frames.size }
}

// Whether each lull before a tick was waited out for a tape that has since slipped clear, or for
// the one that's slipping now.
spec fn waits_only_for_slips(frames: [Frame], until: Int, slipping: Int?) -> Bool {
  0 <= until <= frames.size and every tick in 0..until {
    if is_lull(frames[..=tick]) {
      slips_clear(frames, tick) or (slipping is some(number) and is_blocking(frames[tick], number))
    }
  }
}

proof fn one_more_frame(earlier: [Frame], frames: [Frame], until: Int, slipping: Int?) {
  require frames.size == earlier.size + 1 and identical(frames[..earlier.size], earlier)
  require waits_only_for_slips(earlier, until, slipping)
  claim waits_only_for_slips(frames, until, slipping)
  claim if slipping is some(number) and not is_blocking(frames[earlier.size], number) {
    waits_only_for_slips(frames, until, none)
  }
}
