// What a night cost, and the most tapes that have been returned on each.
import json { Json }
import ./night { Night }

pub type Dollars = Decimal(2)

pub const fee_for_a_tape: Dollars = 1.50
pub const fee_for_a_coin: Dollars = 0.25
pub const fee_for_a_take_back: Dollars = 1.00

pub fn amount_owed(in_hand: Int, coins_dropped: Int, has_taken_back: Bool) -> Dollars {
  claim result.units == 150 * in_hand + 25 * coins_dropped + (if has_taken_back { 100 } else { 0 })

  owed = fee_for_a_tape * in_hand + fee_for_a_coin * coins_dropped
  if has_taken_back { owed + fee_for_a_take_back } else { owed }
}

// The keys are the nights' names.
pub data Scores { best: Map<Text, Int> = Map() }
pub Scores is Json

pub fn Scores.best_on(self, night: Night) -> Int? { @best.get(night.name) }

pub fn Scores.note(edit self, night: Night, returned: Int) {
  // A worse night never replaces a better one.
  claim @best_on(night) == max(returned, (old self).best_on(night) else returned)
  claim every other: Night {
    other == night or @best_on(other) == (old self).best_on(other)
  }

  @best[night.name] = max(returned, @best_on(night) else returned)
}
