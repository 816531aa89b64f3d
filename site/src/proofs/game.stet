// Why coins and a take-back make no difference to the tapes that follow them.
part of game

// This is none if the slot won't take the tape.
fn after_posting(game: Game, throw: Throw) -> Game? {
  var next = copy game
  if next.post(throw) { next } else { none }
}

// A coin leaves the pile as it was, and what a tape does depends on nothing else. So the same
// throws give the same piles, tape sounds and ending, with coins or without.
pub proof fn only_the_pile_matters(one: Game, other: Game, throw: Throw) {
  require identical(one.pile, other.pile)
  claim one.is_over() == other.is_over()
  claim if after_posting(one, throw) is some(first)
      and after_posting(other, throw) is some(second) {
    identical(first.pile, second.pile) and identical(first.drops.last(), second.drops.last())
  }
}

// This is none if the tape is refused, or can't be taken back.
fn after_taking_back(game: Game, mistake: Throw, coins: [Throw]) -> Game? {
  claim if result is some(after) { identical(after.pile, game.pile) }

  var next = copy game
  if not next.post(mistake) { return none }
  for coin in coins { _ = next.drop_coin(coin) }
  if next.take_back() { next } else { none }
}

// Whatever coins came in between, a take-back leaves the pile that there was before the tape. So
// the next tape goes as if that one had never been posted, and by the proof above, so do all the
// rest.
pub proof fn as_if_never_posted(game: Game, mistake: Throw, coins: [Throw]) {
  claim if after_taking_back(game, mistake, coins) is some(after) {
    identical(after.pile, game.pile) and after.in_hand == game.in_hand
  }
}

// The counts that `Game` claims, once the latest tape's drop has gone and the coins that followed
// it have been replaced.
proof fn counts_without_tape(drops: [Frozen<Drop>], position: Int, coins: [Frozen<Drop>]) {
  require 0 <= position < drops.size and drops[position].thing == :tape
  require every later in position + 1..drops.size { drops[later].thing == :coin }
  require coins.size == drops.size - position - 1 and every coin in coins { coin.thing == :coin }

  spec left = drops[..position] + coins
  claim count_of(:coin, left) == count_of(:coin, drops)
  claim count_of(:tape, left) == count_of(:tape, drops) - 1
  claim every number in 0..position { identical(left[..=number], drops[..=number]) }
  claim every number in position..left.size {
    count_of(:tape, left[..=number]) == count_of(:tape, drops) - 1
  }

  prove count_of(:coin, drops[position + 1..]) == coins.size == count_of(:coin, coins)
}
