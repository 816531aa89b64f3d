// A visit to the store: a game, and what the player is doing in it just now.
import json { Json }
import ./drop { Drop }
import ./game { Game }
import ./night { Night }
import ./throw { Throw }

// The hand takes this long to push a tape or a coin through the flap. A drop's clock starts when it
// lets go.
pub const shove_ms = 200

// While listening, `ms` is the time in the latest drop.
pub type Phase = aiming | listening(ms: Int) | looking

// The tape that was taken back. It went in after `went_in` of the drops that are left, and came out
// after `came_out` of them, so those in between are coins. `aim` is the player's as it came out.
pub data TakenBack { throw: Throw, went_in: Int, came_out: Int, aim: Throw }
pub TakenBack is Json

pub type Visit {
  pub readonly night: Night,
  is_mirrored: Bool,
  pub readonly game: Game,
  pub readonly phase: Phase,
  pub readonly taken_back: TakenBack? = none,
}
  // The wall stays solid until the night is over, and a tape is offered only if the slot can take
  // it.
  claim match @phase {
    :aiming => not @game.is_over()
    :listening(_) => @game.drops.size > 0
    :looking => @game.is_over()
  }
  // The bin that's heard is this night's, one way round or the other.
  claim identical(@game.pile.fixtures, @night.fixtures(@is_mirrored))
  // Until the take-back is used, any tape in the bin means that there's one to take.
  claim if @taken_back is none { (@game.latest_tape is none) == (@game.in_bin() == 0) }

// A coin, and how many tapes had gone in before it.
pub data SpentCoin { after_tapes: Int, throw: Throw }
pub SpentCoin is Json

// This is all that has to be saved of a visit, since the same throws always make the same pile.
// `throws` has just those of the tapes that are in the bin.
pub data Progress {
  night: Night = :monday,
  is_mirrored: Bool = false,
  throws: List<Throw> = [],
  coins: List<SpentCoin> = [],
  taken_back: TakenBack? = none,
}

pub Progress is Json

pub fn Visit.progress(self) -> Progress {
  claim result.taken_back == @taken_back

  var throws = List<Throw>(), coins = List<SpentCoin>()
  for drop in @game.drops {
    match drop.thing {
      :tape => throws.push(drop.throw)
      :coin => coins.push(SpentCoin { after_tapes: throws.size, throw: drop.throw })
    }
  }

  Progress { night: @night, is_mirrored: @is_mirrored, throws, coins, taken_back: @taken_back }
}

// One thing that the player did.
type Move = post(Throw) | drop_coin(Throw) | take_back

// All that the player did, in order. This is the one place that reads the save's two ways of giving
// a position. The tape that was taken back goes in and out again, so that the coins which followed
// it sound as they did.
fn Progress.moves(self) -> List<Move> {
  claim if @taken_back is none {
    every move in result { move is not :take_back }
  }

  // A coin is placed by the tapes that are still in the bin.
  var kept = List<Move>()
  for tapes in 0..=@throws.size {
    for coin in @coins {
      if coin.after_tapes == tapes { kept.push(:drop_coin(coin.throw)) }
    }

    if @throws.get(tapes) is some(throw) { kept.push(:post(throw)) }
  }

  // The take-back is placed by those tapes and coins together.
  tape = @taken_back else return kept
  var moves = List<Move>()
  for drops in 0..=kept.size {
    if tape.went_in == drops { moves.push(:post(tape.throw)) }
    if tape.came_out == drops { moves.push(:take_back) }
    if kept.get(drops) is some(move) { moves.push(move) }
  }

  moves
}

// Makes each saved move again. A tape or a coin that was still falling has landed by now.
pub fn Visit.resume(progress: Progress) -> Visit {
  // No reload gives a take-back that has been used, or takes one that hasn't.
  claim result.taken_back == progress.taken_back

  Progress { night, is_mirrored, taken_back, .. } = progress
  var game = Game(night.fixtures(is_mirrored))
  for move in progress.moves() {
    _ = match move {
      :post(throw) => game.post(throw)
      :drop_coin(throw) => game.drop_coin(throw)
      :take_back => game.take_back()
    }
  }

  phase: Phase = if game.is_over() { :looking } else { :aiming }
  Visit { night, is_mirrored, game, phase, taken_back }
}

// Returns false if something is still falling, or the night is over.
pub fn Visit.post(edit self, throw: Throw) -> Bool {
  claim result == (old @phase == :aiming)
  claim if result { @game.in_hand == old @game.in_hand - 1 } else { identical(self, old self) }
  claim identical(@game.pile.fixtures, old @game.pile.fixtures) and @taken_back == old @taken_back

  if @phase != :aiming { return false }
  _ = @game.post(throw)
  @phase = :listening(-shove_ms)
  true
}

pub fn Visit.can_drop_coin(self) -> Bool { @phase == :aiming and @game.coins_left > 0 }

// Returns false if something is still falling, the coins are all gone, or the night is over.
pub fn Visit.drop_coin(edit self, throw: Throw) -> Bool {
  claim result == (old @phase == :aiming and old @game.coins_left > 0)
  claim if result {
    @game.coins_left == old @game.coins_left - 1 and @phase is :listening(_)
  } else {
    identical(self, old self)
  }

  claim identical(@game.pile, old @game.pile) and @game.in_hand == old @game.in_hand
  claim @taken_back == old @taken_back

  if not @can_drop_coin() { return false }
  _ = @game.drop_coin(throw)
  @phase = :listening(-shove_ms)
  true
}

pub fn Visit.can_take_back(self) -> Bool {
  @phase == :aiming and @taken_back is none and @game.in_bin() > 0
}

// Returns false if something is still falling, the bin has no tape, one has been taken back
// already, or the night is over.
pub fn Visit.take_back(edit self, aim: Throw) -> Bool {
  claim result == (old @phase == :aiming and old @game.in_hand < 20 and old @taken_back is none)
  claim if result {
    @taken_back is not none
      and @game.in_hand == old @game.in_hand + 1
      and @game.coins_left == old @game.coins_left
      and @phase == :aiming
      and @is_under_way()
  } else {
    identical(self, old self)
  }

  claim if result {
    old @game.latest_tape is some(latest) and identical(@game.pile, latest.pile_before)
  }

  if not @can_take_back() { return false }
  went_in = @game.latest_tape?.position else return false
  throw = @game.drops[went_in].throw
  _ = @game.take_back()
  @taken_back = TakenBack { throw, went_in, came_out: @game.drops.size, aim }
  true
}

// Whether a tape has been taken back, and nothing has gone in since.
pub fn Visit.has_just_taken_back(self) -> Bool { @taken_back?.came_out == @game.drops.size }

pub fn Visit.is_under_way(self) -> Bool {
  @phase != :looking and (not @game.drops.is_empty() or @taken_back is not none)
}

pub fn Visit.latest_drop(self) -> Frozen<Drop>? { @game.drops.last() }

// The aim as it was when something last went in or came out.
pub fn Visit.latest_aim(self) -> Throw? {
  if @has_just_taken_back() { @taken_back?.aim } else { @latest_drop()?.throw }
}

// The drops that the player has heard to their end, which leaves out one that's still falling.
pub fn Visit.ended_drops(self) -> [Frozen<Drop>] {
  claim result.size == @game.drops.size - (if @phase is :listening(_) { 1 } else { 0 })
  claim every number, drop in result { identical(drop, @game.drops[number]) }

  if @phase is :listening(_) { @game.drops[..@game.drops.size - 1] } else { @game.drops[..] }
}

// The whole drop is known as soon as it's posted, but the player learns its outcome only at its
// end.
pub fn Visit.listen_until(edit self, ms: Int) {
  claim identical(@game, old @game) and @taken_back == old @taken_back
  claim if old @phase is :listening(_) and @latest_drop() is some(drop) {
    (@phase is :listening(_)) == (ms < drop.duration_ms())
  }

  if @phase is not :listening(_) { return }
  drop = @latest_drop() else return
  @phase = if ms < drop.duration_ms() {
    :listening(ms)
  } else if @game.is_over() {
    :looking
  } else {
    :aiming
  }
}
