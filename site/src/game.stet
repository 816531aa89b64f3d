// One night at the slot: twenty tapes, five coins, and the rules for posting them.
import ./bin { Fixture }
import ./body { Body }
import ./drop { Drop, Thing }
import ./ending { stuck_fairly }
import ./flap { is_in_the_way }
import ./frame { strikes_only }
import ./pile { Pile }
import ./throw { Throw }

part proofs/game

pub const tape_count = 20
pub const coin_count = 5

// The latest tape's position among the drops, and the pile as it was before that tape went in.
pub data LatestTape { position: Int, pile_before: Pile }

// `drops` has the tapes and the coins, in the order that they went in. A drop is large and never
// changes, so copies of a game share it. `latest_tape` is none before the first tape, and from a
// take-back until the next.
pub type Game {
  pub readonly in_hand: Int,
  pub readonly coins_left: Int,
  pub readonly pile: Pile,
  pub readonly drops: List<Frozen<Drop>>,
  pub readonly latest_tape: LatestTape? = none,
}
  // Tapes in hand and tapes in the bin always add up to twenty.
  claim 0 <= @in_hand and @in_hand + @pile.tapes().size == 20
  // Coins that are left and coins that were dropped always add up to five.
  claim 0 <= @coins_left and @coins_left + count_of(:coin, @drops) == 5
  // Each tape in the bin has its drop, and no frame of the replay shows a tape too many or too few.
  claim count_of(:tape, @drops) == @pile.tapes().size
  claim every number, drop in @drops {
    if drop.is_replayed {
      every frame in drop.frames { frame.tapes.size == count_of(:tape, @drops[..=number]) }
    }
  }
  // Between drops, every tape is at rest.
  claim every tape in @pile.tapes() { tape.is_resting() }
  // Sticking counts as rest, so no pile is stuck early, or while a tape is falling.
  claim latest_stuck_fairly(@pile, @drops)
  // The replay ends on the very pile that the jam is judged by.
  claim ends_on(@pile, @drops)
  // No tape is ever heard to strike a fixture that isn't in this bin.
  claim every drop in @drops {
    every frame in drop.frames { strikes_only(frame, @pile.fixtures) }
  }
  // All of that would hold again without the latest tape, and the slot would take another.
  claim if @latest_tape is some(LatestTape { position, pile_before }) {
    0 <= position < @drops.size
      and @drops[position].thing == :tape
      and (every later in position + 1..@drops.size { @drops[later].thing == :coin })
      and pile_before.tapes().size == @pile.tapes().size - 1
      and identical(pile_before.fixtures, @pile.fixtures)
      and (every tape in pile_before.tapes() { tape.is_resting() and not jams_slot(tape) })
      and latest_stuck_fairly(pile_before, @drops[..position])
      and ends_on(pile_before, @drops[..position])
  }

spec fn latest_stuck_fairly(pile: Pile, drops: [Frozen<Drop>]) -> Bool {
  if drops.last_where(it => it.thing == :tape) is some(drop) {
    stuck_fairly(pile, drop.frames)
  } else {
    true
  }
}

spec fn ends_on(pile: Pile, drops: [Frozen<Drop>]) -> Bool {
  if drops.last_where(it => it.is_replayed) is some(drop) {
    drop.frames.last() is some(last) and identical(last.tapes, pile.tapes().map(tape => tape.slab))
  } else {
    true
  }
}

pub fn count_of(thing: Thing, drops: [Frozen<Drop>]) -> Int {
  drops.count(drop => drop.thing == thing)
}

pub fn Game.new(take fixtures: List<Fixture>) -> Game {
  claim result.in_hand == 20 and result.coins_left == 5 and not result.is_over()
  claim identical(result.pile.fixtures, fixtures)

  Game { in_hand: tape_count, coins_left: coin_count, pile: Pile(fixtures), drops: [] }
}

pub fn Game.in_bin(self) -> Int { @pile.tapes().size }

// What a drop is called, such as "Coin 2". Tapes and coins are each counted from 1.
pub fn Game.name_of(self, number: Int) -> Text {
  thing = @drops[number].thing
  "{thing.label} {count_of(thing, @drops[..=number])}"
}

// The number of a tape that has jammed the slot, if any has.
pub fn Game.jammed_by(self) -> Int? {
  // The slot is declared jammed only when a resting tape blocks its flap, and then it always is.
  claim if result is some(number) {
    @pile.tapes().get(number) is some(tape)
      and tape.is_resting()
      and tape.slab.overlaps(bin.flap_space)
  }

  claim if result is none {
    every tape in @pile.tapes() {
      not (tape.is_resting() and tape.slab.overlaps(bin.flap_space))
    }
  }

  tapes = @pile.tapes()
  for number, tape in tapes {
    invariant every earlier in tapes[..number] { not jams_slot(earlier) }

    if jams_slot(tape) { return number }
  }

  none
}

fn jams_slot(tape: Body) -> Bool { tape.is_resting() and is_in_the_way(tape) }

pub fn Game.is_over(self) -> Bool { @in_hand == 0 or @jammed_by() is not none }

// Returns false if the night is already over.
pub fn Game.post(edit self, throw: Throw) -> Bool {
  claim result == (old @in_hand > 0 and (old self).jammed_by() is none)
  claim if result { @in_hand == old @in_hand - 1 } else { identical(self, old self) }
  claim identical(@pile.fixtures, old @pile.fixtures) and @coins_left == old @coins_left

  // No tape is pushed into one that's in the flap's way, whether or not that one is moving.
  claim if result {
    every tape in (old @pile).tapes() { not tape.slab.overlaps(bin.flap_space) }
  }

  // What has been heard is never rewritten, so the replay is of what really happened.
  claim every number, drop in old @drops { identical(@drops[number], drop) }

  // A take-back goes back to just this.
  claim if result {
    identical(@latest_tape, some(LatestTape { position: old @drops.size, pile_before: old @pile }))
  }

  if @is_over() { return false }
  @latest_tape = LatestTape { position: @drops.size, pile_before: @pile }
  @drops.push(Frozen.of(Drop.record(edit @pile, throw)))
  @in_hand -= 1
  true
}

// Returns false if the coins are all gone, or the night is over.
pub fn Game.drop_coin(edit self, throw: Throw) -> Bool {
  claim result == (old @coins_left > 0 and not (old self).is_over())
  claim if result { @coins_left == old @coins_left - 1 } else { identical(self, old self) }

  // A coin never changes the pile, isn't a tape, and never jams the slot.
  claim identical(@pile, old @pile) and @in_hand == old @in_hand
  claim @is_over() == (old self).is_over() and identical(@latest_tape, old @latest_tape)
  claim every number, drop in old @drops { identical(@drops[number], drop) }

  if @coins_left == 0 or @is_over() { return false }
  @drops.push(Frozen.of(Drop.record_coin(@pile, throw)))
  @coins_left -= 1
  true
}

// Returns false if there's no tape to take back, or the night is over.
pub fn Game.take_back(edit self) -> Bool {
  claim result == (old @latest_tape is not none and not (old self).is_over())
  claim if result {
    @in_hand == old @in_hand + 1 and not @is_over()
  } else {
    identical(self, old self)
  }

  claim identical(@pile.fixtures, old @pile.fixtures) and @coins_left == old @coins_left

  // The pile is as it was, and only that tape's drop goes. The rest sound as they did.
  claim if result and old @latest_tape is some(LatestTape { position, pile_before }) {
    identical(@pile, pile_before)
      and @drops.size == old @drops.size - 1
      and identical(@drops[..position], (old @drops)[..position])
      and every later in position..@drops.size {
        (now, was) = (@drops[later], (old @drops)[later + 1])
        identical(now.frames, was.frames) or now.cues() == was.cues()
      }
  }

  // A coin that followed the tape is replayed just when it makes the very same contacts without it.
  claim if result and old @latest_tape is some(LatestTape { position, pile_before }) {
    every later in position..@drops.size {
      was = (old @drops)[later + 1]
      @drops[later].is_replayed == (Drop.record_coin(pile_before, was.throw).cues() == was.cues())
    }
  }

  if @is_over() { return false }
  LatestTape { position, pile_before } = @latest_tape else return false
  coins = @drops[position + 1..].map(coin => Frozen.of(coin.after_take_back(pile_before)))
  proof counts_without_tape(@drops, position, coins)
  @drops = @drops[..position] + coins
  @pile = pile_before
  @in_hand += 1
  @latest_tape = none
  true
}
