// A visit to the store: a game, and what the player is doing in it just now.
import json { Json }
import ./drop { Drop }
import ./game { Game }
import ./night { Night }
import ./throw { Throw }

// The hand takes this long to push a tape through the flap. A drop's clock starts when it lets go.
pub const shove_ms = 200

// While listening, `ms` is the time in the latest drop.
pub type Phase = aiming | listening(ms: Int) | looking

pub type Visit {
  pub readonly night: Night,
  is_mirrored: Bool,
  pub readonly game: Game,
  pub readonly phase: Phase,
}
  // The wall stays solid until the night is over, and a tape is offered only if the slot can take
  // it.
  claim match @phase {
    :aiming => not @game.is_over()
    :listening(_) => @game.drops.size > 0
    :looking => @game.is_over()
  }
  // The bin that's heard is this night's, one way round or the other.
  claim identical(@game.pile.fixtures, @night.fixtures(@is_mirrored))

// This is all that has to be saved of a visit, since the same throws always make the same pile.
pub data Progress { night: Night = :monday, is_mirrored: Bool = false, throws: List<Throw> = [] }
pub Progress is Json

pub fn Visit.new(night: Night, is_mirrored: Bool) -> Visit {
  Visit { night, is_mirrored, game: Game(night.fixtures(is_mirrored)), phase: :aiming }
}

pub fn Visit.progress(self) -> Progress {
  Progress { night: @night, is_mirrored: @is_mirrored, throws: @game.drops.map(drop => drop.throw) }
}

// A tape that was still falling has landed by now.
pub fn Visit.resume(progress: Progress) -> Visit {
  Progress { night, is_mirrored, .. } = progress
  var game = Game(night.fixtures(is_mirrored))
  for throw in progress.throws { _ = game.post(throw) }
  phase: Phase = if game.is_over() { :looking } else { :aiming }
  Visit { night, is_mirrored, game, phase }
}

// Returns false if the last tape is still falling, or the night is over.
pub fn Visit.post(edit self, throw: Throw) -> Bool {
  claim result == (old @phase == :aiming)
  claim if result { @game.in_hand == old @game.in_hand - 1 } else { identical(self, old self) }
  claim identical(@game.pile.fixtures, old @game.pile.fixtures)

  if @phase != :aiming { return false }
  _ = @game.post(throw)
  @phase = :listening(-shove_ms)
  true
}

pub fn Visit.latest_drop(self) -> Frozen<Drop>? { @game.drops.last() }

// The whole drop is known as soon as it's posted, but the player learns its outcome only at its
// end.
pub fn Visit.listen_until(edit self, ms: Int) {
  claim identical(@game, old @game)
  claim if old @phase is :listening(_) and @latest_drop() is some(drop) {
    (@phase is :listening(_)) == (ms < drop.duration_ms())
  }

  if @phase is not :listening(_) { return }
  drop = @latest_drop() else return
  @phase = if ms < drop.duration_ms() {
    :listening(ms)
  } else if @game.is_over() {
    :looking
  } else {
    :aiming
  }
}
