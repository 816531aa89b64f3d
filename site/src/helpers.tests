import ./bin { Fixture, Material }
import ./captions { Caption }
import ./coin { Clink }
import ./drop { Cue, Drop }
import ./game { Game }
import ./night { Night }
import ./pile { Blow, Obstacle }
import ./slab { Slab, vector }
import ./throw { Shove, Throw, Tilt }

// Plays the throws in turn, for as long as the slot takes them.
pub fn play(night: Night, throws: [Throw], is_mirrored: Bool = false) -> Game {
  var game = Game(night.fixtures(is_mirrored))
  for throw in throws { _ = game.post(throw) }
  game
}

// A way to return all twenty tapes to a night's unmirrored bin, which a search found. Each throw is
// written as its tilt and its shove. Any change to the physics calls for a new search.
pub fn winning_throws(night: Night) -> List<Throw> {
  written = match night {
    :monday => "-28,1 30,6 -25,8 26,3 -29,2 21,5 11,8 -16,6 13,7 -12,8 "
      + "-18,3 6,8 10,10 -16,9 14,8 12,5 -22,7 -12,10 16,8 6,10"
    :tuesday => "27,7 29,6 21,1 13,7 -7,2 29,8 17,1 25,5 -27,9 -22,1 "
      + "19,5 -26,4 12,9 -13,9 19,7 -16,7 -3,1 18,7 -13,9 16,1"
    :wednesday => "7,10 -4,10 -22,10 18,5 -24,8 9,8 -4,6 29,9 17,6 -16,6 "
      + "16,7 -16,4 12,3 -11,10 -6,1 28,4 -22,5 18,8 -12,2 -23,5"
    :thursday => "23,3 24,8 23,4 26,8 -1,7 17,7 -13,10 -22,9 24,4 -24,7 "
      + "-10,3 24,7 -20,8 30,10 -26,9 -28,8 -26,10 20,7 -16,9 -23,10"
    :friday => "16,7 0,1 19,2 2,6 -5,10 13,7 25,5 -19,4 24,4 -17,3 "
      + "22,6 -27,4 21,5 -17,7 -18,7 24,5 -3,1 24,5 -18,6 -30,2"
  }

  throws_of(written)
}

// On Monday, the first four of these make a loose pile, which a level tape can shift. The fifth has
// four captions, and sets that pile creeping in silence until it sticks.
pub fn creeping_throws() -> List<Throw> { throws_of("26,8 -6,2 -17,6 21,7 0,2") }

pub fn every_throw() -> List<Throw> {
  var throws = List<Throw>()
  for tilt in -30..=30 {
    for shove in 1..=10 { throws.push(Throw { tilt, shove }) }
  }

  throws
}

pub fn throws_of(written: Str) -> List<Throw> {
  written.words().list().map(word => parse_throw(word) else panic("{word} isn't a throw"))
}

fn parse_throw(word: Str) -> Throw? {
  (tilt, shove) = word.cut(',')
  Throw { tilt: try Tilt.of(try tilt.to_int()), shove: try Shove.of(try (try shove).to_int()) }
}

// A made-up knock, of a tape on something of this material.
pub fn blow_on(
  material: Material,
  ms: Int = 0,
  x: F64 = 0.0,
  depth: F64 = 30.0,
  speed: F64 = 100.0,
  tape: Int = 1,
) -> Cue {
  point = vector(x, depth)
  Cue { ms, contact: :blow(Blow { tape, obstacle: made_of(material, depth), point, speed }) }
}

// A made-up contact of a coin.
pub fn coin_on(
  material: Material,
  ms: Int = 0,
  x: F64 = 0.0,
  speed: F64 = 100.0,
  is_landing: Bool = true,
) -> Cue {
  point = vector(x, 30.0)
  Cue { ms, contact: :clink(Clink { obstacle: made_of(material, 30.0), point, speed, is_landing }) }
}

fn made_of(material: Material, depth: F64) -> Obstacle {
  if material == :case { return :tape(0) }
  :fixture(Fixture { slab: Slab.level(-1.0, depth, 1.0, depth + 1.0), material })
}

pub fn knocks_in(cues: [Cue]) -> List<Cue> { cues.filter(cue => cue.contact is :blow(_)) }

// Of equally hard knocks, this is the earliest.
pub fn hardest_knock(cues: [Cue]) -> Cue {
  knocks_in(cues).max_by(cue => cue.contact.speed()) else panic("the tape hit nothing")
}

pub fn could_tell_of(caption: Caption, knock: Cue) -> Bool {
  caption.material == knock.contact.material() and 0 <= knock.ms - caption.ms <= 30
}

pub fn last_sound_ms(drop: Drop) -> Int { drop.cues().last()?.ms else panic("not even the flap") }

// Whether the pictures of a drop's last fifth of a second bear out that its tapes are at rest. Two
// places that are each within 0.4 mm of a third can be 0.8 mm apart.
pub fn stayed_put(drop: Drop) -> Bool {
  last = drop.frame_at(drop.duration_ms())
  for frame in drop.frames[drop.frames.size - 41..] {
    for number, tape in frame.tapes {
      for i, corner in tape.corners() {
        if (corner - last.tapes[number].corners()[i]).length() > 0.08 { return false }
      }
    }
  }

  true
}

// Whether the tape that jammed the slot, if one did, is in the flap's way at every tick of the next
// so many seconds. ending.tests covers one that's stuck already.
pub fn would_stay_jammed(game: Game, seconds: Int) -> Bool {
  number = game.jammed_by() else return true
  var pile = copy game.pile
  for _ in 0..seconds * 200 {
    _ = pile.tick()
    if not pile.tapes()[number].slab.overlaps(bin.flap_space) { return false }
  }

  true
}
