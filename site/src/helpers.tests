import ./game { Game }
import ./night { Night }
import ./throw { Shove, Throw, Tilt }

// Plays the throws in turn, for as long as the slot takes them.
pub fn play(night: Night, throws: [Throw], is_mirrored: Bool = false) -> Game {
  var game = Game(night.fixtures(is_mirrored))
  for throw in throws { _ = game.post(throw) }
  game
}

// A way to return all twenty tapes to a night's unmirrored bin, which a search found. Each throw is
// written as its tilt and its shove.
pub fn winning_throws(night: Night) -> List<Throw> {
  written = match night {
    :monday => "-28,1 30,6 -25,8 26,3 -29,2 21,5 11,8 -16,6 13,7 -12,8 "
      + "-4,10 -11,1 10,10 -16,9 14,8 12,5 -12,9 -12,10 16,8 6,10"
    :tuesday => "27,7 29,6 21,1 13,7 -7,2 29,8 17,1 21,4 -24,5 20,5 "
      + "-14,9 14,8 -20,1 -21,5 19,7 -16,7 30,8 29,10 -13,9 20,4"
    :wednesday => "26,3 -4,10 -22,10 18,5 -24,8 28,4 -4,6 29,9 20,5 -16,6 "
      + "16,7 2,5 5,8 -11,10 6,8 28,4 -22,5 18,8 -2,9 -23,5"
    :thursday => "15,4 12,7 22,4 15,5 -19,3 13,6 -22,3 -15,7 18,6 -25,10 "
      + "7,7 10,10 -30,8 -16,10 14,8 -22,8 -7,2 29,4 -30,9 -26,10"
    :friday => "27,7 1,2 21,1 -10,6 29,7 -13,4 25,9 -8,7 13,10 -11,6 "
      + "19,5 -19,3 28,4 -30,9 19,7 -16,7 -3,1 18,7 -14,8 16,1"
  }

  written.words().list().map(word => parse_throw(word) else panic("{word} isn't a throw"))
}

fn parse_throw(word: Str) -> Throw? {
  (tilt, shove) = word.cut(',')
  Throw { tilt: try Tilt.of(try tilt.to_int()), shove: try Shove.of(try (try shove).to_int()) }
}
