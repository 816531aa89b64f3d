import ./helpers { blow_on, coin_on, could_tell_of, hardest_knock, knocks_in, play, throws_of }
import ./night { Night }
import ./throw { Throw }

const flap = Cue { ms: 75, contact: :flap_shut(400.0) }

fn words_for(cues: [Cue]) -> List<Text> { captions_of(cues).map(caption => caption.words()) }

test "each sound is timed from the flap, and placed in its fifth of the bin" {
  cues = [
    flap,
    blow_on(:wall, ms: 205, x: -29.0),
    blow_on(:carton, ms: 495, x: -7.0),
    blow_on(:case, ms: 505, x: 7.0),
    blow_on(:floor, ms: 875, x: 29.0),
  ]
  expect words_for(cues) == [
    "0.13 s: steel rings, far left",
    "0.42 s: cardboard thuds, left",
    "0.43 s: plastic clacks, right",
    "0.80 s: floor booms, far right",
  ]
  expect words_for(cues + [blow_on(:case, ms: 900, x: 0.0)]) == words_for(cues)
}

test "the two ends of a flat landing are one sound, in the middle" {
  expect words_for([flap, blow_on(:floor, ms: 545, x: -9.5), blow_on(:floor, ms: 550, x: 9.5)])
    == ["0.47 s: floor booms, middle"]
}

// The tap is near enough to blend with the first end, but not with both.
test "a tap elsewhere in the pile doesn't come between the two ends of a flat landing" {
  ends = [blow_on(:case, ms: 545, x: -9.5, tape: 2), blow_on(:case, ms: 555, x: 9.5, tape: 2)]
  tap = blow_on(:case, ms: each(540, 550), x: -12.0, speed: 6.0)
  cues = [flap, blow_on(:wall, ms: 300, x: 29.0), tap, ends[0], ends[1]].sorted_by(cue => cue.ms)
  expect words_for(cues) == ["0.23 s: steel rings, far right", "0.47 s: plastic clacks, middle"]
}

test "knocks 20 cm apart are one sound, but not if they're a millimeter further" {
  expect words_for([flap, blow_on(:case, ms: 575, x: -10.0), blow_on(:case, ms: 575, x: 10.0)])
    == ["0.50 s: plastic clacks, middle"]
  expect words_for([flap, blow_on(:case, ms: 575, x: -10.0), blow_on(:case, ms: 575, x: 10.1)])
    == ["0.50 s: plastic clacks, left", "0.50 s: plastic clacks, right"]
}

test "repeats and gentle taps go without saying, unless they're the first knock or the hardest" {
  cues = [
    flap,
    blow_on(:case, ms: 275, x: 0.0, speed: 6.0),
    blow_on(:case, ms: 400, x: 1.0, speed: 90.0),
    blow_on(:case, ms: 475, x: 1.0),
    blow_on(:wall, ms: 500, x: 29.0, speed: 6.0),
  ]
  expect words_for(cues) == ["0.20 s: plastic clacks, middle", "0.40 s: plastic clacks, middle"]
  expect words_for(cues[..2] + [blow_on(:case, ms: 375, x: 0.0, speed: 7.0)]).size == 2
}

// The last two are as hard as each other, and the later of them blends into an earlier sound.
test "the latest of the others makes room for the hardest knock, and of two, that's the earlier" {
  cues = [
    flap,
    blow_on(:wall, ms: 175, x: -29.0),
    blow_on(:case, ms: 275, x: -7.0),
    blow_on(:case, ms: 375, x: 7.0),
    blow_on(:wall, ms: 475, x: 29.0),
    blow_on(:carton, ms: 575, x: 0.0),
    blow_on(:floor, ms: 585, x: 20.0, speed: 101.0),
    blow_on(:carton, ms: 595, x: 0.0, speed: 101.0),
  ]
  expect words_for(cues) == [
    "0.10 s: steel rings, far left",
    "0.20 s: plastic clacks, left",
    "0.30 s: plastic clacks, right",
    "0.51 s: floor booms, far right",
  ]
}

test "a tape that lands before the flap has shut leaves no silence" {
  expect words_for([blow_on(:case, ms: 40, x: 0.0), flap]) == ["0.00 s: plastic clacks, middle"]
  expect words_for([flap]).is_empty()
}

fn last_tape_words(night: Night, written: Str, is_mirrored: Bool = false) -> List<Text> {
  drops = play(night, throws_of(written), is_mirrored: is_mirrored).drops
  words_for(drops[drops.size - 1].cues())
}

test "a landing has a caption, though it repeats the material and place of the first knock" {
  expect last_tape_words(:wednesday, "-28,10") == [
    "0.09 s: steel rings, far left",
    "0.40 s: steel rings, far left",
    "0.60 s: steel rings, left",
  ]
}

test "a first knock that's also the hardest has one caption" {
  expect last_tape_words(:monday, "0,5") == ["0.47 s: floor booms, middle"]
}

test "steel that rings on the right is captioned there, though the left wall rings just after" {
  expect last_tape_words(:thursday, "15,2 18,4", is_mirrored: true) == [
    "0.32 s: steel rings, far right",
    "0.49 s: steel rings, middle",
    "0.70 s: steel rings, right",
    "0.71 s: plastic clacks, left",
  ]
}

test "steel that rings on both sides at once isn't captioned in the middle" {
  expect last_tape_words(:wednesday, "-29,9 -28,7 15,10 -12,1", is_mirrored: true) == [
    "0.34 s: plastic clacks, middle",
    "0.61 s: floor booms, far left",
    "1.09 s: plastic clacks, right",
  ]
}

test "whatever is thrown, a tape's first and hardest knocks are among its captions, in time order" (
  night: Night,
  is_mirrored: Bool,
  throws: [Throw; 14],
) {
  set_time_limit(120s)
  for drop in play(night, throws, is_mirrored: is_mirrored).drops {
    cues = drop.cues()
    captions = captions_of(cues)
    expect captions.size <= 4 and captions == captions.sorted_by(caption => caption.ms)
    expect could_tell_of(captions[0], knocks_in(cues)[0])
    expect captions.any(caption => could_tell_of(caption, hardest_knock(cues)))
  }
}

// The bin is 58 cm wide, so each place is 11.6 cm of it.
fn distance_to(place: Place, x: F64) -> F64 {
  max((x - 11.6 * F64(Int(place) - 2)).abs() - 5.8, 0.0)
}

fn names_only_what_was_struck(cues: [Cue]) -> Bool {
  captions_of(cues).all(
    caption => knocks_in(cues).any(
      knock => could_tell_of(caption, knock)
        and distance_to(caption.place, knock.contact.point().x) <= 10.0
    )
  )
}

test "whatever is thrown, each caption is of something that was struck within 10 cm of its place" (
  night: Night,
  is_mirrored: Bool,
  throws: [Throw; 14],
) {
  set_time_limit(120s)
  for drop in play(night, throws, is_mirrored: is_mirrored).drops {
    expect names_only_what_was_struck(drop.cues())
  }
}

type Across = Int where -29 <= it <= 29
type Gap = Int where 0 <= it <= 20
type Speed = Int where 4 <= it <= 200
data Knock { gap_ms: Gap, is_steel: Bool, is_newest: Bool, x: Across, speed: Speed }

// Real drops seldom strike one material in two places at once, so these do little else.
test "each caption of any flurry of knocks is of something struck within 10 cm of its place" (
  knocks: List<Knock>,
) {
  var cues: List<Cue> = [flap], ms = 100
  for knock in knocks {
    ms += knock.gap_ms
    material: Material = if knock.is_steel { :wall } else { :case }
    tape = if knock.is_newest { 2 } else { 1 }
    cues.push(blow_on(material, ms: ms, x: F64(knock.x), speed: F64(knock.speed), tape: tape))
  }

  expect names_only_what_was_struck(cues)
}

test "knocks that come together are one sound just when none is over 20 cm from another" (
  places: [Across; 3],
) {
  cues = List.filled_by(3, i => blow_on(:case, ms: 100 + 5 * i, x: F64(places[i])))
  is_close = places.all(x => places.all(other => x - other <= 20))
  expect (blended(cues).size == 1) == is_close
}

test "a coin's glance and landing each have a caption, even on the same steel at the same time" {
  glance = coin_on(:wall, ms: 385, x: 29.0, speed: 1.0, is_landing: false)
  landing = coin_on(:wall, ms: 385, x: 27.4, speed: 1.0)
  expect words_for([flap, glance, landing])
    == ["0.31 s: coin glances off steel, far right", "0.31 s: coin lands on steel, far right"]
}

test "a coin's caption says what it landed on" {
  (material, name) =
    each((Material.floor, "the floor"), (Material.carton, "cardboard"), (Material.case, "plastic"))
  expect words_for([flap, coin_on(material, ms: 475, x: -7.0, speed: 1.0)])
    == ["0.40 s: coin lands on {name}, left"]
}
