import ./bin { Material }
import ./helpers { blow_on, coin_on, play, winning_throws }
import ./slab { vector }
import ./throw { Throw }

// A cue by itself, from its own first sample.
fn sound_of(cue: Cue) -> Stereo { render([Cue { ..cue, ms: 0 }]) }

fn energy(samples: [F32]) -> F64 { math.sum_of(samples, sample => F64(sample) * F64(sample)) }

fn onset(samples: [F32]) -> Int? { samples.find_where(sample => sample != 0.0) }

// How many milliseconds pass before the sound stays under a hundredth of full scale.
fn ringing_ms(samples: [F32]) -> Int {
  (samples.find_last_where(sample => sample.abs() > 0.01) else 0) / 48
}

// How strongly a pitch is present, by correlating the samples with it.
fn strength_at(samples: [F32], hertz: F64) -> F64 {
  var total = vector(0.0, 0.0)
  for i, sample in samples {
    total += slab.direction(360.0 * hertz * F64(i) / 48_000.0) * F64(sample)
  }

  total.length()
}

test "a sound starts on the very sample of its contact, with silence before it" {
  cues = [blow_on(each(Material.all), ms: 250)]
  expect onset(render(cues).left) == 12_000 and onset(render(cues).right) == 12_000
  expect onset(render(cues, from_ms: 200).left) == 2400
  expect render(cues, from_ms: 251).left.is_empty()
}

test "a contact on one side is louder and sooner in that ear" {
  on_left = sound_of(blow_on(:case, x: -29.0))
  expect energy(on_left.left) > 50.0 * energy(on_left.right)
  expect onset(on_left.left) == 0 and onset(on_left.right) == 24

  on_right = sound_of(blow_on(:case, x: 29.0))
  expect on_right.right == on_left.left and on_right.left == on_left.right
}

test "the balance moves steadily from left to right" {
  var last = 0.0
  for x in -29..=29 {
    sound = sound_of(blow_on(:case, x: F64(x)))
    balance = energy(sound.right) / energy(sound.left)
    expect balance > last
    if x == 0 { expect balance == 1.0 }
    last = balance
  }
}

test "steel rings, and plastic and cardboard don't" {
  expect ringing_ms(sound_of(blow_on(:wall)).left) > 700
  expect 300 < ringing_ms(sound_of(blow_on(:floor)).left) < 700
  expect ringing_ms(sound_of(blow_on(:case)).left) < 170
  expect ringing_ms(sound_of(blow_on(:carton)).left) < 170
}

// The case that is struck here has its lowest mode at 774 Hz, and a carton has its own at 128 Hz.
test "plastic clacks higher than cardboard thuds" {
  (clack, thud) = (sound_of(blow_on(:case)).left, sound_of(blow_on(:carton)).left)
  expect strength_at(clack, 774.0) > 10.0 * strength_at(thud, 774.0)
  expect strength_at(thud, 128.0) > 5.0 * strength_at(clack, 128.0)
}

// A closed pipe of 50 cm sounds 171 Hz, and one of 20 cm sounds 429 Hz.
test "a deeper blow has a lower hum" {
  (deep, shallow) =
    (sound_of(blow_on(:case, depth: 38.0)).left, sound_of(blow_on(:case, depth: 8.0)).left)
  expect strength_at(deep, 171.0) > 5.0 * strength_at(deep, 429.0)
  expect strength_at(shallow, 429.0) > 5.0 * strength_at(shallow, 171.0)
}

test "a harder blow is louder" {
  material = each(Material.all)
  expect energy(sound_of(blow_on(material, speed: 120.0)).left)
    > 4.0 * energy(sound_of(blow_on(material, speed: 30.0)).left)
}

test "many blows at once don't clip" {
  sound = render(List.filled(30, blow_on(:floor, x: 29.0, speed: 500.0)))
  expect sound.left.size == sound.right.size
  expect sound.right.all(sample => sample.abs() < 1.0)
}

test "the flap has died away long before a tape reaches the floor" {
  sound = render(play(:monday, [Throw {}]).drops[0].cues())
  expect onset(sound.left) == 75 * 48
  expect onset(sound.left[200 * 48..]) == (545 - 200) * 48
}

test "a sound that's due at the very start isn't left out" {
  cue = blow_on(:case, ms: 545)
  expect render([cue], from_ms: 545) == sound_of(cue)
}

// Undoes the rounding of the peaks.
fn unrounded(sample: F32) -> F64 { F64(sample) / (1.0 - F64(sample) * F64(sample)).sqrt() }

fn add_to(edit total: List<F64>, samples: [F32], start: Int) {
  total.grow_by(max(start + samples.size - total.size, 0), 0.0)
  for i, sample in samples { total[start + i] += unrounded(sample) }
}

fn is_same_sound(samples: [F32], total: [F64]) -> Bool {
  samples.size == total.size
    and List
      .filled_by(total.size, i => (unrounded(samples[i]) - total[i]).abs())
      .all(error => error < 1e-4)
}

test "a busy drop sounds as each of its contacts would alone, added up at their times" {
  drop =
    play(:friday, winning_throws(:friday)).drops.max_by(it => it.cues().size) else panic("none")
  expect drop.cues().size > 15

  var left = List<F64>(), right = List<F64>()
  for cue in drop.cues() {
    alone = sound_of(cue)
    add_to(edit left, alone.left, (cue.ms + 200) * 48)
    add_to(edit right, alone.right, (cue.ms + 200) * 48)
  }

  whole = render(drop.cues(), from_ms: -200)
  expect is_same_sound(whole.left, left) and is_same_sound(whole.right, right)
}

const surfaces: List<Material> = [:wall, :floor, :carton, :case]

test "a coin has a high ting that a tape hasn't, whatever it strikes and however gently" {
  (material, speed) = (each(surfaces), each(0.5, 100.0))
  coin = sound_of(coin_on(material, speed: speed)).left
  expect onset(coin) == 0 and coin.any(sample => sample.abs() > 0.05)
  expect strength_at(coin, 3950.0) > 10.0 * strength_at(sound_of(blow_on(material)).left, 3950.0)
}

test "what a coin strikes sounds its own lowest pitch, which nothing else does" {
  (struck, hertz) = each(
    (Material.wall, 311.0),
    (Material.floor, 92.0),
    (Material.carton, 128.0),
    (Material.case, 774.0),
  )
  own = strength_at(sound_of(coin_on(struck)).left, hertz)
  for other in surfaces {
    if other != struck {
      expect own > 3.0 * strength_at(sound_of(coin_on(other)).left, hertz)
    }
  }
}

test "a coin on one side is louder and sooner in that ear" {
  on_right = sound_of(coin_on(each(surfaces), x: 29.0))
  expect energy(on_right.right) > 50.0 * energy(on_right.left)
  expect onset(on_right.right) == 0 and onset(on_right.left) == 24
}
