// What a contact sounds like. Anything that's struck rings at a few pitches of its own, its modes,
// and each dies away at its own rate. Steel has many that last, and plastic a few that don't.
import math { pi }
import ./bin { Material }
import ./frame { Contact }
import ./pile { Blow, Obstacle }
import ./slab { Vector }

// `fade` is how many seconds the mode takes to fall to about a third.
pub data Mode { hertz: F64, fade: F64, level: F64 }

// `tap` is the level of the burst of noise that the sound starts with.
pub data Voice { modes: List<Mode>, tap: F64, brightness: F64 }

// A material's lowest pitch, how long that one lasts, its level, and its other pitches as multiples
// of the lowest. The multiples aren't whole numbers, which is why these are clangs and not notes.
data Timbre { hertz: F64, fade: F64, level: F64, ratios: List<F64> }

fn timbre_of(material: Material) -> Timbre {
  match material {
    :wall => Timbre {
      hertz: 311.0,
      fade: 0.5,
      level: 0.15,
      ratios: [1.0, 1.59, 2.31, 2.94, 4.07, 5.43, 6.81, 8.93, 11.7, 15.1],
    }
    :floor => Timbre {
      hertz: 92.0,
      fade: 0.2,
      level: 0.2,
      ratios: [1.0, 1.52, 2.21, 3.13, 4.37, 6.11, 8.6, 12.9, 18.3],
    }
    :carton => Timbre { hertz: 128.0, fade: 0.035, level: 0.42, ratios: [1.0, 1.47, 2.26, 3.4] }
    :case => Timbre {
      hertz: 880.0,
      fade: 0.016,
      level: 0.24,
      ratios: [1.0, 1.61, 2.37, 3.42, 4.71, 6.4],
    }
    :flap => Timbre { hertz: 540.0, fade: 0.014, level: 0.06, ratios: [1.0, 2.13, 3.57, 5.2] }
  }
}

// A blow at this speed, in centimeters a second, is at full strength.
const hardest_blow = 150.0

// A coin has only one sound to tell you where it landed, so even a graze has this much strength.
const least_coin_strength = 0.2

const speed_of_sound = 34_300.0

fn strength_of(contact: Contact) -> F64 {
  strength = min(contact.speed() / hardest_blow, 1.0)
  if contact is :clink(_) { max(strength, least_coin_strength) } else { strength }
}

pub fn loudness_of(contact: Contact) -> F64 { strength_of(contact).pow(0.75) }

pub fn Voice.of(contact: Contact) -> Voice {
  modes = match contact {
    :flap_shut(_) => ring(:flap, tuning: 1.0, place: 0.5)
    :blow(blow) =>
      struck_modes(blow.obstacle, blow.point) + striking_modes(blow) + [hollow_at(blow.point.y)]

    // A coin is light, so it stirs what it strikes less than a tape does.
    :clink(clink) =>
      softened(struck_modes(clink.obstacle, clink.point) + [hollow_at(clink.point.y)], 0.6)
  }

  // A soft blow is duller as well as quieter, and cardboard soaks up the top of any blow.
  brightness = (1200.0 + 6000.0 * strength_of(contact))
    * (if contact.material() == :carton { 0.12 } else { 1.0 })
  loudness = loudness_of(contact)
  dulled = modes.map(mode => Mode {
    ..mode,
    level: mode.level * loudness / (1.0 + (mode.hertz / brightness).powi(2)),
  })

  Voice {
    modes: if contact is :clink(_) { dulled + softened(coin_modes, loudness) } else { dulled },
    tap: loudness * (if contact is :flap_shut(_) { 0.08 } else { 0.3 }),
    brightness,
  }
}

fn softened(modes: [Mode], share: F64) -> List<Mode> {
  modes.map(mode => Mode { ..mode, level: mode.level * share })
}

fn struck_modes(obstacle: Obstacle, point: Vector) -> List<Mode> {
  match obstacle {
    :tape(number) => ring(:case, tuning: tuning_of_tape(number), place: place_of(point))
    // No two panels are quite alike, so the left of the bin is a little lower than the right.
    :fixture(fixture) =>
      ring(fixture.material, tuning: 1.0 + fixture.slab.center.x / 500.0, place: place_of(point))
  }
}

// The tape's own case clacks too, though against anything else it's the quieter of the two.
fn striking_modes(blow: Blow) -> List<Mode> {
  softened(ring(:case, tuning: tuning_of_tape(blow.tape), place: 0.3), 0.5)
}

// A coin's own ting, at a thin disc's pitches. It's never dulled, so it's heard even on cardboard.
const coin_modes: List<Mode> = [
  Mode { hertz: 3950.0, fade: 0.11, level: 0.2 },
  Mode { hertz: 6830.0, fade: 0.08, level: 0.12 },
  Mode { hertz: 9200.0, fade: 0.05, level: 0.07 },
]

// The air between the lid and a blow hums like a pipe that's closed at one end. So the bin's note
// rises as it fills, as a bottle's does.
fn hollow_at(depth: F64) -> Mode {
  column = max(depth - bin.lid_depth, 10.0)
  Mode { hertz: speed_of_sound / (4.0 * column), fade: 0.055, level: 0.2 }
}

// Each case has a pitch of its own, within about two semitones of the rest.
fn tuning_of_tape(number: Int) -> F64 { 0.88 + F64(number.floor_mod(20) * 7 % 20) * 0.012 }

// Folds a point in the bin into a number that moves smoothly from about 0 to 1.
fn place_of(point: Vector) -> F64 { (point.x.abs() + point.y - bin.lid_depth) / 80.0 }

// Where a thing is struck decides which of its modes are stirred most, so no two blows are the
// same.
fn ring(material: Material, tuning: F64 = 1.0, place: F64 = 0.5) -> List<Mode> {
  timbre = timbre_of(material)
  List.filled_by(timbre.ratios.size, i => {
    ratio = timbre.ratios[i]
    stir = 0.4 + 0.6 * (F64(i + 1) * pi * place).sin().abs()
    Mode {
      hertz: timbre.hertz * tuning * ratio,
      fade: timbre.fade / ratio.pow(0.6),
      level: timbre.level * stir / ratio.pow(0.25),
    }
  })
}
