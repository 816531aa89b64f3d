// The two choices that a player has, and how they send a tape into the bin.
import json { Json }
import ./body { Body }
import ./slab { Slab, direction, vector }

pub const steepest_tilt = 30
pub const hardest_shove = 10

// In degrees. A positive tilt dips the right end, and the tape slides off that way.
pub type Tilt = Int where -steepest_tilt <= it <= steepest_tilt
pub type Shove = Int where 1 <= it <= hardest_shove

pub data Throw { tilt: Tilt = 0, shove: Shove = 5 }
pub Throw is Json

pub fn describe_tilt(degrees: Int) -> Text {
  if degrees == 0 { "level" } else if degrees < 0 { "{-degrees}° left" } else { "{degrees}° right" }
}

// A tape in its case, seen from the spine.
pub const tape_length = 19.0
pub const tape_thickness = 3.2

// A tape that lies level, with its middle at the origin.
pub const level_tape =
  Slab.level(-tape_length / 2.0, -tape_thickness / 2.0, tape_length / 2.0, tape_thickness / 2.0)

// Sideways speed in centimeters a second, for each degree of tilt and each step of shove.
const slide = 0.45

// Spin in radians a second, for each degree of tilt at the gentlest shove.
const tip = 0.12

// The tape as it lies in the slot.
pub fn Throw.slab(self) -> Slab { Slab { ..level_tape, along: direction(F64(@tilt)) } }

// A hard shove carries the tape further to the side, and a gentle one lets it tip over the sill. It
// never starts with any downward speed, so the time that it falls for depends only on the depth.
pub fn Throw.tape(self) -> Body {
  (tilt, shove) = (F64(@tilt), F64(@shove))
  Body.loose(@slab(), vector(tilt * shove * slide, 0.0), tilt * tip / shove)
}
