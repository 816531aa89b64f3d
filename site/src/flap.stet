// The sprung flap over the slot, which a tape pushes open and which snaps shut behind it.
import ./bin
import ./body { Body }
import ./slab { Slab, vector }

// In radians a second, each second.
const spring = 420.0

// How far a tape pushes it open, in radians.
const widest = 1.2

pub const seconds_to_shut = (2.0 * widest / spring).sqrt()

// The middle of the flap's lower edge, which is what strikes the frame.
pub const lip = vector(0.0, bin.flap_space.half_thickness)

// Whether a tape is in the space that the flap swings through, at rest or not.
pub fn is_in_the_way(tape: Body) -> Bool {
  claim result == lies_in_the_way(tape.slab)

  tape.slab.overlaps(bin.flap_space)
}

// This is the same fact for claims to use, and it spares the proofs from looking into the geometry.
pub spec fn lies_in_the_way(tape: Slab) -> Bool {
  opaque
  tape.overlaps(bin.flap_space)
}

// `opening` is in radians, and is zero when the flap is shut.
pub data Flap { opening: F64 = widest, closing_speed: F64 = 0.0 }

// If the flap strikes its frame, this returns the speed of its lip.
pub fn Flap.swing(edit self, seconds: F64) -> F64? {
  if @opening <= 0.0 { return none }
  @closing_speed += spring * seconds
  @opening -= @closing_speed * seconds
  if @opening > 0.0 { return none }
  @opening = 0.0
  @closing_speed * 2.0 * bin.flap_space.half_thickness
}
