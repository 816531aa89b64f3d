// The bin behind the wall: its size, its flap, and what's fixed inside it.
import ./slab { Slab }

pub const half_width = 29.0
pub const floor_depth = 38.0
pub const lid_depth = -12.0

// The space that the flap swings through. A tape that's just been posted lies wholly inside it.
pub const flap_space = Slab.level(-10.5, -6.5, 10.5, 6.5)

pub table Material | grip: F64 | bounce: F64 {
  flap             | 0.2       | 0.0
  wall             | 0.2       | 0.35
  floor            | 0.3       | 0.22
  carton           | 0.6       | 0.08
  case             | 0.32      | 0.2
}

pub data Fixture { slab: Slab, material: Material }

// The steel is far thicker than it's drawn, so that nothing can be squeezed through it.
const steel = 20.0

pub fn shell() -> List<Fixture> {
  (left, right) = (-half_width - steel, half_width + steel)
  (top, bottom) = (lid_depth - steel, floor_depth + steel)
  [
    Fixture { slab: Slab.level(left, floor_depth, right, bottom), material: :floor },
    Fixture { slab: Slab.level(left, top, -half_width, bottom), material: :wall },
    Fixture { slab: Slab.level(half_width, top, right, bottom), material: :wall },
    Fixture { slab: Slab.level(left, top, right, lid_depth), material: :wall },
  ]
}

// A shelf or a panel is steel too, but its middle is inside the bin.
pub fn Fixture.is_side_wall(self) -> Bool { @slab.center.x.abs() > half_width }

// The fixtures that aren't part of the shell.
pub fn clutter_in(fixtures: [Fixture]) -> List<Fixture> {
  fixtures.filter(fixture => not shell().has(fixture))
}
