// The five nights, each with something different hidden in the bin.
import json { Json }
import ./bin { Fixture, floor_depth, half_width }
import ./slab { Slab, direction, vector }

pub table Night | label: Str  | rumor: Str {
  monday        | "Monday"    | "The bin was emptied at closing time."
  tuesday       | "Tuesday"   | "Someone left a carton of popcorn in the bin."
  wednesday     | "Wednesday" | "They've bolted in a shelf, on one side or the other."
  thursday      | "Thursday"  | "A steel panel has come loose, and it slopes."
  friday        | "Friday"    | "It's stocktaking, and the bin is a cupboard now."
}

pub Night is Json

pub fn Night.next(self) -> Night? { Night.all.get(Int(self) + 1) }

// Each night's bin comes either way round, so having seen it once doesn't tell you where things
// are.
pub fn Night.fixtures(self, is_mirrored: Bool) -> List<Fixture> {
  bin.shell() + @clutter().map(fixture => if is_mirrored { mirrored(fixture) } else { fixture })
}

fn Night.clutter(self) -> List<Fixture> {
  match self {
    :monday => []
    :tuesday => [carton(-half_width, 17.0, 14.0)]
    :wednesday => [shelf()]
    :thursday => [panel()]
    :friday => [carton(-half_width, 8.0, 19.0), carton(0.5, 7.5, 11.0)]
  }
}

fn carton(left: F64, width: F64, height: F64) -> Fixture {
  Fixture {
    slab: Slab.level(left, floor_depth - height, left + width, floor_depth),
    material: :carton,
  }
}

// It leans from the left wall down to the floor.
fn panel() -> Fixture {
  slab = Slab {
    center: vector(-11.5, 30.0),
    along: direction(24.0),
    half_length: 19.2,
    half_thickness: 0.7,
  }

  Fixture { slab, material: :wall }
}

fn shelf() -> Fixture {
  Fixture { slab: Slab.level(-half_width, 20.0, -9.0, 21.4), material: :wall }
}

fn mirrored(fixture: Fixture) -> Fixture {
  Slab { center, along, .. } = fixture.slab
  slab = Slab {
    ..fixture.slab,
    center: vector(-center.x, center.y),
    along: vector(along.x, -along.y),
  }

  Fixture { ..fixture, slab }
}
