// The player's guess at the top of the pile, and how close it came.
import json { Json }
import math
import ./bin { floor_depth, half_width }
import ./flap
import ./pile { Pile, gravity }
import ./slab { Slab, Vector, vector }
import ./throw { tape_thickness }

// The bin is divided into columns of 2 cm, and a sketch gives a depth for any of them.
const columns = 29
pub const column_width = 2.0 * half_width / F64(columns)

pub type Sketch { depths: List<F64?> = List.filled(columns, none) }
  claim @depths.size == columns

pub Sketch is Json

pub fn Sketch.new() -> Sketch { Sketch {} }

fn column_at(x: F64) -> Int {
  ((x + half_width) / column_width).floor().to_int_clamped(0, columns - 1)
}

fn middle_of(column: Int) -> F64 { (F64(column) + 0.5) * column_width - half_width }

// Draws a straight line, which replaces whatever was in the columns that it crosses.
pub fn Sketch.draw(edit self, from: Vector, to: Vector) {
  (start, end) = (column_at(from.x), column_at(to.x))
  for column in min(start, end)..=max(start, end) {
    share = if start == end { 1.0 } else { F64(column - start) / F64(end - start) }
    @depths[column] = from.mix(to, share).y.clamp(bin.lid_depth, floor_depth)
  }
}

// The chalked points, from left to right, in runs with no column missing.
pub fn Sketch.strokes(self) -> List<List<Vector>> {
  var strokes = List<List<Vector>>()
  for column, guess in @depths {
    depth = guess else continue
    if column == 0 or @depths[column - 1] is none { strokes.push([]) }
    strokes[strokes.size - 1].push(vector(middle_of(column), depth))
  }

  strokes
}

pub fn Sketch.is_empty(self) -> Bool { @depths.all(guess => guess is none) }

// A chalked point, and the depth at which the pile really starts there.
pub data Miss { guess: Vector, truth: F64 }

pub fn Sketch.misses(self, pile: Pile) -> List<Miss> {
  solids =
    pile.tapes().map(tape => tape.slab) + bin.clutter_in(pile.fixtures).map(fixture => fixture.slab)
  @strokes().flat_map(stroke => stroke.map(guess => Miss { guess, truth: top_at(solids, guess.x) }))
}

// The average miss in centimeters. A line across less than half of the bin is too short to judge.
pub fn Sketch.average_miss(self, pile: Pile) -> F64? {
  misses = @misses(pile)
  if misses.size * 2 < columns { return none }
  math.sum_of(misses, miss => (miss.guess.y - miss.truth).abs()) / F64(misses.size)
}

// The depth of the first thing that's met on the way straight down.
fn top_at(solids: [Slab], x: F64) -> F64 {
  var top = floor_depth
  for solid in solids {
    corners = solid.corners()
    for side in 0..4 {
      (a, b) = (corners[side], corners[(side + 1) % 4])
      if (a.x < x) != (b.x < x) { top = min(top, a.mix(b, (x - a.x) / (b.x - a.x)).y) }
    }
  }

  top
}

// How far down a level tape lands, if it's heard this many seconds after the flap.
pub fn depth_after(silence: F64) -> F64 {
  gravity * (silence + flap.seconds_to_shut).powi(2) / 2.0 + tape_thickness / 2.0
}
