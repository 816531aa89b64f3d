import ./helpers { play }
import ./throw { Throw }

fn sketched(from: Vector, to: Vector) -> Sketch {
  var sketch = Sketch()
  sketch.draw(from, to)
  sketch
}

test "a quick stroke fills in the columns that it skipped, in either direction" {
  line: List<Vector> = [vector(0.0, 10.0), vector(2.0, 12.0), vector(4.0, 14.0)]
  expect sketched(line[0], line[2]).strokes() == [line]
  expect sketched(line[2], line[0]).strokes() == [line]
}

test "new chalk replaces old, and a gap splits the line" {
  var sketch = sketched(vector(0.0, 10.0), vector(2.0, 10.0))
  sketch.draw(vector(2.0, 20.0), vector(2.0, 20.0))
  sketch.draw(vector(500.0, 500.0), vector(500.0, 500.0))
  expect sketch.strokes() == [[vector(0.0, 10.0), vector(2.0, 20.0)], [vector(28.0, 38.0)]]
}

// The carton is 14 cm tall under 9 columns, and the tape is 3.2 cm tall under 9 more.
test "the miss is measured to the top of tapes and cartons alike" {
  pile = play(:tuesday, [Throw {}]).pile
  along_floor = sketched(vector(-29.0, 38.0), vector(29.0, 38.0))
  expect along_floor.misses(pile).count(miss => miss.truth == 24.0) == 9
  expect (along_floor.average_miss(pile) else 0.0).is_near((9.0 * 14.0 + 9.0 * 3.2) / 29.0, 0.02)
}

test "chalk above the pile and chalk below it don't cancel out" {
  pile = play(:monday, List.filled(5, Throw {})).pile

  // The stack is 16 cm tall under 9 columns, so this line is 8 cm out everywhere.
  miss = sketched(vector(-29.0, 30.0), vector(29.0, 30.0)).average_miss(pile) else 0.0
  expect miss.is_near(8.0, 0.05)
}

test "a line across less than half of the bin isn't marked" {
  pile = play(:monday, []).pile
  expect sketched(vector(-29.0, 30.0), vector(-2.0, 30.0)).average_miss(pile) is none
  expect sketched(vector(-29.0, 30.0), vector(0.0, 30.0)).average_miss(pile) == 8.0
}

test "the top of a slope is found between its corners" {
  slope = Slab { ..Slab.level(-10.0, 19.0, 10.0, 21.0), along: slab.direction(45.0) }
  expect top_at([slope], 3.0).is_near(23.0 - 2.0.sqrt(), 1e-9)
}

test "the ruler agrees with the silence that a real drop makes, at any depth" {
  for drop in play(:monday, List.filled(10, Throw {})).drops {
    [shut, landing, ..] = drop.cues() else panic("a drop has at least two sounds")
    expect depth_after(F64(landing.ms - shut.ms) / 1000.0).is_near(landing.contact.point().y, 0.7)
  }
}
