import ./slab { direction, vector }

const table_top = Slab.level(-10.0, 0.0, 10.0, 4.0)

test "a slab that overhangs a table is held at its own end and at the table's edge" {
  found = meetings(table_top, Slab.level(6.0, -2.0, 16.0, 0.0), 0.5)
  expect found.map(meeting => meeting.point.x).sorted_by(x => x.ordered_bits()) == [6.0, 10.0]
  expect found.all(meeting => meeting.gap == 0.0 and meeting.normal == vector(0.0, -1.0))
}

test "a tilted slab meets the table at one corner, whichever is named first" {
  tilted = Slab { ..Slab.level(-5.0, -4.5, 5.0, -2.5), along: direction(30.0) }
  [down] = meetings(tilted, table_top, 0.5) else panic("expected one meeting")
  [up] = meetings(table_top, tilted, 0.5) else panic("expected one meeting")
  expect down.point == up.point and down.point.x.is_near(3.83, 0.01)
  expect down.gap.is_near(0.134, 0.001)
  expect down.normal == vector(0.0, 1.0) and up.normal == vector(0.0, -1.0)
}

test "slabs that are further apart than the margin don't meet" {
  expect meetings(table_top, Slab.level(0.0, -3.0, 5.0, -0.6), 0.5).is_empty()
}

test "a meeting is no further from either slab than its gap" (x: i8, y: i8, turn: u8) {
  center = vector(F64(x) / 8.0, F64(y) / 16.0)
  other = Slab { center, along: direction(F64(turn)), half_length: 5.0, half_thickness: 1.0 }
  if table_top.gap_to(other) < -0.5 { return }

  for meeting in meetings(table_top, other, 0.5) {
    expect table_top.distance_to(meeting.point) <= meeting.gap.abs() + 1e-9
    expect other.distance_to(meeting.point) <= meeting.gap.abs() + 1e-9
  }
}
