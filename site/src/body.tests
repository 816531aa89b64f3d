import ./pile { tick_ms, tick_seconds }
import ./slab { direction }

// Its corners are 5 cm from its middle.
const brick = Slab.level(-4.0, -3.0, 4.0, 3.0)

fn after(take body: Body, ms: Int) -> Body {
  for _ in 0..ms / tick_ms { body.move(tick_seconds) }
  body
}

// A body that goes this many millimeters in a fifth of a second.
fn sliding(millimeters: F64, degrees: F64 = 0.0) -> Body {
  Body.loose(brick, direction(degrees) * (millimeters / 10.0 / 0.2), 0.0)
}

// A body whose corners go this many millimeters round in a fifth of a second.
fn turning(millimeters: F64) -> Body {
  Body.loose(brick, vector(0.0, 0.0), millimeters / 10.0 / 5.0 / 0.2)
}

fn ever_rests(body: Body) -> Bool {
  for ms in 0..=1000 by tick_ms {
    if after(body, ms).is_resting() { return true }
  }

  false
}

test "a body that isn't moving is at rest after a fifth of a second, and no sooner" {
  expect not after(sliding(0.0), 195).is_resting()
  expect after(sliding(0.0), 200).is_resting() and after(sliding(0.0), 60_000).is_resting()
}

test "a body may slide 0.4 mm in that time, and no further" {
  degrees = each(0.0, 45.0, 90.0, 180.0, 270.0)
  expect after(sliding(0.39, degrees: degrees), 200).is_resting()
  expect not ever_rests(sliding(0.41, degrees: degrees))
}

test "a body that turns on the spot is judged by its corners" {
  way = each(-1.0, 1.0)
  expect after(turning(0.39 * way), 200).is_resting()
  expect not ever_rests(turning(0.41 * way))
}

test "a body that creeps stops being at rest once it has gone 0.4 mm in all" {
  expect after(sliding(0.1), 790).is_resting()
  expect not after(sliding(0.1), 810).is_resting()
}

test "a body that's knocked has to be still for another fifth of a second" {
  var body = after(sliding(0.0), 1000)
  body.push(vector(0.0, 0.0), vector(10.0, 0.0))
  body.move(tick_seconds)
  body.push(vector(0.0, 0.0), vector(-10.0, 0.0))
  expect not after(body, 195).is_resting() and after(body, 200).is_resting()
}

test "a body whose place isn't a number is never at rest" {
  expect not ever_rests(sliding(F64.nan()))
}

test "no corner goes further than a slab is said to stray" (x: i8, y: i8, from: u8, to: u8) {
  before = Slab { ..brick, along: direction(F64(from)) }
  now = Slab { ..brick, center: vector(F64(x), F64(y)) / 100.0, along: direction(F64(to)) }
  for i, corner in now.corners() {
    expect (corner - before.corners()[i]).length() <= stray(before, now) + 1e-9
  }
}
