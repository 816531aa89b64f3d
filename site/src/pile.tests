import ./bin
import ./helpers { play }
import ./throw { Throw, tape_thickness }

// Returns the blows that were faster than a nudge, each with the tick that it came in.
fn settle(edit pile: Pile, throw: Throw) -> List<(Int, Blow)> {
  pile.add(throw.tape())
  var blows = List<(Int, Blow)>()
  for tick in 1..2000 {
    for blow in pile.tick() {
      if blow.speed > 5.0 { blows.push((tick, blow)) }
    }

    if pile.is_at_rest() { return blows }
  }

  panic("the pile never settled")
}

test "a level tape falls for as long as Galileo says, and lies flat on the floor" {
  var pile = Pile(bin.shell())
  (tick, blow) = settle(edit pile, Throw {})[0]

  // It falls 36.4 cm, and the square root of 2 × 36.4 / 245 is 0.545.
  expect tick * tick_ms == 545
  expect blow.obstacle.material() == :floor and blow.point.y.is_near(38.0, 0.05)
  expect pile.tapes()[0].slab.center.y.is_near(36.4, 0.05)
  expect pile.tapes()[0].slab.degrees().is_near(0.0, 0.1)
}

test "each tape on a growing stack lands sooner than the last" {
  var pile = Pile(bin.shell())
  var longest = 1000
  for count in 0..10 {
    (tick, blow) = settle(edit pile, Throw {})[0]
    expect tick < longest
    if count > 0 { expect blow.obstacle == :tape(count - 1) }
    expect blow.point.y.is_near(bin.floor_depth - F64(count) * tape_thickness, 0.3)
    longest = tick
  }
}

test "a stack of level tapes leans neither way" {
  pile = play(:monday, List.filled(10, Throw {})).pile
  expect pile.tapes().all(tape => tape.slab.center.x.abs() < 0.15)
}

test "a hard shove rings the wall on the side that's dipped" {
  side = each(-1, 1)
  var pile = Pile(bin.shell())
  (_, blow) = settle(edit pile, Throw { tilt: 30 * side, shove: 10 })[0]
  expect blow.obstacle.material() == :wall
  expect blow.point.x.is_near(bin.half_width * F64(side), 0.05)
}

test "every throw starts inside the flap's space" {
  for tilt in -30..=30 {
    for shove in 1..=10 {
      corners = Throw { tilt, shove }.tape().slab.corners()
      expect corners.all(corner => bin.flap_space.distance_to(corner) == 0.0)
    }
  }
}

// A tape that's halfway to the floor, in a pile that has had no new tape for this many seconds.
pub fn falling_after(seconds: Int) -> Pile {
  var pile = Pile(bin.shell())
  pile.add(Throw {}.tape())
  for _ in 0..80 { _ = pile.tick() }
  Pile { ..pile, undisturbed_ticks: seconds * 200 }
}

test "a stuck pile holds even a falling tape, silently, until the next tape frees it" {
  var pile = falling_after(0)
  stuck = copy pile.tapes()[0].slab
  pile.stick()
  for _ in 0..40 { expect not pile.is_at_rest() and pile.tick().is_empty() }
  expect pile.is_at_rest() and pile.tapes()[0].slab == stuck

  _ = settle(edit pile, Throw {})
  expect pile.tapes()[0].slab.center.y.is_near(36.4, 0.05)
}
