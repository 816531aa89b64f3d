import ./bin { Material }
import ./helpers { creeping_throws, every_throw, play, throws_of, winning_throws }
import ./night { Night }
import ./slab { vector }

// What a coin met, how many milliseconds after it was let go, and where the coin's middle then was.
data Met { ms: F64, material: Material, is_landing: Bool, center: Vector }

fn fall(pile: Pile, throw: Throw) -> List<Met> {
  var coin = Coin(throw), met = List<Met>()
  for tick in 1..=200 {
    for clink in coin.tick(pile) {
      material = clink.obstacle.material()
      met.push(Met {
        ms: F64(tick * 5),
        material,
        is_landing: clink.is_landing,
        center: coin.center,
      })
    }
  }

  met
}

fn fall_on(night: Night, written: Str, is_mirrored: Bool = false) -> List<Met> {
  fall(Pile(night.fixtures(is_mirrored)), throws_of(written)[0])
}

// The expected times are worked out by hand, with no ticks, so a coin's may be 10 ms from them.
fn lands(met: Met, material: Material, ms: F64) -> Bool {
  met.is_landing and met.material == material and met.ms.is_near(ms, 10.0)
}

test "a level coin reaches the floor when a level tape does" {
  [landing] = fall_on(:monday, "0,5") else panic("not one contact")
  expect lands(landing, :floor, 545.0) and landing.ms == 545.0 and landing.center.x == 0.0
}

test "a coin glances off a side wall with a third of its sideways speed, and falls no slower" {
  (written, side) = each(("30,10", 1.0), ("-30,10", -1.0))
  [glance, landing] = fall_on(:monday, written) else panic("not two contacts")
  expect not glance.is_landing and glance.material == :wall and glance.ms.is_near(203.0, 10.0)
  expect lands(landing, :floor, 545.0) and landing.center.x.is_near(12.0 * side, 1.0)
}

test "a coin lands on a carton or a shelf, though the shelf is steel like the walls" {
  [on_carton] = fall_on(:tuesday, "-10,10") else panic("not one contact")
  [on_shelf] = fall_on(:wednesday, "12,10", is_mirrored: true) else panic("not one contact")
  expect lands(on_carton, :carton, 428.0) and lands(on_shelf, :wall, 388.0)
}

test "coins find the top of a pile that has stuck" {
  pile = play(:monday, creeping_throws()).pile
  (written, ms, glances) = each(
    ("0,5", 440.0, 0),
    ("-10,10", 514.0, 0),
    ("10,10", 497.0, 0),
    ("-30,10", 498.0, 1),
    ("30,10", 484.0, 1),
  )
  met = fall(pile, throws_of(written)[0])
  expect met.size == glances + 1 and lands(met[glances], :case, ms)
}

// A coin's path as a formula, which knows nothing of ticks. A tape that gains its speed at the
// start of each 5 ms tick is 2.5 ms ahead of a true parabola.
fn modeled_center(throw: Throw, seconds: F64) -> Vector {
  across = F64(throw.tilt) * F64(throw.shove) * 0.45 * seconds
  x = if across.abs() <= 27.4 { across.abs() } else { 27.4 - (across.abs() - 27.4) / 3.0 }
  vector(if across < 0.0 { -x } else { x }, 245.0 * seconds * (seconds + 0.005) / 2.0)
}

// Every aim is tried at each stage of a night. A coin may land on what it would miss by 0.2 mm.
test "a coin follows its path to the first thing in its way, and lands there once" {
  set_time_limit(120s)
  night = each(Night.all)
  pile = play(night, winning_throws(night)[..each(0, 7, 19)]).pile

  // The shell's second and third parts are the side walls.
  solids = (pile.fixtures[..1] + pile.fixtures[3..]).map(fixture => fixture.slab)
    + pile.tapes().map(tape => tape.slab)
  for throw in every_throw() {
    met = fall(pile, throw)
    landing = met.last() else panic("it never landed")
    expect met.count(it => it.is_landing) == 1 and landing.is_landing
    expect solids.any(solid => 1.59 < solid.distance_to(landing.center) < 1.63)

    var nearest = 100.0
    for ms in 0..=600 {
      if F64(ms) > landing.ms { break }
      center = modeled_center(throw, F64(ms) / 1000.0)
      nearest = min(nearest, (center - landing.center).length())
      if F64(ms) <= landing.ms - 5.0 {
        expect solids.all(solid => solid.distance_to(center) > 1.58)
      }
    }

    expect nearest < 0.1

    // How far it would have gone with no wall says whether it met one.
    across = F64(throw.tilt.abs()) * F64(throw.shove) * 0.45 / 1000.0
    if across * landing.ms < 27.38 { expect met.size == 1 }
    if across * (landing.ms - 5.0) > 27.4 { expect met.size == 2 }
  }
}
