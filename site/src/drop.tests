import ./bin { Fixture }
import ./body { Body }
import ./captions { captions_of }
import ./collision { meetings }
import ./helpers { every_throw, knocks_in, last_sound_ms, play, throws_of, winning_throws }
import ./night { Night }
import ./pile { Blow }
import ./slab { Slab, Vector, vector }

test "the flap shuts once, and then nothing sounds until the tape lands" {
  var pile = Pile(bin.shell())
  heard = Drop.record(edit pile, Throw {}).cues()
  expect heard.count(cue => cue.contact.material() == :flap) == 1
  expect heard[0].ms == 75 and heard[0].contact.material() == :flap
  expect heard[1].ms == 545 and heard[1].contact.material() == :floor
}

test "listening from partway leaves out only what came before" {
  var pile = Pile(bin.shell())
  drop = Drop.record(edit pile, Throw {})
  expect drop.cues(from_ms: 545) == drop.cues()[1..]
  expect drop.cues(from_ms: drop.duration_ms() + 1).is_empty()
}

test "a drop's frames run from the slot to where the tape rests" {
  var pile = Pile(bin.shell())
  throw = Throw { tilt: 12, shove: 4 }
  drop = Drop.record(edit pile, throw)
  expect drop.frame_at(-100).tapes == [throw.slab()]
  expect drop.frame_at(60_000).tapes == [pile.tapes()[0].slab]
  expect drop.frame_at(drop.duration_ms()).tapes == [pile.tapes()[0].slab]
  expect drop.frame_at(400).tapes[0].center.y.is_near(245.0 * 0.4 * 0.4 / 2.0, 0.3)
}

// How much a tape's velocity changed, in centimeters a second, judging only by three pictures of
// it.
fn jolt(before: Slab, now: Slab, after: Slab) -> F64 {
  ((after.center - now.center) - (now.center - before.center)).length() / tick_seconds
}

fn expect_every_jolt_heard(drop: Drop) {
  frames = drop.frames
  for tick in 1..frames.size - 1 {
    for i, tape in frames[tick].tapes {
      if jolt(frames[tick - 1].tapes[i], tape, frames[tick + 1].tapes[i]) > 20.0 {
        expect frames[tick].contacts.size + frames[tick + 1].contacts.size > 0
      }
    }
  }
}

test "no tape is jolted in silence" (throws: [Throw; 8]) {
  var pile = Pile(bin.shell())
  for throw in throws { expect_every_jolt_heard(Drop.record(edit pile, throw)) }
}

test "a tape that's wedged against the carton doesn't shoot out by itself" {
  throws = throws_of("0,10 30,10 -30,1 -30,10 -30,10 0,1 -30,1 30,1")
  for drop in play(:tuesday, throws, is_mirrored: true).drops { expect_every_jolt_heard(drop) }
}

// Random nights found this. By the end of the tick, the two corners have slid 3.7 mm apart.
test "a corner that only grazes another is heard" {
  game = play(:friday, throws_of("23,3 -17,3 0,4 12,10 11,4 -29,2"), is_mirrored: true)
  expect_every_jolt_heard(game.drops[5])
}

test "no tape is jolted in silence as a whole night's bin fills" {
  night = each(Night.all)
  for drop in play(night, winning_throws(night)).drops { expect_every_jolt_heard(drop) }
}

// The first tape ends up leaning on the left wall, and the second falls on the right.
test "a leaning tape isn't heard to fall when the next one lands nowhere near it" {
  drop = play(:friday, throws_of("-8,5 9,7"), is_mirrored: true).drops[1]
  expect drop.frames.all(frame => frame.tapes[0].gap_to(frame.tapes[1]) > 5.0)
  expect not drop.cues().any(cue => cue.contact is :blow(blow) and blow.tape == 0)
}

test "a tape doesn't knock as it leaves the floor" {
  heard = knocks_in(play(:monday, throws_of("5,10")).drops[0].cues())
  expect heard.map(cue => cue.ms) == [535, 550, 800, 850]
  expect heard.all(cue => cue.contact.material() == :floor)
}

test "the tapes in a stack don't knock as they settle" {
  expect play(:monday, List.filled(9, Throw {})).drops[8].cues().size == 11
}

test "a tape's bounces are softer than its landing, and get no caption" {
  drop = play(:monday, [Throw {}]).drops[0]
  expect knocks_in(drop.cues()).map(cue => (cue.ms, cue.contact.speed().round()))
    == [(545, 132.0), (545, 132.0), (775, 26.0), (780, 43.0), (830, 7.0)]
  expect captions_of(drop.cues()).map(caption => caption.words()) == ["0.47 s: floor booms, middle"]
}

// The flap is 13 cm tall, and it gains the same speed in each tick.
test "the flap snaps as hard as its pictures show that it was closing" {
  drop = play(:monday, [Throw {}]).drops[0]
  [first, second, third] =
    [60, 65, 70].map(ms => drop.frame_at(ms).flap_opening) else panic("three")
  turn = 2.0 * (second - third) - (first - second)
  expect drop.cues()[0].contact.speed().is_near(turn * 13.0 / tick_seconds, 1e-6)
}

// How fast the bit of a body that's at this point is going, judging by where it is a moment later.
fn motion_at(body: Body, point: Vector) -> Vector {
  offset = point - body.slab.center
  spot = vector(offset.dot(body.slab.along), offset.dot(body.slab.across()))
  (body.slab_after(1e-7).point_at(spot) - point) / 1e-7
}

// `before` is the pile a tick before the blow, and no corner goes 2 cm in one tick.
fn is_as_hard_as_they_met(blow: Blow, before: Pile) -> Bool {
  tape = before.tapes()[blow.tape]
  struck = match blow.obstacle {
    :tape(number) => before.tapes()[number]
    :fixture(fixture) => Body.fixed(fixture.slab)
  }

  meetings(struck.slab, tape.slab, 2.0).any(meeting => {
    closing = motion_at(struck, meeting.point) - motion_at(tape, meeting.point)
    (meeting.point - blow.point).length() < 2.0
      and blow.speed.is_near(closing.dot(meeting.normal), 0.001)
  })
}

// A copy of the pile is run beside each drop, to see how things were moving before each knock.
fn expect_true_knocks(take pile: Pile, throws: [Throw]) {
  for throw in throws {
    if pile.tapes().any(is_in_the_way) { return }
    var beside = copy pile
    beside.add(throw.tape())
    drop = Drop.record(edit pile, throw)
    heard = knocks_in(drop.cues())
    for ms in 0..last_sound_ms(drop) by tick_ms {
      for cue in heard {
        if cue.ms == ms + tick_ms and cue.contact is :blow(blow) {
          expect blow.speed >= 4.0 and is_as_hard_as_they_met(blow, beside)
        }
      }

      _ = beside.tick()
    }
  }
}

test "every knock is between things that were closing, and is as hard as they met" (
  night: Night,
  is_mirrored: Bool,
  throws: [Throw; 10],
) {
  set_time_limit(120s)
  expect_true_knocks(Pile(night.fixtures(is_mirrored)), throws)
}

test "as a whole night's bin fills, every knock is as hard as its two things were closing" {
  night = each(Night.all)
  expect_true_knocks(Pile(night.fixtures(false)), winning_throws(night))
}

fn coin_captions(pile: Pile, written: Str) -> List<Text> {
  captions_of(Drop.record_coin(pile, throws_of(written)[0]).cues()).map(caption => caption.words())
}

test "a coin makes one sound after the flap, or two if it meets a side wall" {
  pile = Pile(bin.shell())
  expect Drop.record_coin(pile, Throw {}).cues().map(cue => cue.ms) == [75, 545]
  expect coin_captions(pile, "0,5") == ["0.47 s: coin lands on the floor, middle"]
  expect coin_captions(pile, "30,10")
    == ["0.13 s: coin glances off steel, far right", "0.47 s: coin lands on the floor, right"]
}

test "coins tell where the carton and the shelf are" {
  (tuesday, wednesday) = (Pile(Night.tuesday.fixtures(false)), Pile(Night.wednesday.fixtures(true)))
  expect coin_captions(tuesday, "-10,10") == ["0.35 s: coin lands on cardboard, far left"]
  expect coin_captions(tuesday, "10,10") == ["0.47 s: coin lands on the floor, far right"]
  expect coin_captions(wednesday, "12,10") == ["0.31 s: coin lands on steel, far right"]
}

// It's going 135 cm a second across, and after 0.545 s it's going 133.5 down.
test "a coin's contacts are where its rim is, and as hard as it was closing" {
  [_, glance, landing] =
    Drop.record_coin(Pile(bin.shell()), throws_of("30,10")[0]).cues() else panic("not three sounds")
  expect glance.contact.point().x.is_near(29.0, 0.001)
    and glance.contact.speed().is_near(135.0, 0.001)
  expect landing.contact.point().y.is_near(38.0, 0.001)
    and landing.contact.speed().is_near(133.5, 0.1)
}

test "every coin has the flap's snap, is heard at each contact, and ends soon after its one landing" {
  set_time_limit(120s)
  night = each(Night.all)
  pile = play(night, winning_throws(night)[..each(0, 7, 19)]).pile
  for throw in every_throw() {
    drop = Drop.record_coin(pile, throw)
    var coin = Coin(throw), met = List<Cue>()
    for ms in 5..1000 by 5 {
      for clink in coin.tick(pile) { met.push(Cue { ms, contact: :clink(clink) }) }
    }

    expect drop.cues().filter(cue => cue.contact is not :flap_shut(_)) == met
    expect drop.cues().filter(cue => cue.contact is :flap_shut(_)).map(cue => cue.ms) == [75]
    expect drop.duration_ms() == met[met.size - 1].ms + 300
  }
}

// Random nights found this. A tape that closed so slowly wouldn't be heard.
test "a coin that only grazes a corner lands there, and is heard" {
  pile = play(:tuesday, throws_of("12,1 -23,9 18,7 -14,3 -9,10")).pile
  [_, landing] = Drop.record_coin(pile, throws_of("-11,3")[0]).cues() else panic("not two sounds")
  expect landing.contact.speed() < 4.0 and landing.contact is :clink(clink) and clink.is_landing
}

// Its rim has 9 cm to go, at 135 cm a second.
test "the flap still snaps behind a coin that has already landed" {
  beside_flap = Fixture { slab: Slab.level(10.6, -5.0, 14.0, 38.0), material: :carton }
  drop = Drop.record_coin(Pile(bin.shell() + [beside_flap]), throws_of("30,10")[0])
  expect drop.cues().map(cue => (cue.ms, cue.contact.material())) == [(70, :carton), (75, :flap)]
}
