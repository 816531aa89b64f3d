# The Night Return Slot

The video store is closed, and you have twenty tapes to return through one slot. You can't see the
bin behind it, so you judge the pile by ear: steel rings, cases clack, left and right are in stereo,
and a longer silence is a deeper hole. When the slot jams, or the last tape is in, the wall turns
transparent and replays how the pile grew. There are no recordings. The page simulates each fall,
and synthesizes a sound for each contact.

It's written in Stet, whose pages are experimental. It has been tried only in Chromium.

    stet run --watch       # serves it at http://127.0.0.1:8080, and needs Node 22.15 or later
    stet test --scripts    # runs the tests, some of them in Chromium, and records the audio
    stet prove             # proves the claims
    stet release           # writes the site to site/dist

## Questions for the owner

The figures are from 10,000 random nights, half of them played to avoid an early jam.

1. **May a tape that jams the slot still be creeping?** It may now, so long as it would never leave
   the flap's way. In 30 nights it would have gone on for over 1 cm, and once for 4.2 cm. Waiting
   for it would give the same verdict, after up to 15 seconds of silence.
2. **May a pile be stuck by the clock?** 31 drops kept the player waiting for 15 seconds or more.
   Three were stuck at 20 while still swaying, and one of those ended in a jam. The rule would let a
   falling tape be stuck too, though none was. The alternative is to damp the physics, which changes
   every pile.
3. **Should sliding be heard?** It's silent now. In one night a wedged tape slipped 2 mm with a
   jerk, just before any sound.
4. **Should the flap wait for the tape?** It always snaps shut after 75 ms, as if the tape were
   already behind it, even one that goes on to jam it. That gives every silence the same start.
5. **Is a twentieth tape that jams the slot returned?** It counts as returned now.
6. **Should a night outlast its tab?** It's kept through a reload, but closing the tab is taken as
   walking away. Keeping it longer would mean choosing between two tabs' nights.

## How to play

- **Post a tape.** Drag it sideways to tilt it and down to shove harder, and let go. Escape cancels.
  The sliders do the same, and so do the arrow keys and the space bar.
- **Listen,** on headphones if you can. The captions say what an ear could tell, so you can play with
  no sound. Turn them off to play by ear alone.
- **Chalk** where you think the top of the pile is, with a mouse or a finger. Or press C, move with
  the arrows, hold Shift to draw, and press Escape when you're done. The marks on the wall show how
  long a silence each depth makes, and the receipt says how far out you were.
- **Watch the replay.** You can pause it, scrub it, or step from tape to tape.

There are five nights. Monday's bin is empty, and the others each hide something, on a side that's
chosen afresh at each try. The browser keeps your best on each night, and a reload keeps the night
that you're on and its chalk. A night that you walk away from doesn't count toward your best.

The bin is flat, as if it were one tape deep, and things in it fall at half speed so that the ear
can tell depths apart. The pile lies still until the new tape reaches it, and that knock can then
shake any part of it loose.

## The rules that it keeps

The proofs are about the game, and not about what's drawn or what the browser plays. They rely on
three measurements that are only tested: whether two shapes overlap, how far a point is from a
shape, and how far a tape has moved. They don't rule out a panic.

### Tapes in hand and tapes in the bin always add up to twenty

- **Proved:** that, and that no frame of the replay has a tape too many or too few.
- **Only tested:** that the display and the picture agree with it, at every moment of a night and
  its replay, and that no tape passes through a wall or another tape.

### The slot is declared jammed only when a resting tape blocks its flap

A tape is at rest once it has stayed within 0.4 mm of one place for a fifth of a second. One that's
in the flap's way gets two seconds to topple clear, and longer if it's going to slip out later. It
may still be creeping when it's declared a jam, so long as it would never leave the flap's way.

A pile that's still creeping after 15 seconds sticks, and stays as it is until the next tape. If a
tape is falling just then, the pile sticks once it has slowed, or at 20 seconds wherever it is.

- **Proved:** every drop ends with every tape at rest, and the replay ends on that very pile. There's
  a jam just when one of those tapes overlaps the flap's space, so the slot never takes a tape while
  another is in the way. It takes one unless it's jammed or your hand is empty, and the night isn't
  declared over before then, or while the last drop is still playing. A tape is at rest just when it
  has counted 40 ticks within 0.4 mm of where it paused. Being stuck counts toward that, but no pile
  sticks in its first 15 seconds.
- **Checked on every jam:** that the tape would have stayed. A copy of the pile is run on until it
  sticks or is dead still, and it's proved that no drop ends if that finds a tape slipping out. When
  the pile is creeping, this can hold up the last tape by nearly half a second.
- **Only tested:** the physics, that a still tape counts one tick in every 5 ms, that the check above
  is right, and that the page blames the right tape.

In 10,000 random nights, run on after the verdict until they stuck, no jam cleared.

### Every sound comes from a real contact, at its time and position

- **Checked on every frame:** the physics proposes contacts, and a frame keeps one only if both things
  are within 3 mm of its point, or for the flap's snap, if the flap is shut.
- **Proved:** no frame holds a contact that fails that check, and none drops one that passes and is
  hard enough to hear. A fixture that's struck is one of that night's bin, in its place and of its
  material. The flap snaps only in the frame in which it shuts. A drop's list of sounds has all of
  its frames' contacts, at their frames' times, and no more. The speaker is only ever given such a
  list, and only speaker.stet can use Web Audio.
- **Only tested:** that the page plays the drop that it's showing, that each sound starts on the right
  sample and on the right side, that a drop sounds as its contacts would added up, that hard knocks
  aren't missed, and that tapes which only lie together are silent. So is the rule that no other tape
  moves or sounds until the new one reaches the pile. site/test/audio.mjs records what comes out of
  the built page's audio in Chromium, and checks its timing, its left and right, and that a pause or
  a new night silences it.

Sliding and very gentle touches are silent. If a phone suspends the audio, the rest of that drop is
lost and never played late, which is tested with a simulated call but not on a phone. The sound has
been measured, but nobody has yet tuned it by ear.

### The rest

It's proved that a worse night never replaces your best. Tests show that each night can be won, and
read back the captions, the meters, the receipt, the chalk and the replay. They also show that a
reload changes nothing, and that the keys alone can do all of a night. A night is saved as its throws
and simulated again, which took from 0.3 to 1.1 seconds for a full bin.

## The code

It's all in site/src, apart from the audio's test in site/test. The first three rows have no vars or views.

| Part | Files |
|-|-|
| Physics | slab, collision, body, touch, pile, flap, bin, throw |
| Rules | frame, drop, game, visit, night, timeline, scores, sketch, films |
| Sound | voice, synth, captions, meter |
| State and input | session, replay, speaker, grip, chalk, keys |
| Views | app, street, storefront, deck, notice, and the files that end in _view |

It uses Stet's look, icons, dialog and shortcuts. It leaves out extra/gestures, which pans and zooms,
since the two drags here each follow one pointer and a second finger has to be ignored.
