# The Night Return Slot

The video store is closed, and you have twenty tapes to return through one slot. You can't see the
bin behind it, so you judge the pile by ear: steel rings, cases clack, left and right are in stereo,
and a longer silence is a deeper hole. When the slot jams, or the last tape is in, the wall turns
transparent and replays how the pile grew. There are no recordings. The page simulates each fall,
and synthesizes a sound for each contact.

It's written in Stet, whose pages are experimental. It has been tried only in Chromium.

    stet run --watch    # serves it at http://127.0.0.1:8080, and needs Node 22.15 or later
    stet test           # runs the tests, some of them in Chromium
    stet prove          # proves the claims
    stet release        # writes the site to site/dist

## How to play

- **Post a tape.** Drag it sideways to tilt it and down to shove harder, and let go. Escape cancels.
  The sliders do the same, and so do the arrow keys and the space bar.
- **Listen,** on headphones if you can. The captions say what an ear could tell, so you can play with
  no sound. Turn them off to play by ear alone.
- **Chalk** where you think the top of the pile is, with a mouse or a finger. The marks on the wall
  show how long a silence each depth makes, and the receipt says how far out you were.
- **Watch the replay.** You can pause it, scrub it, or step from tape to tape.

There are five nights. Monday's bin is empty, and the others each hide something, on a side that's
chosen afresh at each try. The browser keeps your best on each night, but a reload loses a night
that's under way.

The bin is flat, as if it were one tape deep, and things in it fall at half speed so that the ear
can tell depths apart. A twentieth tape that jams the slot still counts as returned.

## The rules that it keeps

**Tapes in hand and tapes in the bin always add up to twenty.** This is proved of the game, and so
is that no frame of the replay has a tape too many or too few. That the page shows those numbers,
and that no tape passes through a wall or another tape, is only tested.

**The slot is declared jammed only when a resting tape blocks its flap.** It's proved that there's a
jam just when a tape is at rest and overlaps the flap's space, that the slot takes a tape unless
it's jammed or your hand is empty, and that the night isn't declared over before then or while the
last drop is still playing. The physics, the test for overlap and the test for rest are only tested.
A tape is at rest once it has stayed within 0.4 mm for a fifth of a second, and one that's in the
flap's way also gets two seconds to topple clear. In 2,000 random nights, one pile was still creeping
after 15 seconds, which is when a drop is cut short. A tape that's still moving then isn't a jam.

**Every sound comes from a real contact, at its time and position.** The physics proposes contacts,
and each is checked as its frame is made: both things must be within 3 mm of the point, or for the
flap's snap, the flap must be shut. It's proved that no frame holds a contact that fails the check,
and that a drop's list of sounds has all of its frames' contacts, at their frames' times, and nothing
else. The compiler lets only speaker.stet use the browser's audio. It's only tested that the page
gives the speaker that list, that each sound starts on the right sample and on the right side, and
that hard knocks aren't missed. Sliding and very gentle touches are silent.

It's also proved that a worse night never replaces your best. Tests show that each night can be won,
and read back the captions, the meters, the receipt, the chalk and the replay. The sound has been
measured, but nobody has yet tuned it by ear.

## The code

It's all in site/src. The first three rows have no vars or views.

| Part | Files |
|-|-|
| Physics | slab, collision, body, touch, pile, flap, bin, throw |
| Rules | frame, drop, game, visit, night, timeline, scores, sketch, films |
| Sound | voice, synth, captions, meter |
| State and input | session, replay, speaker, grip, chalk, keys |
| Views | app, street, storefront, deck, notice, and the files that end in _view |

It uses Stet's look, icons, dialog and shortcuts. It leaves out extra/gestures, which pans and zooms,
since the two drags here each follow one pointer and a second finger has to be ignored.
