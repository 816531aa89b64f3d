# The Night Return Slot

The video store is closed, and you have twenty tapes to return through one slot. You can't see the
bin behind it, so you judge the pile by ear: steel rings, cases clack, left and right are in stereo,
and a longer silence is a deeper hole. When the slot jams, or the last tape is in, the wall turns
transparent and replays how the pile grew. There are no recordings. The page simulates each fall,
and synthesizes a sound for each contact.

It's written in Stet, whose pages are experimental. It has been tried only in Chromium.

    stet run --watch       # serves it at http://127.0.0.1:8080, and needs Node 22.15 or later
    stet test --scripts    # runs the tests, some of them in Chromium, and records the audio
    stet prove             # proves the claims
    stet release           # writes the site to site/dist

## How to play

- **Post a tape.** Drag it sideways to tilt it and down to shove harder, and let go. Escape cancels.
  The sliders do the same, and so do the arrow keys and the space bar.
- **Listen,** on headphones if you can. The captions say what an ear could tell, so you can play
  with no sound. Turn them off to play by ear alone.
- **Drop a coin,** with its button or D, to sound out the bin without changing it. You have five at
  each try, and each that you drop adds $0.25 to what you owe.
- **Hear it again.** A list has every tape and coin so far, with all of its captions. Choose one to
  play its sound, or press R for the latest. It's free, but not while something is falling.
- **Take it back,** with its button or U, to have the latest tape in your hand again and the pile
  just as it was before. You can do that once at each try, for $1.00, but not while something is
  falling or once the night is over.
- **Chalk** where you think the top of the pile is, with a mouse or a finger. Or press C, move with
  the arrows, hold Shift to draw, and press Escape when you're done. The marks on the wall show how
  long a silence each depth makes, and the receipt says how far out you were. It marks the
  chalk against the final pile, so a line that was exact before the last tape can still be out.
- **Watch the replay.** You can pause it, scrub it, or step through the tapes and coins.

There are five nights. Monday's bin is empty, and the others each hide something, on a side that's
chosen afresh at each try. The browser keeps your best on each night, and a reload keeps the night
that you're on, with its coins, its take-back, its list and its chalk. So do Back and Forward, but
for one case that's given below. A coin that was falling is spent. Closing the tab is walking away,
and a night that you walk away from doesn't count toward your best, which is only the tapes
returned. A twentieth tape that jams the slot counts as returned.

The bin is flat, as if it were one tape deep, and things in it fall at half speed so that the ear
can tell depths apart. The pile lies still until the new tape reaches it, and that knock can then
shake any part of it loose. Sliding is silent, and so are very gentle touches. The flap always snaps
shut after 75 ms, even behind a tape that goes on to jam it, so every silence has the same start.

Only a press on the held tape or in the slot's opening takes hold of the tape. A press anywhere
else within the wall's dashed outline chalks, even on the plate's rim. A stroke that has begun never
posts, wherever it goes.

After a click or tap on any button or list entry, refused or not, Space posts a tape, or in the
replay plays and pauses. A button that you reach by Tab takes Space itself, and so do the dialog's.

A caption gives a sound's delay after the flap, what was struck, and which fifth of the bin it's in.
Knocks on one material within 30 ms of the first of them share a caption, which is placed among
them, nearer to the harder. Knocks that are more than 20 cm apart from left to right never share
one. One tape's knocks are kept together where that allows, so a flat landing is one caption, at its
middle.

A tape's first knock and its hardest always get a caption, even if that repeats a material and
place. The hardest is the one that closed fastest, and of equally hard knocks, the earliest counts.
Any other sound gets one only if its material and place are new together, and its knocks add up to
20 cm a second. There are four at most, in time order, and the latest of the others makes room for
the hardest. A narrow street has room for only two or three, and makes room in the same way, but the
list has them all. Each of a coin's contacts has a caption.

A coin is as wide as a tape is thick, and starts and falls as a tape does, so the wall's marks serve
for both. It glances off a side wall with a third of its sideways speed, and lands on the first
other thing that it meets, which may be a steel shelf or panel. However lightly it grazes that, it's
heard. It then slips away behind the pile, and you can post again 0.3 seconds after its landing.

Hearing an entry again stops any sound that's still ringing. Posting a tape or a coin, choosing
another entry or starting a night cuts it off, but a coin that's refused doesn't. Its captions stay
up until the next thing is heard.

Taking a tape back is instant and silent, and cuts off anything that's playing. The tape leaves the
list and the replay, and is the next that you post. Your aim, your chalk and your spent coins stay
as they are, and the night is still under way, even with an empty bin. The street has no captions
until the next thing is heard, and a drag that you had begun ends without posting. A take-back
that's refused changes nothing, and cuts nothing off.

A coin that the taken-back tape made any difference to stays spent, and stays on the list with the
sound that it made, but the replay leaves it out. That includes one that landed on a tape which that
one had shifted, however slightly. Every other coin is replayed, however full the bin is.

## The rules that it keeps

The proofs are about the game behind the page. They don't cover how your aim reaches it, what's
drawn or played, or what the browser saves and brings back. They rely on three measurements that are
only tested: whether two shapes overlap, how far a point is from a shape, and how far a tape has
moved. They don't rule out a panic. REVIEWS.md has what past reviews found, and the bugs that
remain are given below.

Below, a *drop* is one tape's or coin's fall, until you can post again. It's worked out in *ticks*
of 5 ms, and each tick makes a *frame*, which says where everything is and what has just hit what. A
pile *sticks* when the game holds it still, so as to end a long wait.

### Tapes in hand and tapes in the bin always add up to twenty

- **Proved:** they always do, and no frame of the replay has a tape too many or too few.
- **Only tested:** that the display and the picture show those counts, at every moment of a night
  and its replay, and that no tape passes through a wall or another tape.

### Coins and listening again never change the pile

The same throws give the same piles, tape sounds and ending, with them or without.

- **Proved:** a coin leaves the pile and the tapes in hand exactly as they were, and never ends the
  night. What a tape does, and whether the night is over, depend only on that pile and the throw.
  You can drop a coin just when nothing is falling, the night isn't over and one of the five is
  left. No tape moves or knocks while a coin falls. Once it has landed, the coin is silent, and its
  drop ends within half a second.
- **Checked on every coin:** that it lands.
- **Only tested:** a coin's path, that it lands on the first thing in its way, and that each of its
  contacts is heard, for every aim on 15 piles. Saving the coins is only tested too, and so is all
  of listening again: which sound it plays, what cuts it off, and that nothing else stirs.

### A take-back undoes its tape completely, and no try has more than one

The tapes that follow have just the piles, sounds and ending that they'd have had without it.

- **Proved:** a take-back leaves exactly the pile and the number of tapes in hand that there were
  before that tape, whatever coins came in between. Only that tape's drop goes, and the coins stay
  spent and keep their sounds. A coin that followed the tape is marked for the replay just when it
  makes the very same contacts without it, and the replay never stops on one that has been left out.
- **Proved:** you can take a tape back just when nothing is falling, a tape is in the bin, the night
  isn't over and you haven't yet done so. A refusal leaves the game as it was. No later tape or coin
  gives you another take-back, and nor does opening a save that was made after it.
- **Only tested:** that the page saves the night at once and reads it back, and that a reload
  rebuilds the same pile and list. So is all that the page shows and plays, including that the
  replay has each coin that's marked for it, and that a take-back silences the built page's audio.
- **Only tested:** that Back and Forward show the tab's latest night, whatever the page was doing
  when it was left. site/test/history.mjs does that in Chromium.
- **Known to fail** just when all of this happens in one tab: you leave the page for another site,
  open the page a second time from there, play on in one of the two, and then go Back or Forward to
  the other while Chromium still has it in memory. Chromium then hands that page the save as it last
  saw it, even after a reload, and nothing in it says that it's old. So the page shows that earlier
  night, with any take-back that it still had, and playing on there replaces the later save. Until
  you do, returning to the other page has the later night. It doesn't happen if there's no other
  site between the two, or if you only leave and come Back. In one trial, Chromium had let go of the
  page after eleven minutes.

### The slot is declared jammed only when a resting tape blocks its flap

A tape is at rest once it has stayed within 0.4 mm of one place for a fifth of a second. One that's
in the flap's way gets two seconds to topple clear, and longer if it's going to slip out later. A
jamming tape that has come to rest may be one that would creep later, so long as it would never
leave the flap's way.

"Never" is judged by running a copy of the pile on until it's dead still, or until the drop is 15
seconds old and nothing is faster than 1 cm a second, or at most 20. A tape that needs longer than
that is a jam. In 6 of 15,000 random nights, one would have crept clear between 15 and 20 seconds.

- **Proved:** every drop ends with every tape at rest, and the replay ends on that very pile. At
  rest means 40 ticks within 0.4 mm of one place, even if that's because the pile has stuck. There's
  a jam just when one of those tapes overlaps the flap's space, so the slot never takes a tape while
  another is in the way.
- **Proved:** between drops, the slot takes a tape unless it's jammed or your hand is empty. The
  night is over only for one of those two reasons, and only once the last drop has ended.
- **Checked on every jam:** that the tape would have stayed. It's proved that no drop ends, and no
  pile sticks, while the copy finds a tape slipping out, unless the drop is 20 seconds old. When the
  pile is creeping, this check can hold up the last tape by nearly half a second. A slower device
  freezes for longer, which was 1.4 seconds with Chromium slowed four times.
- **Only tested:** the physics, that every still tick is counted, that the check above is right, and
  that the page blames the right tape.

### You never wait more than three and a half seconds in silence, with two exceptions

Once three seconds have passed with no sound, a pile that's still creeping or swaying sticks, and
the drop ends within half a second. The pile then stays just as it is until the next tape reaches
it. Each new sound starts the three seconds again. The exceptions are:

- **A tape that's falling or toppling.** The drop goes on while any part of any tape is over 2 mm
  from anywhere that it has been in the last fifth of a second.
- **A tape in the flap's way that's going to slip clear,** which is waited for.

As a last resort, any pile sticks 20 seconds into a drop, wherever its tapes are.

- **Proved:** short of that last resort, a pile sticks only when there has been no sound for three
  seconds, and no tape has moved over 2 mm in the last fifth of a second. A drop ends within half a
  second of any such moment, unless a tape is then in the flap's way. In that case it goes on only
  if the tape does get clear, or if the wait lasts until the last resort.
- **Only tested:** that the page offers the next tape when the drop ends, that a stuck pile stays as
  it is, and that none of its tapes is in mid-air.

In 10,000 random nights, no drop lasted 15 seconds, and every tape in a stuck pile was touching
something. The exceptions made a silence longer than three and a half seconds in 105 drops, and the
longest was 12.8 seconds. A review has since found one of 14.

### Every sound comes from a real contact, at its time and position

- **Checked on every frame:** the physics proposes contacts, and a frame keeps one only if both
  things are within 3 mm of its point, or for the flap's snap, if the flap is shut.
- **Proved:** no frame holds a contact that fails that check, and none leaves out one that passes
  and is hard enough to hear, as a coin's always is. Any wall, floor, shelf, panel or carton that's
  struck really is in that night's bin, in that place and of that material. The flap snaps only in
  the frame in which it shuts. A drop's list of sounds has all of its frames' contacts, at their
  frames' times, and no more. The speaker is only ever given such a list, and only speaker.stet can
  use Web Audio.
- **Only tested:** that the page plays the drop that it's showing, that each sound starts on the
  right sample and on the right side, that a drop sounds as its contacts would added up, that hard
  knocks aren't missed, and that tapes which only lie together are silent. So is the rule that no
  other tape moves or sounds until the new one reaches the pile. site/test/audio.mjs records what
  comes out of the built page's audio in Chromium, and checks its timing, its left and right, and
  that a pause or a new night silences it. It also checks that an entry plays the samples that its
  tape did, and that posting cuts it off.

If Space is the first thing that's pressed after a reload, that drop's captions can come up to half
a second before their sounds, though it's usually under a tenth.

If a phone suspends the audio, the rest of that drop is lost and never played late, which is tested
with a simulated call but not on a phone. The sound has been measured, but nobody has yet tuned it
by ear.

### Every knock is between things that were closing on each other, and is as hard as they met

- **Proved:** as each frame is made, every knock in it is between two things that were closing at 4
  cm a second or more as its tick began. Its speed is exactly their closing speed, at a place where
  they meet. For a coin, it's proved only that each contact's speed is above zero.
- **Only tested:** finding those places, working out how fast a point on a tape is going, that the
  place is the one where the knock is heard, and that a drop keeps those frames as they were made.
  So is the speed of the flap's snap or of a coin's contact, and that a harder knock is louder. A
  coin that closes at under 30 cm a second sounds as it would at 30, so that a graze isn't missed.

### Every drop's hardest knock has a caption, and every caption is of something that was struck

- **Proved:** of any knocks in time order, the first and the hardest each get a caption that names
  their material, and is timed no later than they are and at most 30 ms before. There are four
  captions at most.
- **Only tested:** that a drop's knocks are what the captions are made from, the captions' order and
  wording, and that the street and the list show them. So is all that's said of places, including
  that something was really struck within 10 cm of the fifth that a caption names.

### Chalking never posts a tape

- **Only tested:** by mouse and finger, with presses all round the slot at four aims, and with a
  stroke that outlasts a fall.

### The rest

It's proved that a worse score never replaces your best. That the page scores a night rightly, and
saves the score, is only tested.

Tests show that each night can be won, and read back the captions, the list, the meters, the
receipt, the chalk and the replay. They also show that a reload changes nothing, that the keys alone
can do all of a night, and what Space does after a click or a tap on each button. At five sizes of
phone, upright and sideways, they reach the controls and the list, and check that nothing covers the
wall's marks. A night is saved as its throws and simulated again, which took from 0.3 to 1.1 seconds
for a full bin.

## The code

It's all in site/src, apart from the tests of the audio and of Back in site/test. The first three
rows have no vars or views, and site/src/proofs has the steps of one proof.

| Part | Files |
|-|-|
| Physics | slab, collision, body, touch, pile, flap, bin, throw, coin |
| Rules | frame, drop, lull, game, visit, night, timeline, scores, sketch, films |
| Sound | voice, synth, captions, meter |
| State and input | session, replay, recall, speaker, grip, chalk, keys |
| Views | app, street, storefront, deck, notice, and the files that end in _view |

It uses Stet's look, icons, dialog and shortcuts. It leaves out extra/gestures, which pans and
zooms, since the two drags here each follow one pointer and a second finger has to be ignored. It
leaves out extra/data_table too, since the list is a column of buttons in a fixed order, with
nothing to sort, filter or select.
