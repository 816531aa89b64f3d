# The Night Return Slot

This is a game that you play by ear. The video store is closed, and you have twenty tapes to return
through one slot, without letting the pile behind it block the flap. You can't see the bin, so you
listen: steel rings, cases clack, left and right are in stereo, and a longer silence is a deeper
hole. There are no recordings. The page simulates each fall, and makes a sound for each contact.

## Starting it

The game is a web page written in Stet. Run the first of these commands, and open the address that
it prints.

    stet run --watch       # serves it at http://127.0.0.1:8080, and needs Node 22.15 or later
    stet test --scripts    # runs the tests, some of them in Chromium, and records the audio
    stet prove             # proves the claims
    stet release           # writes the site to site/dist

## Playing a night

1. **Aim and post a tape.** Drag it sideways to tilt it and down to shove it harder, and let go.
   Escape cancels the drag. You can also aim with the sliders or the arrow keys, and post with
   Space.
2. **Listen,** on headphones if you can. Captions say what an ear could tell, so you can play with
   no sound, or turn them off to play by ear alone.
3. **Go on until the last tape is in, or the slot jams.** The wall then turns transparent, and
   replays how the pile grew. You can pause the replay, scrub it, or step through its tapes and
   coins. A receipt charges $1.50 for each tape that's still in your hand.

Four things can help you along the way.

- **Drop a coin,** with its button or D, to sound out the bin without changing it. You have five at
  each try, and each that you drop costs $0.25.
- **Hear something again,** for free, by choosing it from the list of tapes and coins. R plays the
  latest.
- **Take the latest tape back,** with its button or U. You can do that once at each try, for $1.00.
- **Chalk** where you think the top of the pile is, with a mouse or a finger, and the receipt will
  say how far out you were. To chalk by keys, press C, move with the arrows, hold Shift to draw, and
  press Escape when you're done. The marks on the wall show how long a silence each depth makes.

There are five nights. Monday's bin is empty, and the others each hide something, on a side that's
chosen afresh at each try.

### An example

Open the page in a new tab, which starts on Monday. Press these keys, and after each row wait until
the button says "Post it" again.

| Press | The captions say |
|-|-|
| Space | `0.47 s: floor booms, middle` |
| D | `0.45 s: coin lands on plastic, middle` |
| Right five times, Up five times, and D | `0.47 s: coin lands on the floor, far right` |
| Space | `0.36 s: steel rings, far right`<br>`0.46 s: plastic clacks, right`<br>`0.47 s: floor booms, far right` |

The first tape falls all the way to the floor. The first coin lands a little sooner, because that
tape is under it. The second coin finds bare floor on the right, so the second tape goes there. It
rings the wall and clips the first tape as it lands.

## What is proved, and what is only tested

A proof covers every way of playing, and a test covers only the cases that it tries. The proofs are
about the game behind the page, and they don't rule out a panic.

A *drop* is one tape's or coin's fall, until you can post again. It's worked out in *ticks* of 5 ms,
and each tick makes a *frame*, which says where everything is and what has just hit what. A *knock*
is a tape striking something. A pile *sticks* when the game holds it still to end a long wait, at a
*lull* or as a *last resort*, as [described below](#when-a-drop-ends).

### Proved

- **Tapes in hand and tapes in the bin always add up to twenty,** and no frame of the replay has a
  tape too many or too few.
- **The slot is jammed just when a resting tape blocks its flap.** Every drop ends with every tape
  at rest, and the replay ends on that very pile. Between drops, the slot takes a tape unless it's
  jammed or your hand is empty, and a night ends only then. Every jam is checked by looking ahead,
  and short of the last resort, no drop ends and no pile sticks while that finds a tape slipping
  out.
- **You never wait more than three and a half seconds in silence,** unless a tape is falling or
  toppling, or is in the flap's way and either does get clear or is waited for until the last
  resort. A pile sticks only at a lull or as the last resort.
- **Every sound comes from a real contact, at its time and position.** Each frame checks its
  contacts, and keeps just those that are real and hard enough to hear. Whatever is struck is really
  in that night's bin, in that place and of that material, and the flap snaps only as it shuts. The
  speaker is only ever given a drop's contacts, each once and at its time, and nothing else can use
  Web Audio.
- **A knock is as hard as its two things met.** As a frame is made, each knock's speed is exactly
  how fast they were closing when its tick began, at a place where they meet, and is at least 4 cm a
  second. For a coin, it's proved only that the speed is above zero.
- **The first knock and the hardest always have a caption.** For any knocks in time order, those two
  each get one that names their material, and is timed no later than they are and at most 30 ms
  before. There are four at most.
- **A coin never changes the pile,** so the same throws give the same piles, tape sounds and ending,
  with coins or without. It's taken just when the rules allow, and no tape moves or knocks while it
  falls. Once it has landed it's silent, and its drop ends within half a second. That it lands is
  checked on every coin.
- **A take-back undoes its tape completely,** whatever coins came in between, so later tapes go just
  as they would have without it. Only that tape's drop goes, and the coins stay spent and keep their
  sounds. Just the right ones are marked for the replay, which never stops on the others.
- **No try has more than one take-back.** It's allowed just when the rules say, a refusal changes
  nothing, and neither playing on nor opening a later save gives you another.
- **A worse score never replaces your best.**

### Only tested

- **The physics is only tested,** including three measurements that the proofs rely on: whether two
  shapes overlap, how far a point is from a shape, and how far a tape has moved. The tests check
  that no tape passes through anything, that every still tick is counted, that the look ahead is
  right, and that a stuck pile stays as it is, with no tape in mid-air. They also check a coin's
  path and what it lands on, and that each night can be won.
- **Finding the contacts is only tested.** That takes in their places and speeds, that a knock is
  heard where it was measured, and that a drop keeps its frames as they were made. The tests check
  that no hard knock or coin's contact is missed, and that tapes which only lie together are silent.
- **What you hear is only tested.** The tests check that the page plays the drop that it's showing,
  that each sound starts on the right sample and side, that a harder knock is louder, and that a
  drop sounds as its contacts would added up. They also check that hearing an entry again never
  changes the pile, and what cuts a sound off.
- **The rest of a caption is only tested,** which means the knocks that it's made from, its order,
  its wording and its place. Something was really struck within 10 cm of the place that it names.
- **The controls and all that's shown are only tested.** That takes in the counts, the list, the
  replay and its coins, the receipt, the tape that's blamed for a jam, and when the next is offered.
  The tests check that chalking never posts a tape, that the keys alone can play a night, and that
  the page fits a phone, upright or sideways, with nothing covering the wall's marks.
- **Saving and scoring are only tested,** including that a reload rebuilds the same night, and that
  Back and Forward show the latest.

## The fine rules

### The bin

The bin is flat, as if it were one tape deep, and things in it fall at half speed so that the ear
can tell depths apart. The pile lies still until the new tape reaches it, and that knock can then
shake any part of it loose.

### When a drop ends

A drop ends when every tape is at rest, which means that it has stayed within 0.4 mm of one place
for a fifth of a second. A tape that's then in the flap's way jams the slot.

A tape in the flap's way first gets two seconds to topple clear, and longer if it's going to slip
out later. To find that out, the game looks ahead by running a copy of the pile on. It stops when
the copy is dead still, or when the drop is 15 seconds old and nothing is faster than 1 cm a second,
or at 20 seconds. So a tape can jam the slot even though it would go on creeping within the flap's
way.

A *lull* is a moment when there has been no sound for three seconds, and no tape is falling or
toppling. That means that no part of any tape is over 2 mm from anywhere that it has been in the
last fifth of a second. A pile that's still creeping or swaying sticks at a lull, unless a tape is
going to slip clear of the flap. As a *last resort*, any pile sticks 20 seconds into a drop,
wherever its tapes are. Once a pile has stuck, the drop ends within half a second, and the pile
stays just as it is until the next tape reaches it.

### Sounds

The flap always snaps shut after 75 ms, even behind a tape that goes on to jam it, so every silence
has the same start. Any other contact is heard only if both things are within 3 mm of its point.
Sliding is silent, and so is a tape that closes on something at under 4 cm a second.

### Captions

A caption gives a sound's delay after the flap, what was struck, and which fifth of the bin it's in.
Knocks on one material within 30 ms of the first of them share a caption, which is placed among
them, nearer to the harder. Knocks that are more than 20 cm apart from left to right never share
one. One tape's knocks are kept together where that allows, so a flat landing is one caption, at its
middle.

A tape's first knock and its hardest get a caption even if that repeats a material and place. The
hardest is the one that closed fastest, and of equally hard knocks, the earliest counts. Any other
sound gets one only if its material and place are new together, and its knocks add up to 20 cm a
second. There are four at most, in time order, and the latest of the others makes room for the
hardest. A narrow street has room for only two or three, and makes room in the same way, but the
list has them all.

### Coins

You can drop a coin when nothing is falling, the night isn't over and one of the five is left. A
coin is never counted as a tape, and never ends the night.

A coin is as wide as a tape is thick, and starts and falls as a tape does, so the wall's marks serve
for both. It glances off a side wall with a third of its sideways speed, and lands on the first
other thing that it meets, which may be a steel shelf or panel. It then slips away behind the pile,
and you can post again 0.3 seconds after its landing. Each of its contacts is heard and has a
caption, however light it is, and one at under 30 cm a second sounds as it would at 30.

### Hearing it again

The list has every tape and coin so far, and an entry plays just the sound that it made. You can't
play one while something is falling. Playing one stops any sound that's still ringing, and its
captions stay up until the next thing is heard. Posting a tape or a coin, choosing another entry,
taking a tape back or starting a night cuts it off, but a coin or a take-back that's refused
doesn't. Pausing the replay or starting a night silences any other sound too.

### Taking a tape back

You can use your take-back when nothing is falling, a tape is in the bin and the night isn't over.
It's instant and silent, and cuts off anything that's playing. The tape leaves the list and the
replay, and is the next that you post. Your aim, your chalk and your spent coins stay as they are,
and the night is still under way, even with an empty bin. The street has no captions until the next
thing is heard, and a drag that you had begun ends without posting.

A coin that followed the tape stays on the list with the sound that it made. It's replayed just when
it makes the very same contacts without that tape, however full the bin is. So the replay leaves out
even a coin that landed on a tape which that one had shifted very slightly.

### The pointer and the keys

Only a press on the held tape or in the slot's opening takes hold of the tape. A press anywhere else
within the wall's dashed outline chalks, even on the plate's rim. A stroke that has begun never
posts, wherever it goes. A drag or a stroke follows one pointer, and ignores a second finger.

After a click or tap on any button or list entry, refused or not, Space posts a tape, or in the
replay plays and pauses. A button that you reach by Tab takes Space itself, and so do the dialog's.

### Saves and scores

The browser keeps your best on each night, which counts only the tapes returned. A twentieth tape
that jams the slot counts as returned. A night that you walk away from doesn't count, and closing
the tab is walking away.

Each move is saved at once, so a reload keeps the night that you're on, with its coins, its
take-back, its list and its chalk. A coin that was falling is spent. Back and Forward also show the
tab's latest night, whatever the page was doing when you left it, but for the first limit below.

## Known limits

- **Back or Forward can show an old night,** with any take-back that it still had. It happens just
  when, in one tab, you leave the page for another site, open the page a second time from there,
  play on in one of the two, and then return to the other while Chromium still has it in memory.
  Chromium hands that page the save as it last saw it, even after a reload, and nothing says that
  it's old. Playing on there replaces the later save, but until you do, the other page still has the
  later night. It doesn't happen if there's no other site between the two, or if you only leave and
  come Back.
- **A tape that needs over 15 seconds to creep clear can count as a jam.** About one random night in
  2,500 has one that would have been clear by 20 seconds.
- **A silence can last 14 seconds,** and at worst until the last resort, while a tape topples or
  creeps clear. One of over three and a half seconds comes about once in a hundred random nights.
- **Looking ahead can freeze the page** for nearly half a second when the pile is creeping, and for
  1.4 seconds on a device that's four times slower.
- **A reload takes from 0.3 to 1.1 seconds with a full bin,** since a night is saved as its throws,
  and simulated again.
- **Captions can come before their sounds** for one drop, if Space is the first thing that's pressed
  after a reload. The gap is usually under a tenth of a second, but can be half of one.
- **If a phone suspends the audio, the rest of that drop's sound is lost.** It's never played late.
- **Chalk is marked against the final pile,** so a line that was exact before the last tape can
  still be out.
- **The game has been tried only in Chromium,** and never on a real phone. Stet's pages are
  experimental. The sound has been measured, but nobody has tuned it by ear.

## The code

The program is in site/src. The files in the first three rows have no vars or views.

| Part | Files |
|-|-|
| Physics | slab, collision, body, touch, pile, flap, bin, throw, coin |
| Rules | frame, drop, ending, game, visit, night, timeline, scores, sketch, films |
| Sound | voice, synth, blend, captions, meter |
| State | session, bests, caption_switch, replay, recall, playback, frame_clock, speaker |
| Input | aim, grip, chalk, keys |
| Views | app, street, storefront, deck, notice, and the files that end in _view |
| Proofs | proofs/drop and proofs/game, which have the lemmas of those two files |

A file's tests are in the .tests file of the same name. Those that cross the whole page are in
posting, dropping_coins, take_back and layout, and what the tests share is in helpers and
page_helpers. The scripts in site/test check the built page in Chromium: audio.mjs records its
sound, and history.mjs goes Back and Forward.

The page uses Stet's look, icons, dialog and shortcuts. It leaves out extra/gestures, which pans and
zooms, since the two drags here each follow one pointer. It leaves out extra/data_table too, since
the list is a column of buttons in a fixed order, with nothing to sort, filter or select.
