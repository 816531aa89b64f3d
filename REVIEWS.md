# Reviews

## 2027-01-09, of c60ba4e

Aims are written as `tilt,shove`. A night's side is random, so "mirrored" means `"is_mirrored":true`
under `progress` in the tab's session storage, which puts Wednesday's shelf and Thursday's panel on
the right.

**What I tried.** I played the built page in Chromium 156 by keys, mouse and touch: second
take-backs, reloads, Back and Forward, keys behind the dialog, a night that ends behind it, a second
finger, blocked storage, and 19 tapes with five coins in 15 window sizes. I also ran about 2,300
random nights through the rules, with a coin and a take-back tried along the way. None had a panic,
a tape left in mid-air, a knock of over 20 cm a second that went unheard, or a tape sunk more than
4.2 mm into anything. I didn't listen by ear, or use a real phone or another browser.

### Bugs, worst first

**1. The Back button gives a try a second take-back, and loses its later tapes and coins.**

- **Input:** on Monday, post `26,8 -6,2`. In the same tab, open the page again as `/?again`, which
  carries on with that night. Press U, post `0,5 10,5` and drop a coin at `0,5`, so that there are
  17 in hand and four coins. Press the browser's Back button, and then U.
- **Right:** 17 in hand and four coins, with U refused. README.md says that no try has more than
  one take-back, that coins stay spent and that the browser keeps the night that you're on.
- **What it did:** with no warning, Back shows 18 in hand, five coins and the tape that had been
  taken back. U then works a second time, for 19 in hand, and a reload keeps that. So the two later
  tapes and the coin are gone from the save.
- It's the same if you leave for another site, open the page again by its usual address, play on,
  and go Back twice. A reload straight after Back restores the later night in the first case, but
  not in this one. Just leaving and coming Back is fine.

**2. A caption can put a sound on the wrong side, or where nothing was struck.**

- **Input:** Thursday, mirrored, `15,2 18,4`.
- **Right:** the steel that rings at 0.70 s is on the right, 9 cm from the middle. Two softer knocks
  on the far left wall follow 30 ms later. README.md says that the captions say what an ear could
  tell, so that you can play with no sound, and SPEC.md that a sound is at its contact's position.
- **What it did:** tape 2 has "0.70 s: steel rings, left". In the page's own samples, the right ear
  has half as much energy again as the left for those first 30 ms.
- On Wednesday, mirrored, `-29,9 -28,7 15,10 -12,1` gives "0.47 s: steel rings, middle", though that
  bin has no steel in the middle. The knocks are at 24 cm right and 29 cm left, so it tells of a
  shelf that isn't there.
- In 2,000 random nights, 30 captions named a fifth of the bin that was over half a tape's length
  from every contact that they stood for.

### For the owner to decide

README.md allows the first three, and the last is how buttons usually behave.

- **The replay leaves out many coins that a take-back made no visible difference to.** On Monday,
  post `6,10 -28,9 30,3`, drop a coin at `0,10`, press U and drop another at `0,10`. Both land on
  the same spot, to far less than a thousandth of a millimeter. The replay has only coin 2, and its
  count of coins goes from 5 to 3. Of 2,828 random coins that had the same times and captions
  without the tape, and landed within 0.1 mm of the same spot, 1,330 were left out.
- **"Listen…" can stay up through 14 seconds of silence,** which looks like a hang. On Thursday, not
  mirrored, it's the last of `-9,2 -22,4 17,6 -27,10 22,6 -27,5 3,7 18,3 2,5 -27,6 13,3 25,9 -27,5
  15,10 -19,7 -10,5 11,5 -10,7 -24,6`. A tape is creeping out of the flap's way.
- **A night can be lost to a tape that would have crept clear.** On Tuesday, mirrored, `3,4 6,1 -4,6
  12,1 0,7 30,4 -13,7 -10,1 12,5 3,8 13,9 14,6 -15,6 -9,1 16,4` is a jam after 2.2 s, and the flap
  would have been free at 19.5 s. A test of the project's has this case, and I found no other.
- **Space can spend the take-back when it was meant to post.** Press Space, and click "Take it back"
  while the tape is falling, which is refused. When it has landed, aim with the arrows and press
  Space. The button still has the focus, so the tape comes back, for $1.00.

## 2027-01-09, second review, of 6fd7037

The code is as it was for the review above, so its bugs still stand. Aims and "mirrored" are as they
are there.

**What I tried.** I ran 11,190 nights through the rules in the ways that people play: every aim
repeated, every aim from side to side, and sweeps that fill the bin. Their 138,540 drops had no
panic, no tape left in mid-air or sunk 2 mm into anything, and none that lasted 14 seconds. In the
built page in Chromium 156, I timed the captions against the audio on the real clock, at full speed
and slowed down, and through a whole replay of 20 tapes and five coins. I also tried a win on each
night, a best that's beaten in another tab, sound after Back, the replay's controls, chalk by mouse
and finger, double clicks in eight window sizes, and a held Enter. I didn't listen by ear, or use a
real phone or another browser.

### Bugs, worst first

**1. The captions can leave out a drop's loudest sound, even when it's the tape's landing.**

- **Input:** Wednesday, not mirrored, `-26,9 -26,9`.
- **Right:** tape 2 has a caption such as "0.98 s: floor booms". It slides off the shelf, and ends
  on the floor just right of the middle. That boom is the loudest moment in the page's own samples.
  README.md says that the captions say what an ear could tell, so that you can play with no sound.
  It gives no limit on them.
- **What it did:** the street and the list both have "0.00 s: plastic clacks, left", "0.10 s: steel
  rings, far left", "0.11 s: plastic clacks, far left" and "0.67 s: steel rings, left". Nothing
  mentions the floor, so the tape seems to have stayed up on the left.
- It happens with fewer captions too. On the same night, a first tape at `-28,10` has just "0.09 s:
  steel rings, far left" and "0.60 s: steel rings, left". Its landing on the shelf, at 0.40 s, is
  its loudest sound and has none.
- In 4,063 of the 138,540 drops, the hardest knock had no caption of its material within 0.1 s. In
  110, no caption named that material at all.

**2. If Space is the first thing pressed after a reload, the captions can come before their sounds.**

- **Input:** Tuesday, mirrored, twelve tapes at `30,3`. Reload, and press Space with no other key or
  click before it.
- **Right:** each caption comes with its sound. SPEC.md has each sound at its contact's time, and
  the game is to judge those delays.
- **What it did:** "0.06 s: plastic clacks, right" came 0.32 s before its sound, and "0.38 s:
  plastic clacks, middle" 0.44 to 0.49 s before, in four tries out of four. That's as much as the
  whole silence of an empty bin.
- It's only that one drop, and most were out by far less: 25 ms for Monday's first tape, and 50 to
  70 ms for one late in a night. When a click or another key came first, they were within 30 ms.

### For the owner to decide

- **Chalking a high pile can post a tape and lose the night.** On Monday, nine tapes at `0,5` have
  their top 2 mm below the edge of the slot's plate. A stroke along that top that starts 3 mm too
  high posts the tenth tape, which jams the slot, and a jam can't be taken back. A pile can be
  2.5 cm higher still without jamming, and then its top is behind the plate. A click on the bare
  tiles within 1 cm of either side of the plate posts a tape too.
- **Monday can be won without listening.** Set `30,10` and press Space twenty times. Five other aims
  do the same, and three do on a mirrored Wednesday.
- **The receipt marks the chalk against a tape that hadn't been posted yet.** Chalk the outline of
  those nine tapes exactly, and post a tenth at `0,5`. It says "On average, your chalk was 1.1 cm
  out."
- **The long silence that README.md allows needs no unusual play.** In bug 2's night, the thirteenth
  tape at `30,3` has "Listen…" up through 12.3 silent seconds.
- **The page can freeze for longer than README.md's half second on a slower device.** With Chromium
  slowed four times, the last tape of the Tuesday in the review above froze it for 1.4 seconds.
