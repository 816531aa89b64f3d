# Reviews

## 2027-01-09, of c60ba4e

Aims are written as `tilt,shove`. A night's side is random, so "mirrored" means `"is_mirrored":true`
under `progress` in the tab's session storage, which puts Wednesday's shelf and Thursday's panel on
the right.

**What I tried.** I played the built page in Chromium 156 by keys, mouse and touch: second
take-backs, reloads, Back and Forward, keys behind the dialog, a night that ends behind it, a second
finger, blocked storage, and 19 tapes with five coins in 15 window sizes. I also ran about 2,300
random nights through the rules, with a coin and a take-back tried along the way. None had a panic,
a tape left in mid-air, a knock of over 20 cm a second that went unheard, or a tape sunk more than
4.2 mm into anything. I didn't listen by ear, or use a real phone or another browser.

### Bugs, worst first

**1. The Back button gives a try a second take-back, and loses its later tapes and coins.**

- **Input:** on Monday, post `26,8 -6,2`. In the same tab, open the page again as `/?again`, which
  carries on with that night. Press U, post `0,5 10,5` and drop a coin at `0,5`, so that there are
  17 in hand and four coins. Press the browser's Back button, and then U.
- **Right:** 17 in hand and four coins, with U refused. README.md says that no try has more than
  one take-back, that coins stay spent and that the browser keeps the night that you're on.
- **What it did:** with no warning, Back shows 18 in hand, five coins and the tape that had been
  taken back. U then works a second time, for 19 in hand, and a reload keeps that. So the two later
  tapes and the coin are gone from the save.
- It's the same if you leave for another site, open the page again by its usual address, play on,
  and go Back twice. A reload straight after Back restores the later night in the first case, but
  not in this one. Just leaving and coming Back is fine.

**2. A caption can put a sound on the wrong side, or where nothing was struck.**

- **Input:** Thursday, mirrored, `15,2 18,4`.
- **Right:** the steel that rings at 0.70 s is on the right, 9 cm from the middle. Two softer knocks
  on the far left wall follow 30 ms later. README.md says that the captions say what an ear could
  tell, so that you can play with no sound, and SPEC.md that a sound is at its contact's position.
- **What it did:** tape 2 has "0.70 s: steel rings, left". In the page's own samples, the right ear
  has half as much energy again as the left for those first 30 ms.
- On Wednesday, mirrored, `-29,9 -28,7 15,10 -12,1` gives "0.47 s: steel rings, middle", though that
  bin has no steel in the middle. The knocks are at 24 cm right and 29 cm left, so it tells of a
  shelf that isn't there.
- In 2,000 random nights, 30 captions named a fifth of the bin that was over half a tape's length
  from every contact that they stood for.

### For the owner to decide

README.md allows the first three, and the last is how buttons usually behave.

- **The replay leaves out many coins that a take-back made no visible difference to.** On Monday,
  post `6,10 -28,9 30,3`, drop a coin at `0,10`, press U and drop another at `0,10`. Both land on
  the same spot, to far less than a thousandth of a millimeter. The replay has only coin 2, and its
  count of coins goes from 5 to 3. Of 2,828 random coins that had the same times and captions
  without the tape, and landed within 0.1 mm of the same spot, 1,330 were left out.
- **"Listen…" can stay up through 14 seconds of silence,** which looks like a hang. On Thursday, not
  mirrored, it's the last of `-9,2 -22,4 17,6 -27,10 22,6 -27,5 3,7 18,3 2,5 -27,6 13,3 25,9 -27,5
  15,10 -19,7 -10,5 11,5 -10,7 -24,6`. A tape is creeping out of the flap's way.
- **A night can be lost to a tape that would have crept clear.** On Tuesday, mirrored, `3,4 6,1 -4,6
  12,1 0,7 30,4 -13,7 -10,1 12,5 3,8 13,9 14,6 -15,6 -9,1 16,4` is a jam after 2.2 s, and the flap
  would have been free at 19.5 s. A test of the project's has this case, and I found no other.
- **Space can spend the take-back when it was meant to post.** Press Space, and click "Take it back"
  while the tape is falling, which is refused. When it has landed, aim with the arrows and press
  Space. The button still has the focus, so the tape comes back, for $1.00.
