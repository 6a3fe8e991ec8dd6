# Reviews

## 2027-01-08, of 393507a

I found one small bug, and none in the three rules of SPEC.md.

### What I tried

All of it was on the built page, in Chromium.

- 3,600 random steps of swaying, setting, aiming, waking, pausing and going back, at all three speeds,
  in six shows of five minutes or so. Some 800 past moments matched what had first been drawn. The
  tally, "So far" and the faces always agreed, and the prediction matched my own sum. Setting a chain
  or waking one person changed nobody else's swing or count.
- Waking someone twice, at the tenth of their nod, in the past and in a pause, and five whole rows of
  nods. The Time slider by keys and pointer, at both ends, and after its left end had moved on.
- Pressing each head, name and watch, by mouse and by finger, two fingers at once, a canceled touch,
  and the longest captions at 27 sizes of window from 280 to 2560 wide.
- README.md's limits. After a sway of 70, Jonah was named for up to 1.1 s. On the tightest cord, the
  five people I tried all nodded off, in 50 to 62 s.

### Bug: a change made in a pause is missing when she goes back to that time

**Input.** Press "Sway at Edith’s rhythm", and press "Pause" while the clock says "5.0 s". Set
Tightness to 2, press "Play", wait a little, and set Time to 5.0.

**The right answer.** Tightness is 2. README.md says "A moment includes the changes made at it", and
the clock said 5.0 s all the while that she was making it.

**What it did.** The clock says "5.0 s", and Tightness is 6. If she now sets Edith's chain to 56,
meaning to add a second change at that time, the first is lost and the show goes on at 6. It was
right only when the pause fell at the very start of the tenth. With real clicks in real time, the
change was missing in five tries of five.

README.md's "The same actions at the same clock times give the same motion, predictions and nods"
fails in a pause too. Sway at Edith's rhythm, pause at "10.0 s", set Tightness to 2, and play. Ada
nods off at 20.3 s if the pause came early in that tenth, and at 21.1 s if it came late.

### For the owner to decide

- **A stray press while looking back drops all that came after, for good.** Sway for 100 s, set Time
  to 5.0, and press the bare curtain in the stage's top right corner, as she might to give the stage
  the focus for P. That aims for Leon, and the other 95 s are gone. Escape on the stage drops them
  too, since it lets go. Should a press on nobody count as a choice?
- **On a phone, nothing in view warns of that loss.** At 390 by 800, go back and scroll to Tightness.
  "Looking back" is off the screen, and the stage says only "Paused". README.md gives this as a limit.
- **"Wake everyone" while looking back keeps that moment's chains, and not her latest.** Sway, set
  Edith's chain to 30 at 5 s, set Time to 2.0, and press it. The chain is 55, and there's no way back.
- **Space ends "Back and forth", though her hand is already open.** Its caption goes, and nothing else
  changes. While she's looking back, letting go with an open hand does nothing.
- **Waking someone at the tenth of their nod leaves a mark for a sleep that the slider can't show.**
  Set Tightness to 2, sway at Edith's rhythm for 20 s, set Time to 12.4, and press "Wake Edith". Her
  mark stays, but she's awake at both 12.3 and 12.4.

## 2027-01-08, a second look, of 3f11df1

I found four more bugs. The first loses her work, and the others are small.

### What I tried

All of it was on the built page, in Chromium. The phone and the tablet were Chromium's emulation.

- Scrolling by finger from each kind of slider, and the first and last letter of each name.
- Arrow keys at 18 slow paces from 6 to 39 a minute, and smooth drags at eight from 8 to 41. Each
  steady sway from 50 to 160 was measured exactly. I let go of nine of them, at six points in a swing.
- Holding a slider, or leaving the focus on it, while a replay changes it. It kept up.
- Four hours on the clock, and then 1,500 changes in the past. Memory was as README.md says: level at
  4.5 MB, and at about 31 MB in an unbroken drag.
- Throwing an end chain between 18 and 100 cm in mid-swing, on the slackest cord. Its watch stayed in
  view. Reloading, the browser's Back, the order of Tab, forced colors, and a processor four times
  slower were fine too.

### Bug: on a phone, scrolling the panel can change a setting, and drop all that came after

**Input.** At 390 by 800, press "Sway at Edith’s rhythm", wait until 30 s, and set Time to 5.0. Scroll
to the panel. Put a finger down on the line of "Edith’s chain", three quarters of the way across the
screen, and swipe straight up to scroll on.

**The right answer.** The page scrolls, and nothing else changes. She was only looking, and README.md
says that "looking or replaying loses nothing".

**What it did.** The page scrolled, and Edith's chain went from 55 to 86. Time now ended at 5.0, so the
other 25 s and Edith's nod were gone for good. "Steady sway" and Tightness do the same, and in "Back
and forth" such a swipe started a sway of 141 and ended the experiment. A swipe from a slider's thumb
is harmless. A bare slider in Chromium jumps in this way too. But here four of them span the panel,
and the stage above can't be scrolled by, so they're hard to miss.

### Bug: a very slow sway by the arrow keys predicts Jonah, again and again

**Input.** On the stage, press → and ← in turn, one every 4.5 s. That's 13 swings a minute.

**The right answer.** Nobody is predicted. README.md says "A real sway that's slower than 40 swings a
minute counts as drifting, and predicts nobody either", and that a weaker rhythm never stands in.

**What it did.** From 5.5 s to 6.7 s it said "Predicted sleeper: Jonah (a long shot). The strongest
rhythm is 43, and the nearest chain prefers 61." It named him for as long after each later press,
which is a quarter of the time. It happens at 12, 13, 14 and 15 swings a minute, and didn't at the
other slow paces that I tried, or in a smooth drag under 40.

### Bug: on a phone, pressing the end of a name aims for the neighbor

**Input.** At 390 by 800, aim for Jonah, sway for 20 s, and set Time to 5.0. Press the "h" of "Jonah",
under the stage.

**The right answer.** She's still aiming for Jonah, and choosing the same person drops nothing.

**What it did.** It aimed for Kiko, and dropped the other 15 s. The "J" gives Iris, the "l" of "Basil"
gives Cora, and the "a" of "Greta" gives Hugo. It's the same at 690 wide with a mouse, and right at 1280.

### Bug: on a touch screen of 1280 by 800, the panel doesn't all show

**Input.** Open the page on a tablet of that size.

**The right answer.** README.md says that the whole panel shows at 1280 by 800, as the page opens.

**What it did.** The panel ends at 848, so the foot of "Where the motion is" is cut off, with its zero
line and its times. Every control shows. With a mouse it ends at 792.

### For the owner to decide

- **Jonah's return can last well over README.md's "about a second".** Aim for Cora, sway at her rhythm,
  and press "Let go" at 10.0 s. He's predicted from 12.4 s to 16.0 s. Others come up too: Ada for up to
  1.6 s after Edith's rhythm, and Greta for up to 3.6 s after a sway of 130. Is that still a fair limit?
- **On a phone, a tap that slips by 5 pixels changes a chain.** Edith's went from 55 to 56, and to 58
  with 8 pixels. While she's looking back, that would count as a change. A real phone may hide so
  small a slip, so try it on one.
- **"Where the motion is" draws a watch that's held still as swinging wide.** Press → once, and wait a
  minute. Her line stays at 14 cm, above "wide", though nothing of hers moves.
