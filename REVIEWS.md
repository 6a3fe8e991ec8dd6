# Reviews

## 2027-01-08, of 393507a

I found one small bug, and none in the three rules of SPEC.md.

### What I tried

All of it was on the built page, in Chromium.

- 3,600 random steps of swaying, setting, aiming, waking, pausing and going back, at all three speeds,
  in six shows of five minutes or so. Some 800 past moments matched what had first been drawn. The
  tally, "So far" and the faces always agreed, and the prediction matched my own sum. Setting a chain
  or waking one person changed nobody else's swing or count.
- Waking someone twice, at the tenth of their nod, in the past and in a pause, and five whole rows of
  nods. The Time slider by keys and pointer, at both ends, and after its left end had moved on.
- Pressing each head, name and watch, by mouse and by finger, two fingers at once, a canceled touch,
  and the longest captions at 27 sizes of window from 280 to 2560 wide.
- README.md's limits. After a sway of 70, Jonah was named for up to 1.1 s. On the tightest cord, the
  five people I tried all nodded off, in 50 to 62 s.

### Bug: a change made in a pause is missing when she goes back to that time

**Input.** Press "Sway at Edith’s rhythm", and press "Pause" while the clock says "5.0 s". Set
Tightness to 2, press "Play", wait a little, and set Time to 5.0.

**The right answer.** Tightness is 2. README.md says "A moment includes the changes made at it", and
the clock said 5.0 s all the while that she was making it.

**What it did.** The clock says "5.0 s", and Tightness is 6. If she now sets Edith's chain to 56,
meaning to add a second change at that time, the first is lost and the show goes on at 6. It was
right only when the pause fell at the very start of the tenth. With real clicks in real time, the
change was missing in five tries of five.

README.md's "The same actions at the same clock times give the same motion, predictions and nods"
fails in a pause too. Sway at Edith's rhythm, pause at "10.0 s", set Tightness to 2, and play. Ada
nods off at 20.3 s if the pause came early in that tenth, and at 21.1 s if it came late.

### For the owner to decide

- **A stray press while looking back drops all that came after, for good.** Sway for 100 s, set Time
  to 5.0, and press the bare curtain in the stage's top right corner, as she might to give the stage
  the focus for P. That aims for Leon, and the other 95 s are gone. Escape on the stage drops them
  too, since it lets go. Should a press on nobody count as a choice?
- **On a phone, nothing in view warns of that loss.** At 390 by 800, go back and scroll to Tightness.
  "Looking back" is off the screen, and the stage says only "Paused". README.md gives this as a limit.
- **"Wake everyone" while looking back keeps that moment's chains, and not her latest.** Sway, set
  Edith's chain to 30 at 5 s, set Time to 2.0, and press it. The chain is 55, and there's no way back.
- **Space ends "Back and forth", though her hand is already open.** Its caption goes, and nothing else
  changes. While she's looking back, letting go with an open hand does nothing.
- **Waking someone at the tenth of their nod leaves a mark for a sleep that the slider can't show.**
  Set Tightness to 2, sway at Edith's rhythm for 20 s, set Time to 12.4, and press "Wake Edith". Her
  mark stays, but she's awake at both 12.3 and 12.4.
