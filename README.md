# The Hypnotist's Watches

This page is for learning about resonance by playing with it. A student holds a gold watch that
hangs from the same slack cord as twelve others, each dangling before a volunteer. When you sway it,
the motion seeps along the cord to whichever chain shares your rhythm, and that volunteer nods off.
It often isn't the one that you meant. You play the student, so "she" on the page and below means
you.

## Put someone to sleep

Run this at the top of the project, and open the address that it prints. It needs Stet and Node.js.

    stet run --watch

1. Press "Sway at Edith’s rhythm". The gold watch starts to swing, and the clock starts to run.
2. Look under the stage, where a strip breaks the hand's movement into its rhythms. By 10 s it says
   "Predicted sleeper: Edith. The strongest rhythm is 81, and the nearest chain prefers 81."
3. Watch Edith count her wide swings. After ten in a row she nods off, and the panel says
   "So far: Edith (19.8 s)."
4. Now press "Start over", set Tightness to 3, and sway at her rhythm again. The slacker cord
   catches Ada too, and the panel says "So far: Edith (13.1 s) and Ada (15.1 s)."

There's more to try:

- To sway by hand, drag the gold watch in time with the ring, which keeps the rhythm of the
  volunteer you're aiming for. With the stage focused, ← and → sway it too, and 1 to 9 take it from
  far left to far right. Release it or press Space to let go, and watch the motion pass back and
  forth.
- To aim for a volunteer, press them or their name. Drag them up or down to change their chain.
- The panel changes any chain, tightens the cord, keeps a steady sway and wakes sleepers. It gives a
  chain's rhythm in swings a minute, to a screen reader too.
- The buttons at the top set up three experiments, each on a fresh stage.
- The bar under the stage pauses, sets the speed, and goes back by the slider named "Time". P on the
  stage pauses and plays too.

## What's proved, and what's only tested

Stet proves a claim for every input, while a test tries only some. `stet prove` checks the claims,
and `stet test` runs the tests, some of which need Chromium. The first three rules are those of
SPEC.md.

The show moves in *ticks*, 240 to a second. A volunteer's *count* is how many wide swings they've
seen in a row. She's *looking back* while the page shows an earlier moment, paused or in a replay.

### 1. The predicted sleeper's chain best matches the hand's strongest recent rhythm

Recent means the last 8 seconds on the clock, of which the middle counts most. Rhythms are whole
swings a minute, from 30 to 1200, and the chart draws them all. Of two equally strong ones the
slower counts. The best match is the smallest difference in swings a minute, and a tie goes to the
left. If that person is asleep, "(already asleep)" follows their name, in place of any "(a long
shot)".

Nobody is predicted if the strongest rhythm moves the hand by under a centimeter ("no rhythm"), or
else if it's under 40 swings a minute ("only drifting"). A weaker rhythm never stands in for it.

- Proved: the hand's record holds just those 8 seconds, evenly sampled and in order. No measured
  rhythm is stronger than the one that's used, no chain matches it better, and a tie goes to the
  left. A chain's distance from a rhythm follows the pendulum's law, to a billionth of a swing a
  minute. Nobody is predicted exactly when the strongest rhythm is too faint or under 40. If it's
  both, the reason given is that it's too faint.
- Only tested: measuring the rhythms, that too faint means under a centimeter, that only equal
  chains tie, and the strip's words.

### 2. A volunteer nods off only after ten wide swings in a row

A swing is one trip out from the middle and back, and is wide if it reaches 9 cm. A narrow one
starts the count again. A sleeper stays asleep until they're woken, the stage is set afresh or she
goes back to before their nod. The tally, "So far" and the sleeping faces always agree.

- Proved: at each tick of the clock, every volunteer follows their own watch alone. Their count
  changes only when a swing ends, every return to the middle ends one, and each is measured afresh.
  The count is full exactly if they've seen a full run of wide swings. Apart from a fresh stage and
  going back, only a tick or a waking changes a count, and only a waking ends a sleep. The list of
  sleepers names just those whose count is full, once each, and a new sleeper goes at its end.
- Only tested: the numbers ten and 9 cm, and that the page draws the tally, the caption and the
  faces from that list and those counts.

### 3. Changing one chain never resets the others

A drag ends if a control changes what it holds, and a stroke of a volunteer's slider ends if her aim
changes.

- Proved: setting a length leaves every other watch, every count, the sleepers, the hand, the
  tightness and the chart's record as they were, and the changed watch swings on. Dragging a
  volunteer starts from their own length, and changes no other chain. Pressing or releasing them
  changes no watch, chain or count, and swaying sets no chain or count. Moving or releasing a
  pointer never disturbs a steady sway or an open hand, and releasing the one that leads the gold
  watch lets go.
- Proved or checked by the compiler: only the buttons at the top give a fresh stage, and a chain's
  slider never starts a new show. Apart from those buttons and going back, only a drag or its own
  slider changes a chain, and neither wakes anyone or sets the tightness.
- Only tested: that a press, a drag, a key or a slider does anything at all, the length that a drag
  gives, and that drags and strokes end as they should.

### 4. A nod is judged by her aim at that moment

During an experiment, whoever nods off counts as meant. It ends when she aims for someone else,
changes a chain, sets the tightness or her hold, or wakes a sleeper, and earlier nods stay meant.
Choosing the same person or length ends nothing. But in the present, setting the tightness or her
hold ends it even if the value is the same, so Space ends "Back and forth". After a "Bravo!", the
caption ends "Pick someone else." while she's aiming for a sleeper, and otherwise names her aim, as
in "Now for Basil."

- Proved: a new nod has her aim, or counts as meant in an experiment, and neither a tick nor a
  choice changes an earlier one. Those changes end an experiment as above, and none runs while she's
  aiming for anyone but its subject. Choosing someone, or pressing them, changes no watch, chain or
  count, nor her hand.
- Only tested: the caption, and that the list does nothing but choose.

### 5. Waking keeps her settings, and waking one person leaves the others alone

"Wake everyone" zeroes every count, stills every watch, opens her hand and blanks its record. It
keeps the chains and the tightness that are shown, so if she's looking back, she loses her later
ones.

"Wake Edith" is named for whoever she's aiming for, and is disabled while they're awake. It zeroes
their count, stops their watch and takes them off the list, where the others keep their order, times
and aims. Every other watch and count stays as it was, and so do her hand, her aim, the chains, the
clock, the speed and any pause. Someone who's been woken can nod off again, which is a new nod.

- Proved: both wakings do just that to the show, and waking someone who's awake changes nothing.
  Stopping a watch doesn't change the pulls that the cord's sway is drawn from. The compiler checks
  that no other control wakes one person.
- Only tested: the buttons themselves, that no other watch moves in the picture, and the caption and
  the prediction afterward.

### 6. Speed and pauses never change what happens

The same actions at the same ticks give the same motion, predictions and nods. Slow is a quarter of
Normal, and Fast is four times it. Her controls work during a pause, but nothing swings or counts.

The clock is rounded down to a tenth of a second, and a sleeper's time is rounded up. It waits at
0.0, while only the ring moves, until she takes hold of the gold watch or an experiment starts.
"Wake everyone", an experiment and "Start over" put it back to 0.0, and forget the past. The first
two keep the speed and any pause, and "Start over" plays at Normal.

However a pause begins, the show first runs on to a whole tenth, so a pause at "5.0 s" usually reads
"5.1 s". That undoes nothing, and a change made in the pause belongs to the time that the clock
shows. A change made while it's playing takes effect at once, and going back first shows it at the
next tenth.

Her own hand needs real time. Leading the gold watch, by pointer or key, plays at Normal, and always
takes over from a replay. Pausing, going back or leaving Normal ends a drag of that watch, and lets
go.

- Proved: a tick depends only on the moment before it, and a change takes no time. "Play" and the
  speed buttons change no watch, chain or count, and nor does "Pause" on a whole tenth. The two
  roundings, the clock's wait and the three fresh starts are as above, and a nod has the time of its
  tick. The compiler checks that no other control starts the past afresh.
- Proved: a pause stops on the very tick that going back to its time gives. Running on takes under a
  tenth, and keeps the past, her settings, aim and hold, the experiment, the sleepers and their
  marks, apart from what turns two minutes old. If "Pause" or P ends a drag of the gold watch, she
  first lets go at that tick, which moves no watch and changes no chain or count. Leading the watch
  plays at Normal, in the present. Ending a drag changes nothing if there's no such drag.
- Only tested: the three rates, that the ticks keep up with real time, and that a pause stays on its
  tick. So are the clock's words and the list's, that the speed buttons keep a steady sway and the
  past, that going back and leaving Normal end a drag, and that she never drags in a pause or the
  past.

### 7. Going back shows exactly what was there, and only a change loses anything

"Time" covers the last two minutes in tenths, and its right end is the present. Moving it pauses,
and "Play" replays what happened and then carries on live. A moment includes the changes made at it.
Each nod has a mark, which stays when that one sleeper is woken, so a person may have several.
Memory doesn't grow with the time that the page has run.

Changing a chain, the tightness, her aim or her hold, or waking one person, makes that moment the
present. It drops what came after, and leaves all before it alone. Choosing the same person, setting
the same value, pausing and choosing a speed drop nothing.

So while she's looking back, a press counts only on or just beside a watch, a name or a person, the
student included. Any other press, and a drag that begins with it, only gives the stage the focus.
Chains, poles, the student's books and the curtain are nobody, though in the present a press on them
goes to the nearest column. Every letter of a name aims for that person.

- Proved: each tick that she looks back at or replays is just as it was. Going to a tenth gives its
  first tick, and the right end gives the present. Looking and replaying lose none of the past, the
  present or the marks, and running loses only what's over two minutes old. At most one copy of the
  stage is kept for each tick of the last 121 seconds, and no mark from outside the slider's span.
- Proved: each of those five changes keeps every earlier moment and mark within reach, and rules 3
  and 5 hold there too. While she's looking back, the same value does nothing at all, unless she's
  leading the watch, and any other makes that moment the present. The compiler checks that nothing
  else replaces a moment. A press that's found to be on nobody changes no moment, pause or speed,
  and starts no drag. A pointer that has no drag changes no moment as it moves or lifts.
- Only tested: who's under a press, the focus, that the slider goes to the time she picks and does
  nothing else, that each nod gets a mark and keeps it, and that the page draws the right moment. So
  is its memory, which by hand levels off at 4.5 MB, or at 29 MB if she drags without a break.

### 8. What she needs stays in view, and scrolling never changes the show

All of this is only tested.

- At 1280 by 800 the stage, the prediction and the bar all show, and with a mouse so does the whole
  panel as the page opens. No control moves when "Wake Edith" becomes usable.
- On a phone the stage, the prediction, the clock, "Pause" and the warning that she's looking back
  stay in view while the panel is used. The warning covers nothing, and nothing moves as it comes or
  goes.
- Every watch stays in view in all three experiments, on a phone too. The stage has room at each end
  for the widest swing that's been found.
- The predicted pin and its letter always show whole, at the top of their stack and in front. Other
  pins in a tall stack may overlap.
- A finger sets a slider only once it has gone sideways by more than 15 pixels, and from then on the
  page doesn't scroll. A swipe that scrolls changes nothing, and nor does a tap. The mouse and the
  keys set a slider at once.

### What the proofs leave out

- The rules of time are proved of ticks. A change made while it's playing can fall on any tick of a
  tenth, so two such changes at "5.0 s", in two runs, can give different nods.
- The motion itself is only tested. So is the rest of the page: that its controls call these rules
  with the right values, and that its words and drawings show their answers.
- The proofs suppose that nothing panics, which is only tested. No rule is left to a check at run
  time, though some indexes and sums are.
- The proofs about controls rely on Stet's model of a page, which is experimental. Those that say
  "only this control" name today's functions, so new code could get round them, with a new method of
  `Show` or a second call of `opening_show`.

## Limits

- Stet's pages are experimental, and this one has been tried only in Chromium.
- A smooth sway that's slower than 40 swings a minute counts as drifting, and predicts nobody
  either. But very slow arrow presses, at 12 to 15 a minute, can name Jonah for a second or so after
  each.
- As a sway fades from the record, its peak can slide to another rhythm. So after she lets go, a
  wrong name, often Jonah's, can last some four seconds.
- The prediction says who matches best, and not that the sway is strong enough. On a very tight cord
  that person may stay awake.
- A reload, an experiment and "Start over" each give a fresh stage. Her chains and the cord's
  tension aren't stored, and nor are the speed and the past.
- What has slipped off the slider's left end is gone. So after a change at an earlier moment, the
  slider covers less than two minutes until the show has caught up.
- More than 17 marks share the slider evenly, and may overlap. Their stems still point to their
  times.
- A touch screen of 1280 by 800 has larger controls, and cuts off the foot of the panel's chart.
- On a phone, "Time" scrolls away under the stage. In a window under 640 high, nothing stays in
  view.

## The model

Each watch is a small-angle pendulum, so its rhythm doesn't depend on how widely it swings. The cord
passes a share of each watch's pull to all the others at once, less with distance and with tension.
Drag rises sharply for very wide swings, to keep a watch from going over the cord. The cord's
sideways sway is drawn larger than it is.

The prediction can be wrong, as it would be on a real cord. Watches remember more than 8 seconds,
and they tug one another, so a very slack cord or a crowd of equal chains shifts their rhythms.

## The code

It's all in site/src, where x.stet may have its styles in x.css and its tests in x.tests. A claim
stands beside the code that it's about, and app.stet has those that say which control may do what.

| Part | Files |
|-|-|
| Motion | chain, watch, cord, hand, flow |
| The prediction (rule 1) | spectrum, prediction |
| The volunteers and the show (rules 2 to 5) | cast, mind, show, scene, experiments, report |
| Time (rules 6 and 7) | timing, tape |
| Where things are drawn, and who's under a press | layout, figures, presses, plot, looks |
| The state, and every change to it | theater |
| What the pointer, the keys and the controls of time do | dragging, keys, playback |
| Views of the stage | stage, rigging, people, nameplates, guide |
| Other views | app, header, pinned, transport, timeline, strip, controls, history, slider, explanation |
| Tests that span several files | going_back.tests, pauses.tests |
| What the page's tests share | helpers.tests, pointers.tests |

The page uses Stet's look and icons. It leaves widgets/shortcuts, since its keys belong to the stage
and the sliders need the same arrows, and widgets/toasts, since news of who nodded off should stay
above the stage until it's out of date. It leaves extra/undo, which steps through a document's edits
and has no clock to replay by, and widgets/range_slider, which has two thumbs where Time needs one.
