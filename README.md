# The Hypnotist's Watches

A student holds a gold watch that hangs from the same slack cord as twelve others, each dangling
before a volunteer. Sway it, and the motion seeps along the cord to whichever chain shares your
rhythm, which often isn't the one that you meant. A strip under the stage breaks your movement into
its rhythms, and predicts who will nod off.

- **Sway** by dragging the gold watch. The ring keeps the rhythm of the volunteer you're aiming for.
  With the stage focused, ← and → sway it too, and 1 to 9 take it from far left to far right.
- **Let go** by releasing the pointer or pressing Space, and watch the motion pass back and forth.
- **Aim** by pressing a volunteer or any letter of their name, and drag them up or down to change
  their chain.
- The panel changes any chain, tightens the cord, keeps a steady sway for you, and wakes everyone
  or just the one you're aiming for. It says that a chain's rhythm is in swings a minute, to a screen
  reader too.
- The buttons at the top set up three experiments, each on a fresh stage.
- **Stop and go back** with the bar under the stage, which has "Pause", the clock, three speeds and
  a slider named "Time". P on the stage pauses and plays too.
- A drag ends if a control changes what it holds, and a stroke of a volunteer's slider ends if her
  aim changes.

It's written in Stet, whose pages are experimental, and has been tried only in Chromium.

    stet run --watch    # serves the page
    stet test           # some of the tests need Chromium
    stet prove

## The rules

The show moves in *ticks*, 240 to a second, so each tenth on the clock is 24 of them. A volunteer's
*count* is how many wide swings they've seen in a row.

**The predicted sleeper is the one whose chain best matches the strongest rhythm in the hand's
recent movement.** Recent means the last 8 seconds, of which the middle counts most. Rhythms are
whole swings a minute, from 30 to 1200, and the chart draws them all. The best match is the smallest
difference in swings a minute, and a tie goes to the left.

Nobody is predicted if the strongest rhythm moves the hand by under a centimeter, when the strip says
that her hand has no rhythm, or else if it's under 40 swings a minute, when the strip says that her
hand is only drifting. A weaker rhythm never stands in for it, and of two equally strong ones the
slower counts. The best match is predicted even if they're asleep. Their name is then followed by
"(already asleep)", which takes the place of "(a long shot)".

- Proved, in hand.stet and show.stet: the hand's record holds just the last 8 seconds of where it
  has been, evenly sampled and in order. Those are seconds on the show's clock.
- Proved, in prediction.stet: no measured rhythm is stronger than the one that's used, no
  volunteer's chain matches it better, and a tie goes to the left. A chain's distance from a rhythm
  is what the pendulum's law gives, to a billionth of a swing a minute. Nobody is predicted exactly
  when the strongest rhythm is too faint or under 40, and faintness is the reason given if it's both.
- Only tested: measuring the rhythms in the record, that too faint means under a centimeter, that
  only equal chains tie, that the ticks keep up with real time, and the strip's words.

**A volunteer nods off only after ten wide swings in a row.** A swing is one trip out from the
middle and back, and is wide if it reaches 9 cm. A narrow one starts the count again. A sleeper
stays asleep until they're woken, the stage is set afresh or she goes back to before their nod.

- Proved, in mind.stet and show.stet: at each tick a volunteer follows their own watch alone, their
  count changes only when a swing ends, every return to the middle ends one, and each is measured
  afresh. Their count is full exactly if they've seen a full run of wide swings. Apart from a fresh
  stage and going back, only a tick or a waking changes a count, and only a waking ends a sleep.
- Proved, in scene.stet and tape.stet: each tick of the clock moves every count on by just that rule.
- Proved, in show.stet: the list that the tally and the caption come from names each sleeper once,
  and nobody who's awake. A new sleeper goes at its end.
- Only tested: the numbers ten and 9 cm, and that a full count is shown as sleep.

**Changing one chain never resets the others.**

- Proved, in show.stet and theater.stet: setting a length changes that length, and leaves every
  other watch, every count, the sleepers, the hand, the cord's tension and the chart's record as they
  were. The changed watch keeps its motion too.
- Proved, in gestures.stet: dragging a volunteer starts from their own length, and changes no other
  chain. Pressing or releasing them changes no watch, chain or count, and swaying sets no chain or
  count. Moving or releasing a pointer never disturbs a steady sway or an open hand, and releasing
  the one that leads the gold watch lets go.
- Proved or checked by the compiler, in app.stet, stage.stet and controls.stet: only the buttons at
  the top give a fresh stage. Apart from those and going back, only a drag or a chain's own slider
  changes that chain, and neither of those wakes anyone or sets the tension.
- Only tested: that a press, a drag, a key or a slider does anything at all, whom a press picks, the
  length that a drag gives, that a chain's drag ends when a control sets that chain, and that one
  stroke of a slider stays with one chain.

**A nod is judged by her aim at that moment.** During an experiment, whoever nods off counts as
meant. Choosing a different volunteer, in the list or on the stage, ends the experiment, and earlier
nods stay meant. Choosing the one she's already aiming for ends nothing. Changing a chain, the
tightness or her hold ends an experiment too, which isn't proved.

- Proved, in show.stet, scene.stet and theater.stet: a new nod has her aim, or counts as meant if an
  experiment is running. A tick or a choice changes no earlier nod, and a choice ends the experiment
  exactly if it changes her aim. No experiment runs while she's aiming for anyone but its subject.

**After a "Bravo!", the caption follows her aim.** It ends "Pick someone else." while she's aiming for
a sleeper, and otherwise "Now for Basil.", with that person's name. This is only tested.

**Choosing someone never moves a watch or her hand, and never changes a chain or a count.**

- Proved, in theater.stet and gestures.stet: choosing someone, or pressing them on the stage, leaves
  every watch, chain and count as it was, and her hand too.
- Only tested: that the list does nothing but choose.

**Waking everyone stills the stage, and keeps her settings.**

- Proved, in show.stet and theater.stet: every count is zero, every watch hangs still, the hand is
  open and its record is blank. The chains and the cord's tension stay as they're shown, so if she's
  looking back, she keeps that moment's settings and loses her later ones.
- Only tested: that the button does nothing more to the watches or her hand.

**Waking one person changes nobody else's watch, count or sleep at that moment.** "Wake Edith" is
named for whoever she's aiming for, and is disabled while they're awake. It zeroes their count, stops
their watch and takes them off the list, where the others keep their order and times. A running
experiment ends, and its sway carries on. Her hand, her aim, the chains, the clock, the speed and any
pause are as they were. Someone who's been woken can nod off again, which is a new nod.

- Proved, in show.stet, scene.stet and theater.stet: the one she's aiming for is left with no count
  and a still watch, and any experiment ends. Every other watch and count, the other sleepers' order,
  times and aims, and her hand, aim, chains, clock, speed and pause stay as they were. If that person
  is awake, nothing changes. The compiler checks that no other control wakes one person.
- Proved, in cord.stet: stopping a watch doesn't change the pulls that the cord's sway is drawn from.
- Only tested: the button, its name and when it's disabled, that no other watch moves in the picture,
  and the caption and the prediction afterward.

**The tally, "So far" and the sleeping faces always agree.**

- Proved, in show.stet: the list names just those whose count is full, once each, after any waking too.
- Only tested: that the page draws all three from that list and those counts.

**The clock shows the show's seconds,** rounded down to a tenth, and a sleeper's time is rounded up.
It waits at 0.0 until she takes hold of the gold watch or an experiment starts, and meanwhile only
the ring moves. "Wake everyone", an experiment and "Start over" put it back to 0.0, and forget the
past. The first two keep the speed and any pause, and "Start over" plays at Normal.

- Proved, in timing.stet, scene.stet, tape.stet and theater.stet: the two roundings, that a nod has
  the time of its tick, that the show stands still while the clock waits, and that taking hold ends
  the wait. Those three buttons forget the past, and keep or reset the speed and a pause as above.
  The compiler checks that no other control starts the past afresh.
- Only tested: the words, and that the clock and the list each use the right rounding.

**Speed and pauses never change what happens.** The same actions at the same ticks give the same
motion, predictions and nods, and in a pause the clock's time names the tick. Slow is a quarter of
Normal, and Fast is four times it. Her controls work during a pause, but nothing swings or counts.

- Proved, in tape.stet, theater.stet and gestures.stet: what a tick does depends only on the moment
  before it, and never on the speed or a pause. "Play" and the speed buttons change no watch, chain
  or count, and nor does "Pause" on a whole tenth.
- Only tested: the three rates, that a pause stops the ticks, and that the speed buttons keep a steady
  sway and lose none of the past.

**A change made in a pause belongs to the time that the clock shows,** so going back to that time
shows it. As a pause begins, the show runs on to the next whole tenth, unless it's on one. That goes
for the button, for P, for a replay and for the right end of "Time". So a pause at "5.0 s" usually
reads "5.1 s". It never undoes a change or a nod. A change made while it's playing takes effect at
once, and first shows at the next whole tenth when she goes back.

- Proved, in tape.stet and theater.stet: pausing, or moving "Time", stops on the very tick that going
  back to the clock's time gives, and a change takes no time. Running on takes under a tenth, and
  keeps the past, her chains, tightness, aim and hold, the experiment, the sleepers and their marks,
  apart from what turns two minutes old.
- Only tested: that the show stays on that tick for as long as it's paused, which the tests check
  after every event, and that "Pause" loses nothing when it also ends a drag of the gold watch.

**Her own hand needs real time.** Taking or leading the gold watch, by pointer or key, plays at
Normal. Pausing, going back or leaving Normal ends a drag of the gold watch, and lets go. In a
replay her hand always takes over, even if an arrow leads the watch to where the replay has it.

- Proved, in theater.stet and gestures.stet: leading the watch plays at Normal, in the present.
  Ending a drag opens her hand, and changes nothing if there's no such drag.
- Only tested: that those three controls end the drag, and so that she never drags in the past.

**Going back shows exactly what was there, and looking or replaying loses nothing.** "Time" covers
the last two minutes in tenths, with a mark for each nod, and its right end is the present. Moving it
pauses. A moment includes the changes made at it. "Play" replays what happened, and then carries on
live. Memory doesn't grow with the time that the page has run. A nod keeps its mark when that one
sleeper is woken, since she can still go back to it, so a person may have several.

- Proved, in tape.stet and theater.stet: each tick that she looks back at or replays is just as it
  was, with the changes made at that tick. Going to a tenth gives its first tick, and going to the
  right end gives the present, which then runs on as for any pause. Looking and replaying lose none
  of the past, the present or the marks. As the show runs, only moments over two minutes old are
  lost. It keeps at most one copy of the stage for each tick of the last 121 seconds, and no mark
  from outside the slider's span.
- Only tested: that the slider goes to the time she picks and does nothing else, that each nod gets a
  mark and keeps it as time passes, that the page draws the right moment, and its memory in a
  browser. Measured by hand, that levels off at 4.5 MB, or at 29 MB if she drags without a break.

**A change at an earlier moment leaves all before it alone.** Changing a chain, the tightness, her
aim or her hold, or waking one person, makes that moment the present, and drops what came after.
Choosing the same person, setting the same value, pausing and choosing a speed drop nothing.

- Proved, in tape.stet and theater.stet: each of those five changes leaves every earlier moment as it
  was, and within reach, and keeps the nods up to then. While she's looking back, it does nothing at
  all if the value is the same, unless she's leading the watch, and otherwise makes that moment the
  present. The rules about one chain and one sleeper hold there too. The compiler checks that nothing
  else replaces a moment.

**While she's looking back, a press on nobody changes nothing.** Paused or in a replay, a press on the
stage counts only on or just beside a watch, a name or a person, the student included. Any other
press, and a drag that begins with it, only gives the stage the focus. Chains, poles and the
student's books are nobody. In the present, a press on those or on the curtain goes to the nearest
column. Every letter of a name aims for that person.

- Proved, in gestures.stet: a press that's found to be on nobody changes no moment, pause or speed,
  and starts no drag. A pointer that has no drag changes no moment as it moves or lifts.
- Only tested: finding who's under a press, and the focus.

**Scrolling never changes the show.** A finger sets a slider only once it has gone sideways by more
than 15 pixels, and from then on the page doesn't scroll. A swipe that scrolls changes nothing,
whichever slider it starts on, and nor does a tap. The mouse and the keys set a slider at once. This
is only tested.

**The stage, the prediction and the bar all show at 1280 by 800,** and with a mouse so does the
whole panel as the page opens. No control moves when "Wake Edith" becomes usable. On a phone the
stage, the prediction, the clock, "Pause" and the warning that she's looking back stay in view while
the panel is used. The warning has a line of its own, so it covers nothing, and nothing moves as it
comes or goes. This is only tested.

**The predicted pin and its letter always show whole.** It goes to the top of its stack, and in front.
Other pins in a tall stack may overlap. This is only tested.

**Every watch stays in view in all three experiments,** on a phone too. The stage has room at each end
for the widest swing that's been found. This is only tested.

**What the proofs leave out:**

- The rules of time are proved of ticks. A change made while it's playing can fall on any tick of a
  tenth, so two such changes at "5.0 s", in two runs, can give different nods.
- The motion itself is only tested. So is the rest of the page: that its controls call these rules
  with the right values, and that its words and drawings show their answers.
- The proofs suppose that nothing panics, which is only tested. No rule is left to a check at run
  time, though some indexes and sums are.
- The proofs about controls rely on Stet's model of a page, which is experimental. Those that say
  "only this control" name today's functions, so new code could get round them, with a new method of
  `Show` or a second call of `opening_show`.

## Limits

- A smooth sway that's slower than 40 swings a minute counts as drifting, and predicts nobody either.
  But very slow arrow presses, at 12 to 15 a minute, can name Jonah for a second or so after each.
- As a sway fades from the record, its peak can slide to another rhythm. So after she lets go, a wrong
  name, often Jonah's, can last some four seconds.
- The prediction says who matches best, and not that the sway is strong enough. On a very tight cord
  that person may stay awake.
- A reload, an experiment and "Start over" each give a fresh stage. Her chains and the cord's tension
  aren't stored, and nor are the speed and the past.
- What has slipped off the slider's left end is gone. So after a change at an earlier moment, the
  slider covers less than two minutes until the show has caught up.
- More than 17 marks share the slider evenly, and may overlap. Their stems still point to their times.
- A touch screen of 1280 by 800 has larger controls, and cuts off the foot of the panel's chart.
- On a phone, "Time" scrolls away under the stage. In a window under 640 high, nothing stays in view.

## The model

Each watch is a small-angle pendulum, so its rhythm doesn't depend on how widely it swings. The cord
passes a share of each watch's pull to all the others at once, less with distance and with tension.
Drag rises sharply for very wide swings, to keep a watch from going over the cord. The cord's
sideways sway is drawn larger than it is.

The prediction can be wrong, as it would be on a real cord. Watches remember more than 8 seconds,
and they tug one another, so a very slack cord or a crowd of equal chains shifts their rhythms.

## The code

It's all in site/src.

| Part | Files |
|-|-|
| Rules and motion | chain, watch, cord, hand, spectrum, prediction, mind, cast, show, scene, tape |
| Other plain functions | flow, timing, report, experiments, layout, figures, plot, looks |
| State | theater, gestures |
| Views | app, stage, rigging, people, nameplates, guide, transport, timeline, strip, history, controls, slider, explanation |

The page uses Stet's look and icons. It leaves widgets/shortcuts, since its keys belong to the stage
and the sliders need the same arrows, and widgets/toasts, since news of who nodded off should stay
above the stage until it's out of date. It leaves extra/undo, which steps through a document's edits
and has no clock to replay by, and widgets/range_slider, which has two thumbs where Time needs one.
