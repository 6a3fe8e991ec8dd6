// The show's last two minutes, to look back over, to replay and to carry on from.
import ./chain { Length }
import ./cord { Knot }
import ./hand { Grip }
import ./report { Nod }
import ./scene { Scene }
import ./timing { tenth_after, tenth_before, ticks_a_tenth }
import ./watch { ticks_a_second }

// How many tenths of a second she can go back.
const span = 1200

// The same scene always steps the same way, so few need keeping. `stills` has one for each whole
// second and one for each moment at which she changed something, by their times. A scene is kept
// only as the clock leaves it, so it includes all the changes that were made at it.
pub type Tape {
  pub readonly shown: Scene,

  // The present is set aside here while she looks back.
  set_aside: Scene? = none,

  // Whether she has changed the present since its tick.
  is_changed: Bool = false,
  stills: Map<Int, Scene> = Map(),

  // The earliest moment that she can go back to.
  pub readonly first_tenth: Int = 0,

  // The slider has a mark for each nod from there to the present, in order, even if that sleeper
  // has since been woken.
  pub readonly marks: List<Nod> = [],

  // What was there at each tick before the present. It's only for proofs, and isn't stored.
  pub readonly past: ProofOnly<List<Scene>> = proof_only([]),
}
  claim @past.size == (@set_aside else @shown).time
  claim every time, scene in @past { scene.time == time and not scene.is_waiting }
  // Looking back shows exactly what was there.
  claim if @set_aside is not none {
    @first_tenth * ticks_a_tenth <= @shown.time < @past.size
      and identical(@shown, @past[@shown.time])
  }
  // Nothing is kept from more than 121 seconds ago, and at most one scene for each tick since.
  claim @first_tenth >= 0 and 0 <= @past.size / ticks_a_tenth - @first_tenth <= 1200
  claim every time, _ in @stills { oldest_still(@first_tenth) <= time < @past.size }
  // No mark is kept from before the slider's left end, or from a future that she has replaced.
  claim every nod in @marks { (@first_tenth - 1) * ticks_a_tenth < nod.time <= @past.size }
  // Each moment on the tape can be had again, and so can the present once it has passed.
  claim can_replay(@stills, @past, oldest_still(@first_tenth))
  claim @is_changed
    or @past.size % ticks_a_second == 0
    or identical(@set_aside else @shown, stepped(@past[@past.size - 1]))

spec fn oldest_still(first_tenth: Int) -> Int { first_tenth / 10 * ticks_a_second }

fn stepped(take scene: Scene) -> Scene {
  if not scene.is_waiting { scene.step() }
  scene
}

spec fn can_replay(stills: Map<Int, Scene>, past: [Scene], from: Int) -> Bool {
  from >= 0 and every time in from..past.size {
    match stills.get(time) {
      some(still) => identical(still, past[time])
      none => time % ticks_a_second != 0 and identical(past[time], stepped(past[time - 1]))
    }
  }
}

pub fn Tape.new(take opening: Scene) -> Tape {
  require opening.time == 0
  claim identical(result.shown, opening) and result.past.is_empty()

  Tape { shown: opening }
}

pub fn Tape.is_looking_back(self) -> Bool { @set_aside is not none }

pub fn Tape.present(self) -> read Scene {
  if @set_aside is some(present) { present } else { @shown }
}

// This tenth stands for the present itself, which may be a few ticks later.
pub fn Tape.last_tenth(self) -> Int { tenth_before(@present().time) }

// Whether the moment that's shown is the one that going to its time on the clock would give.
pub fn Tape.is_on_a_tenth(self) -> Bool { @shown.time % ticks_a_tenth == 0 }

// These are about the moment that's shown, and keep the claims of her controls short.
pub fn Tape.grip(self) -> Grip { @shown.show.hand.grip }
pub fn Tape.length_at(self, knot: Knot) -> Length { @shown.show.cord.watches[knot].length }

pub spec fn Tape.has_the_show_of(self, earlier: Tape) -> Bool {
  identical(@shown.show, earlier.shown.show)
}

pub spec fn Tape.shows_only_a_new_grip(self, earlier: Tape) -> Bool {
  @shown.show.differs_only_in_grip(earlier.shown.show)
}

pub spec fn Tape.shows_only_a_new_length(self, earlier: Tape, knot: Knot) -> Bool {
  @shown.show.differs_only_in_chain(earlier.shown.show, knot)
}

// She may be looking at another moment, but she can still reach all that she could.
pub spec fn Tape.has_lost_nothing_of(self, earlier: Tape) -> Bool {
  identical(@past, earlier.past)
    and identical(@present(), earlier.present())
    and @marks == earlier.marks
    and @first_tenth == earlier.first_tenth
}

// The present may have run on to the end of its tenth, but nothing that had happened is undone.
pub spec fn Tape.has_at_most_run_on_from(self, earlier: Tape) -> Bool {
  was = earlier.past.size
  @has_lost_nothing_of(earlier)
    or (was < @past.size <= (was + ticks_a_tenth - 1) / ticks_a_tenth * ticks_a_tenth
      and identical(@past[..was], earlier.past)
      and identical(@past[was], earlier.present())
      and @present().carries_on_from(earlier.present())
      and @first_tenth == max(earlier.first_tenth, @past.size / ticks_a_tenth - 1200)
      and every nod in earlier.marks { @marks.has(nod) or tenth_after(nod.time) < @first_tenth })
}

// She has let go at the moment that was shown, and changed nothing else there or before it.
pub spec fn Tape.has_only_let_go_since(self, earlier: Tape) -> Bool {
  @grip() is :open
    and @shows_only_a_new_grip(earlier)
    and @shown.chosen == earlier.shown.chosen
    and @keeps_the_past_of(earlier)
    and not @is_looking_back()
}

pub spec fn Tape.has_let_go_and_at_most_run_on_from(self, earlier: Tape) -> Bool {
  any released: Tape {
    released.has_only_let_go_since(earlier) and @has_at_most_run_on_from(released)
  }
}

// All before the moment that she was looking at is as it was, and as far within reach.
pub spec fn Tape.keeps_the_past_of(self, earlier: Tape) -> Bool {
  time = earlier.shown.time
  @shown.time == time
    and @first_tenth == earlier.first_tenth
    and identical(@past[..time], earlier.past[..time])
    and every nod in earlier.marks { nod.time > time or @marks.has(nod) }
}

fn second_before(time: Int) -> Int { time - time % ticks_a_second }

// Moves on by a tick, whether that's live or a replay.
pub fn Tape.advance(edit self) {
  spec was = old @shown
  claim @shown.time == if was.is_waiting { 0 } else { was.time + 1 }
  claim if was.is_waiting { identical(@shown.show, was.show) and @shown.is_waiting }
  claim if (old self).is_looking_back() { @has_lost_nothing_of(old self) }

  // A live tick depends on nothing but the scene, and only what's over two minutes old is lost.
  claim if not was.is_waiting and not (old self).is_looking_back() {
    identical(@shown, stepped(was))
      and identical(@past, old @past + [was])
      and @first_tenth == max(old @first_tenth, @shown.time * 10 / ticks_a_second - 1200)
  }

  if @shown.is_waiting {
    @shown.move_ring()
  } else if not @is_looking_back() {
    @record()
  } else if @shown.time + 1 < @present().time {
    replay(edit @shown, @stills)
  } else {
    @return_to_present()
  }
}

// Time can go only to a whole tenth, so a pause runs on to the next one.
pub fn Tape.finish_tenth(edit self) {
  claim @is_on_a_tenth() and 0 <= @shown.time - old @shown.time < ticks_a_tenth
  claim if (old self).is_on_a_tenth() { identical(self, old self) }
  claim @has_at_most_run_on_from(old self)

  while not @is_on_a_tenth() {
    invariant old @shown.time <= @shown.time <= tenth_after(old @shown.time) * ticks_a_tenth
    invariant if (old self).is_on_a_tenth() { identical(self, old self) }
    invariant @has_at_most_run_on_from(old self)

    @advance()
  }
}

fn Tape.record(edit self) {
  proved require not @shown.is_waiting and not @is_looking_back()

  if @is_changed or @shown.time % ticks_a_second == 0 { @stills[@shown.time] = @shown }
  @is_changed = false
  @past = proof_only(@past + [@shown])
  already_asleep = @shown.show.sleepers.size
  @shown = stepped(@shown)
  @first_tenth = max(@first_tenth, tenth_before(@shown.time) - span)
  @marks.extend(@shown.show.sleepers[already_asleep..])
  @marks.retain(nod => tenth_after(nod.time) >= @first_tenth)
  if @shown.time % ticks_a_second == 0 {
    oldest = second_before(@first_tenth * ticks_a_tenth)
    @stills.retain((time, _) => time >= oldest)
  }
}

fn replay(edit scene: Scene, stills: Map<Int, Scene>) {
  scene = stills.get(scene.time + 1) else stepped(scene)
}

fn Tape.return_to_present(edit self) {
  if @set_aside.take() is some(present) { @shown = present }
}

// Shows the moment on the tape that's nearest to this one.
pub fn Tape.go_to(edit self, tenth: Int) {
  claim @has_lost_nothing_of(old self)
  claim if tenth >= @last_tenth() { not @is_looking_back() }
  claim if @first_tenth <= tenth < @last_tenth() {
    identical(@shown, @past[tenth * ticks_a_second / 10])
  }

  @return_to_present()
  nearest = max(tenth, @first_tenth)
  if nearest >= @last_tenth() { return }
  time = nearest * ticks_a_tenth
  var scene = @stills.get(second_before(time)) else panic("each second has a still")
  while scene.time < time {
    invariant second_before(time) <= scene.time <= time and identical(scene, @past[scene.time])

    replay(edit scene, @stills)
  }

  @set_aside = replace(edit @shown, scene)
}

// Puts a changed scene in place of the one that's shown, and makes it the present.
pub fn Tape.amend(edit self, take changed: Scene) {
  require changed.time == @shown.time
  claim identical(@shown, changed) and not @is_looking_back() and @keeps_the_past_of(old self)

  if @is_looking_back() { @stills.retain((time, _) => time < changed.time) }
  @marks.retain(nod => nod.time <= changed.time)
  @past = proof_only(@past[..changed.time])
  @set_aside = none
  @is_changed = true
  @shown = changed
}
