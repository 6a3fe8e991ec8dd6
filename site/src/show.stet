// All that's on stage: the hand, the cord with its watches, and the volunteers' minds.
import ./cast { Volunteer }
import ./chain { Length }
import ./cord { Cord, Knot, Tension, knots, middle }
import ./hand { Grip, Hand }
import ./mind { Mind }
import ./report { Nod }
import ./watch { Watch }

const seats = 12
const first_tension: Tension = 6

// `sleepers` has the nod of each who's asleep now, in the order that they happened.
pub type Show {
  pub readonly hand: Hand,
  pub readonly cord: Cord,
  minds: [Mind; seats],
  pub readonly sleepers: List<Nod> = [],
}
  // The list names each sleeper once, and nobody who's awake.
  claim every who in Volunteer.all {
    @sleepers.count(nod => nod.who == who) == if @minds[Int(who)].is_asleep() { 1 } else { 0 }
  }
  claim @sleepers.size == @minds.count(it => it.is_asleep())
  // A sleeper sleeps until they're woken.
  claim every method except [wake_everyone, wake_one] {
    every who: Volunteer {
      if (old self).mind_of(who).is_asleep() { @mind_of(who).is_asleep() }
    }
  }
  // Only time and waking change a count.
  claim every pub method except [step, wake_everyone, wake_one] { identical(@minds, old @minds) }
  // A chain or the tension changes only when it's set, and so not on waking.
  claim every method except [set_length] {
    every knot in 0..knots {
      @cord.watches[knot].length == (old @cord).watches[knot].length
    }
  }
  claim every method except [set_tension] { @cord.tension == old @cord.tension }

// The student's chain starts as the twin of Iris's.
pub fn Show.new() -> Show {
  var watches = [Watch { length: Volunteer.iris.first_length }; knots]
  for who in Volunteer.all { watches[who.knot].length = who.first_length }
  Show { hand: Hand(), cord: Cord { watches, tension: first_tension }, minds: [Mind(); seats] }
}

pub fn Show.own_watch(self) -> Watch { @cord.watches[middle] }
pub fn Show.watch_of(self, who: Volunteer) -> Watch { @cord.watches[who.knot] }
pub fn Show.mind_of(self, who: Volunteer) -> Mind { @minds[Int(who)] }

// Moves on by a tick, which brings the clock to `time`. If she has no `aim`, whoever nods off
// counts as meant.
pub fn Show.step(edit self, aim: Volunteer? = none, time: Int = 0) {
  // Nothing sways a volunteer but their own watch.
  claim every who: Volunteer {
    identical(@mind_of(who), (old self).mind_of(who).following(@cord.watches[who.knot].offset))
  }

  // Each tick adds to the hand's record, and a watch that she's holding is where that says.
  claim identical(@hand.path, old @hand.path + [@hand.offset])
  claim if @hand.grip is not :open { identical(@own_watch().offset, @hand.offset) }

  // Earlier nods stay as they were, and a new one has her aim at this moment, and its time.
  claim @sleepers.size >= old @sleepers.size and @sleepers[..old @sleepers.size] == old @sleepers
  claim every i in old @sleepers.size..@sleepers.size {
    @sleepers[i].aim == (aim else @sleepers[i].who)
  }

  claim every i in old @sleepers.size..@sleepers.size { @sleepers[i].time == time }

  @hand.step()
  @cord.step(@hand.held_at())
  for seat, who in Volunteer.all {
    invariant every other: Volunteer {
      earlier = (old self).mind_of(other)
      if Int(other) < seat {
        identical(@mind_of(other), earlier.following(@watch_of(other).offset))
      } else {
        identical(@mind_of(other), earlier)
      }
    }

    @follow_watch(who, aim else who, time)
  }
}

fn Show.follow_watch(edit self, who: Volunteer, aim: Volunteer, time: Int) {
  next = @mind_of(who).following(@watch_of(who).offset)
  if next.is_asleep() and not @mind_of(who).is_asleep() { @sleepers.push(Nod { who, aim, time }) }
  @minds[Int(who)] = next
}

// Changing one chain never resets the others, or anything else. Even its own watch swings on.
pub spec fn Show.differs_only_in_chain(self, earlier: Show, knot: Knot) -> Bool {
  are_watches_kept = every at, now in @cord.watches {
    was = earlier.cord.watches[at]
    identical(now, if at == knot { Watch { ..was, length: now.length } } else { was })
  }

  are_watches_kept
    and @cord.tension == earlier.cord.tension
    and identical(@hand, earlier.hand)
    and identical(@minds, earlier.minds)
    and @sleepers == earlier.sleepers
}

pub spec fn Show.differs_only_in_tension(self, earlier: Show) -> Bool {
  identical(self, Show { ..earlier, cord: Cord { ..earlier.cord, tension: @cord.tension } })
}

// She may have taken hold or let go, but no watch, count or record of her hand has changed.
pub spec fn Show.differs_only_in_grip(self, earlier: Show) -> Bool {
  identical(@cord, earlier.cord)
    and identical(@hand.path, earlier.hand.path)
    and identical(@minds, earlier.minds)
    and @sleepers == earlier.sleepers
}

pub spec fn Show.has_settings_of(self, earlier: Show) -> Bool {
  @cord.tension == earlier.cord.tension and every knot in 0..knots {
    @cord.watches[knot].length == earlier.cord.watches[knot].length
  }
}

pub fn Show.set_length(edit self, knot: Knot, length: Length) {
  claim @cord.watches[knot].length == length and @differs_only_in_chain(old self, knot)

  @cord.watches[knot].length = length
}

pub fn Show.set_tension(edit self, tension: Tension) {
  claim @cord.tension == tension and @differs_only_in_tension(old self)

  @cord.tension = tension
}

// An open hand closes on the watch wherever it has swung to.
pub fn Show.set_grip(edit self, grip: Grip) {
  claim identical(@hand.grip, grip) and @differs_only_in_grip(old self)

  // The hand jumps only to catch the watch. Any other jump would show up as a rhythm of its own.
  claim if (old @hand).grip is :open and grip is not :open {
    identical(@hand.offset, @cord.watches[middle].offset)
  } else {
    identical(@hand.offset, old @hand.offset)
  }

  if @hand.grip is :open and grip is not :open { @hand.offset = @own_watch().offset }
  @hand.grip = grip
}

// Wakes everyone and stills every watch, or they'd only drop off again.
pub fn Show.wake_everyone(edit self) {
  // A swing that was under way is forgotten too, so it can't count toward the next sleep.
  claim every who: Volunteer { @mind_of(who).streak == 0 and @mind_of(who).farthest == 0.0 }
  claim every it in @cord.watches { it.offset == 0.0 and it.speed == 0.0 }
  claim @hand.grip is :open and @hand.offset == 0.0 and @hand.path.is_empty()

  for knot in 0..knots {
    @cord.watches[knot] = Watch { length: @cord.watches[knot].length }
  }

  @cord.kept_tugs = none
  @hand = Hand()
  @minds = [Mind(); seats]
  @sleepers = []
}

// Waking one person leaves everyone else as they were, and the other sleepers in their order.
pub spec fn Show.differs_only_in_person(self, earlier: Show, who: Volunteer) -> Bool {
  are_watches_kept = every knot in 0..knots {
    knot == who.knot or identical(@cord.watches[knot], earlier.cord.watches[knot])
  }

  are_minds_kept = every other: Volunteer {
    other == who or identical(@mind_of(other), earlier.mind_of(other))
  }

  are_watches_kept
    and are_minds_kept
    and @sleepers.filter(nod => nod.who != who) == earlier.sleepers.filter(nod => nod.who != who)
    and @has_settings_of(earlier)
    and identical(@hand, earlier.hand)
}

// A swing that was under way is forgotten too, so it can't count toward the next sleep.
pub spec fn Show.is_at_rest(self, who: Volunteer) -> Bool {
  @mind_of(who).streak == 0
    and @mind_of(who).farthest == 0.0
    and @watch_of(who).offset == 0.0
    and @watch_of(who).speed == 0.0
}

// Wakes one person and stills their watch, while the show goes on.
pub fn Show.wake_one(edit self, who: Volunteer) {
  claim @is_at_rest(who) and @differs_only_in_person(old self, who)

  prove @sleepers.filter(nod => nod.who != who).size
      == @sleepers.size - @sleepers.count(nod => nod.who == who) by {
    one_leaves(@sleepers, who)
  }

  @cord.stop(who.knot)
  @minds[Int(who)] = Mind()
  @sleepers.retain(nod => nod.who != who)
}

proof fn one_leaves(nods: [Nod], who: Volunteer) {
  claim nods.filter(nod => nod.who != who).size == nods.size - nods.count(nod => nod.who == who)

  if not nods.is_empty() { one_leaves(nods[..nods.size - 1], who) }
}
