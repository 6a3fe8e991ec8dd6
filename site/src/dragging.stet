// What a pointer does on the stage: it sways the gold watch, or adjusts a volunteer's chain.
import ./cast { Volunteer }
import ./chain { Length, longest, shortest }
import ./cord { Knot, middle }
import ./layout { Layout, Point, units_a_centimeter }
import ./presses { knot_pressed }
import ./tape { Tape }
import ./theater

// A press can slip by this much and still only choose someone, without changing their chain.
const slip = 8.0

// `length` is what the drag has made of the chain so far.
pub type Drag =
  | swaying
  | adjusting(who: Volunteer, from_y: F64, from_length: Length, length: Length)

spec fn Drag.knot(self) -> Knot {
  if self is :adjusting(who, _, _, _) { who.knot } else { middle }
}

// Each pointer that's down has its own drag, so one finger can change a chain while another sways.
pub var drags = Map<Int, Drag>()

// The gold watch is dragged only in the present and in real time, so letting go drops nothing.
tested claim if @drags.any((_, drag) => drag is :swaying) {
  theater.speed == :normal and not theater.is_paused and not theater.tape.is_looking_back()
}

// A drag is over once a control has changed what it held, or it would undo that control's work.
fn Drag.has_hold(self, tape: Tape) -> Bool {
  match self {
    :swaying => tape.grip() is :led(_)
    :adjusting(who, _, _, length) => tape.length_at(who.knot) == length
  }
}

// Whether one of these drags is leading the gold watch.
pub spec fn has_the_watch(drags: Map<Int, Drag>, tape: Tape) -> Bool {
  tape.grip() is :led(_) and any _, drag in drags { drag is :swaying }
}

fn on_stage(event: PointerEvent, plan: Layout) -> Point {
  scale = plan.width / event.width
  Point { x: event.x * scale, y: event.y * scale }
}

pub fn press(event: PointerEvent, plan: Layout) {
  claim theater.tape.shows_only_a_new_grip(old theater.tape)

  // Pressing a volunteer doesn't even disturb her hand.
  claim if @drags.get(event.id) is not some(:swaying) {
    theater.tape.has_the_show_of(old theater.tape)
  }

  // A press on nobody changes nothing, and starts no drag that could.
  claim if event.button == 0
      and knot_pressed(plan, on_stage(event, plan), old theater.tape) is none {
    identical(theater.tape, old theater.tape)
      and theater.is_paused == old theater.is_paused
      and theater.speed == old theater.speed
      and not @drags.has(event.id)
  }

  if event.button != 0 { return }
  point = on_stage(event, plan)
  knot = knot_pressed(plan, point, theater.tape) else {
    _ = @drags.swap_remove(event.id)
    return
  }

  if Volunteer.all.first_where(who => who.knot == knot) is some(who) {
    take_chain(event.id, who, point.y)
  } else if not is_swaying() {
    take_watch(event.id, point, plan)
  }
}

fn take_chain(id: Int, who: Volunteer, y: F64) {
  // The drag is of the one who's chosen, and starts from their own length.
  spec own = theater.tape.length_at(who.knot)
  claim theater.tape.shown.chosen == who
    and identical(@drags.get(id), some(Drag.adjusting(who, y, own, own)))
  claim theater.tape.has_the_show_of(old theater.tape)

  theater.choose(who)
  length = theater.tape.length_at(who.knot)
  @drags[id] = :adjusting(who, y, length, length)
}

fn take_watch(id: Int, point: Point, plan: Layout) {
  claim @drags.get(id) is some(:swaying) and theater.tape.grip() is :led(_)
  claim theater.tape.shows_only_a_new_grip(old theater.tape)

  // An earlier pointer may still be down, though a control has taken the watch from it.
  end_sway()
  @drags[id] = :swaying
  lead_to(point, plan)
}

fn is_swaying() -> Bool {
  Drag.swaying.has_hold(theater.tape) and @drags.any((_, drag) => drag is :swaying)
}

fn lead_to(point: Point, plan: Layout) {
  theater.lead((point.x - plan.width / 2.0) / units_a_centimeter)
}

pub fn move(event: PointerEvent, plan: Layout) {
  // A drag that began on a volunteer changes only their chain, wherever the pointer goes.
  claim match (old @drags).get(event.id) {
    some(:adjusting(who, _, _, _)) =>
      theater.tape.shows_only_a_new_length(old theater.tape, who.knot)
    some(:swaying) => theater.tape.shows_only_a_new_grip(old theater.tape)
    none => identical(theater.tape, old theater.tape)
  }

  // A pointer has no say over a hand that has let go, or is keeping a steady sway.
  claim if (old theater.tape).grip() is not :led(_) {
    identical(theater.tape.shown.show.hand, old theater.tape.shown.show.hand)
  }

  // A move starts no drag, and never hands one over to another watch.
  claim every id, drag in @drags {
    (old @drags).get(id) is some(was) and was.knot() == drag.knot()
  }

  drag = @drags.get(event.id) else return
  if not drag.has_hold(theater.tape) {
    _ = @drags.swap_remove(event.id)
    return
  }

  point = on_stage(event, plan)
  match drag {
    :swaying => lead_to(point, plan)
    :adjusting(who, from_y, from_length, _) => {
      length = dragged(from_length, point.y - from_y)
      @drags[event.id] = :adjusting(who, from_y, from_length, length)
      theater.set_length(who.knot, length)
    }
  }
}

fn dragged(length: Length, distance: F64) -> Length {
  change = (distance - distance.clamp(-slip, slip)) / units_a_centimeter
  (F64(length) + change).round().to_int_clamped(shortest, longest)
}

pub fn release(event: PointerEvent) {
  claim if (old @drags).get(event.id) is some(:swaying) and (old theater.tape).grip() is :led(_) {
    theater.tape.grip() is :open and theater.tape.shows_only_a_new_grip(old theater.tape)
  } else {
    identical(theater.tape, old theater.tape)
  }

  if @drags.get(event.id) is some(:swaying) { end_sway() } else { _ = @drags.swap_remove(event.id) }
}

// Ends a drag of the gold watch, for a release, a key or a control of time. If the drag still had
// the watch she lets go, but any other hold, such as a key's or a steady sway, stays as it is.
pub fn end_sway() {
  claim if has_the_watch(old @drags, old theater.tape) {
    theater.tape.has_only_let_go_since(old theater.tape)
  } else {
    identical(theater.tape, old theater.tape)
  }

  claim theater.tape.shows_only_a_new_grip(old theater.tape)

  // Otherwise a pointer that's still down could take hold of a hand in the past.
  claim every _, drag in @drags { drag is not :swaying }

  if is_swaying() { theater.set_grip(:open) }
  @drags.retain((_, drag) => drag is not :swaying)
}
