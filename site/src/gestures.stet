// What the pointer and the keys do on the stage.
import ./cast { Volunteer }
import ./chain { Length, longest, shortest }
import ./hand { steady_width }
import ./layout { Layout, Point, units_a_centimeter }
import ./theater

// A press can slip by this much and still only choose someone, without changing their chain.
const slip = 8.0

type Drag = swaying | adjusting(who: Volunteer, from_y: F64, from_length: Length)

// Each pointer that's down has its own drag, so one finger can change a chain while another sways.
var drags = Map<Int, Drag>()

fn on_stage(event: PointerEvent, plan: Layout) -> Point {
  scale = plan.width / event.width
  Point { x: event.x * scale, y: event.y * scale }
}

pub fn press(event: PointerEvent, plan: Layout) {
  claim theater.running.differs_only_in_grip(old theater.running)

  // Pressing a volunteer doesn't even disturb her hand.
  claim if @drags.get(event.id) is not some(:swaying) {
    identical(theater.running, old theater.running)
  }

  if event.button != 0 { return }
  point = on_stage(event, plan)
  knot = plan.knot_under(point, theater.running.cord)
  if Volunteer.all.first_where(who => who.knot == knot) is some(who) {
    theater.choose(who)
    @drags[event.id] = :adjusting(who, point.y, theater.running.watch_of(who).length)
  } else if not @drags.any((_, drag) => drag is :swaying) {
    @drags[event.id] = :swaying
    move(event, plan)
  }
}

pub fn move(event: PointerEvent, plan: Layout) {
  // A drag that began on a volunteer changes only their chain, wherever the pointer goes.
  claim match (old @drags).get(event.id) {
    some(:adjusting(who, _, _)) =>
      theater.running.differs_only_in_chain(old theater.running, who.knot)
    some(:swaying) => theater.running.differs_only_in_grip(old theater.running)
    none => identical(theater.running, old theater.running)
  }

  // A pointer has no say over a hand that has let go, or is keeping a steady sway.
  claim if (old theater.running).hand.grip is not :led(_) {
    identical(theater.running.hand, (old theater.running).hand)
  }

  claim identical(@drags, old @drags)

  drag = @drags.get(event.id) else return
  point = on_stage(event, plan)
  match drag {
    :swaying => theater.set_grip(:led((point.x - plan.width / 2.0) / units_a_centimeter))
    :adjusting(who, from_y, from_length) =>
      theater.set_length(who.knot, dragged(from_length, point.y - from_y))
  }
}

fn dragged(length: Length, distance: F64) -> Length {
  change = (distance - distance.clamp(-slip, slip)) / units_a_centimeter
  (F64(length) + change).round().to_int_clamped(shortest, longest)
}

pub fn release(event: PointerEvent) {
  claim if (old @drags).get(event.id) is some(:swaying)
      and (old theater.running).hand.grip is :led(_) {
    theater.running.hand.grip is :open and theater.running.differs_only_in_grip(old theater.running)
  } else {
    identical(theater.running, old theater.running)
  }

  if @drags.swap_remove(event.id) is some(:swaying) { theater.set_grip(:open) }
}

fn let_go() {
  @drags.retain((_, drag) => drag is not :swaying)
  theater.set_grip(:open)
}

pub fn press_key(event: KeyEvent) {
  if event.alt or event.ctrl or event.meta { return }
  if obey_key(event.key) { event.prevent_default() }
}

// Returns false if the stage has no use for this key.
fn obey_key(key: Str) -> Bool {
  claim theater.running.differs_only_in_grip(old theater.running)

  match key {
    "ArrowLeft" => theater.set_grip(:led(-steady_width))
    "ArrowRight" => theater.set_grip(:led(steady_width))
    " " | "Escape" => let_go()
    else => return false
  }

  true
}
