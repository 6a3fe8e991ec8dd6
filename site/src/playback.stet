// Pausing, the speed and going back. A drag of the gold watch needs real time, so each of these
// ends one before it leaves that.
import ./dragging
import ./tape { Tape }
import ./theater
import ./timing { Speed }

// Pausing lets go if it ends a drag of the gold watch. Apart from that, it only lets the tenth run
// out.
pub spec fn follows_a_toggle(now: Tape, earlier: Tape, ends_a_drag: Bool) -> Bool {
  if ends_a_drag {
    now.has_let_go_and_at_most_run_on_from(earlier)
  } else {
    now.has_at_most_run_on_from(earlier)
  }
}

pub fn toggle_pause() {
  claim if old theater.is_paused or (old theater.tape).is_on_a_tenth() {
    theater.tape.shows_only_a_new_grip(old theater.tape)
  }

  spec was_dragging = dragging.has_the_watch(old dragging.drags, old theater.tape)
  claim follows_a_toggle(theater.tape, old theater.tape, was_dragging and not old theater.is_paused)

  if not theater.is_paused { dragging.end_sway() }
  theater.set_paused(not theater.is_paused)
}

pub fn set_speed(speed: Speed) {
  claim theater.tape.shows_only_a_new_grip(old theater.tape)

  if speed != :normal { dragging.end_sway() }
  theater.set_speed(speed)
}

pub fn go_to(tenth: Int) {
  dragging.end_sway()
  theater.go_to(tenth)
}
