// Pausing, the speed and going back. A drag of the gold watch needs real time, so each of these
// ends one before it leaves that.
import ./dragging
import ./theater
import ./timing { Speed }

pub fn toggle_pause() {
  claim if old theater.is_paused or (old theater.tape).is_on_a_tenth() {
    theater.tape.shows_only_a_new_grip(old theater.tape)
  }

  // Apart from ending a drag of the gold watch, it only lets the tenth run out.
  claim if every _, drag in old dragging.drags { drag is not :swaying } {
    theater.tape.has_at_most_run_on_from(old theater.tape)
  }

  if not theater.is_paused { dragging.end_sway() }
  theater.set_paused(not theater.is_paused)
}

pub fn set_speed(speed: Speed) {
  claim theater.tape.shows_only_a_new_grip(old theater.tape)

  if speed != :normal { dragging.end_sway() }
  theater.set_speed(speed)
}

pub fn go_to(tenth: Int) {
  dragging.end_sway()
  theater.go_to(tenth)
}
