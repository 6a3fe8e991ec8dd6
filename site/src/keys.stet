// What the keys do on the stage.
import ./dragging
import ./hand { steady_width }
import ./playback
import ./theater
import ./watch { reach }

pub fn press(event: KeyEvent) {
  if event.alt or event.ctrl or event.meta { return }
  if obey_key(event.key, event.repeat) { event.prevent_default() }
}

// Returns false if the stage has no use for this key. The digits 1 to 9 span the hand's reach.
fn obey_key(key: Str, is_repeat: Bool) -> Bool {
  spec is_toggle = key is "p" | "P" and not is_repeat
  claim if not is_toggle or old theater.is_paused or (old theater.tape).is_on_a_tenth() {
    theater.tape.shows_only_a_new_grip(old theater.tape)
  }

  // P does no more than the button.
  spec was_dragging = dragging.has_the_watch(old dragging.drags, old theater.tape)
  spec ends_a_drag = was_dragging and not old theater.is_paused
  claim if is_toggle {
    playback.follows_a_toggle(theater.tape, old theater.tape, ends_a_drag)
  }

  match key {
    "ArrowLeft" => theater.lead(-steady_width)
    "ArrowRight" => theater.lead(steady_width)
    " " | "Escape" => {
      // The keys let go of any hold, and not only of a drag's.
      dragging.end_sway()
      theater.set_grip(:open)
    }
    "p" | "P" => if not is_repeat { playback.toggle_pause() }
    else => {
      digit = key.to_int() else return false
      if digit is not 1..=9 { return false }
      theater.lead(reach * F64(digit - 5) / 4.0)
    }
  }

  true
}
