// The slider that goes back over the last two minutes.
import ./gestures
import ./theater
import ./timing { seconds }

pub view Timeline() {
  live first = theater.tape.first_tenth
  live last = theater.tape.last_tenth()
  live is_looking_back = theater.tape.is_looking_back()

  // The right end is kept for the present, so that she can always slide to it.
  live thumb = if @is_looking_back { min(theater.clock, @last - 1) } else { @last }

  <div class="timeline">
    <input
      type="range"
      aria-label="Time"
      aria-valuetext={timing.text(theater.clock)}
      min={seconds(@first)}
      max={seconds(@last)}
      step="0.1"
      value={seconds(@thumb)}
      disabled={@first == @last and not @is_looking_back}
      on.input={gestures.go_to(timing.nearest_tenth(value))}
    />
    <small id="looking-back" role="status">
      if @is_looking_back { "Looking back. A change here replaces what came after." }
    </small>
  </div>
}
