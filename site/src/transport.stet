// The bar under the stage, with the show's clock.
import ./theater
import ./timing

pub view Transport() {
  <div class="transport">
    <span id="clock" role="timer" aria-label="Clock">{timing.text(theater.clock)}</span>
  </div>
}
