// The bar under the stage, with the show's clock and the controls of time.
import icons { Icon }
import ./playback
import ./theater
import ./timing { Speed }

pub view Transport() {
  <div class="transport">
    <button class="small toggle" on.click={playback.toggle_pause()}>
      if theater.is_paused {
        <Icon name={icons.play}/>"Play"
      } else {
        <Icon name={icons.pause}/>"Pause"
      }
    </button>
    <span id="clock" role="timer" aria-label="Clock">{timing.text(theater.clock)}</span>
    <div class="segmented" role="group" aria-label="Speed">
      for speed in Speed.all {
        <button
          class="small"
          aria-pressed={theater.speed == speed}
          on.click={playback.set_speed(speed)}
        >
          {speed.title}
        </button>
      }
    </div>
  </div>
}
