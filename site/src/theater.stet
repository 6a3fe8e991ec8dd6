// The page's state: the show that's running, and the ways to change it.
import ./cast { Volunteer }
import ./chain { Length }
import ./cord { Knot, Tension }
import ./experiments { Experiment }
import ./hand { Grip }
import ./prediction { predict }
import ./scene { Scene }
import ./spectrum { analyze }
import ./timing { Speed }
import ./watch { tick }

// A hidden tab gets no frames, so a longer gap than this many seconds counts as a pause.
const longest_frame = 0.25

// Only the page's first show comes from here, so that a claim can say who may start another.
fn opening_show() -> Scene { Scene() }

// A proof can't see into a live value, so code that has claims reads the var itself.
pub var shown = opening_show()

// These say only how soon the next tick comes.
pub var speed = Speed.normal
pub var is_paused = false

pub live running = @shown.show
pub live motion = @shown.motion
pub live chosen = @shown.chosen
pub live tempo = @shown.tempo
pub live experiment = @shown.experiment
pub live guide_phase = @shown.guide_phase

// In tenths of a second.
pub live clock = timing.tenth_before(@shown.time)

pub live chosen_length = @running.watch_of(@chosen).length
pub live is_holding = @running.hand.grip is not :open
pub live nods = @running.nods

// The trace changes less often than the show, so naming it saves analyzing it on every frame.
pub live trace = @running.hand.trace
pub live rhythms = analyze(@trace)
pub live predicted = predict(@rhythms, @running.cord)

task keep_time {
  var last_frame = await Window.next_frame(), owed = 0.0
  loop {
    now = await Window.next_frame()
    if not @is_paused { owed += min((now - last_frame) / 1000.0, longest_frame) * @speed.rate }
    last_frame = now
    while owed >= tick {
      owed -= tick
      if @shown.is_waiting { @shown.move_ring() } else { @shown.step() }
    }
  }
}

pub fn set_speed(next: Speed) {
  claim identical(@shown, old @shown)

  @speed = next
}

pub fn set_paused(next: Bool) {
  claim identical(@shown, old @shown)

  @is_paused = next
}

fn play_at_normal() {
  @speed = :normal
  @is_paused = false
}

pub fn choose(who: Volunteer) {
  claim @shown.chosen == who
    and identical(@shown.show, old @shown.show)
    and identical(@shown.motion, old @shown.motion)
  claim if who == old @shown.chosen {
    @shown.experiment == old @shown.experiment
  } else {
    @shown.experiment is none
  }

  @shown.choose(who)
}

pub fn set_grip(grip: Grip) {
  claim identical(@shown.show.hand.grip, grip) and @shown.show.differs_only_in_grip(old @shown.show)

  @shown.set_grip(grip)
}

// Her own hand needs real time.
pub fn lead(target: F64) {
  claim @shown.show.hand.grip is :led(_) and @shown.show.differs_only_in_grip(old @shown.show)
  claim @speed == :normal and not @is_paused

  set_grip(:led(target))
  play_at_normal()
}

pub fn set_length(knot: Knot, length: Length) {
  claim @shown.show.cord.watches[knot].length == length
  claim @shown.show.differs_only_in_chain(old @shown.show, knot)
    and identical(@shown.motion, old @shown.motion)

  @shown.set_length(knot, length)
}

pub fn set_tension(tension: Tension) {
  claim @shown.show.cord.tension == tension and @shown.show.differs_only_in_tension(old @shown.show)

  @shown.set_tension(tension)
}

pub fn wake() {
  claim @shown.show.has_settings_of(old @shown.show)
  claim every who: Volunteer { @shown.show.mind_of(who).streak == 0 }

  @shown.wake()
}

pub fn start_over() {
  @shown = Scene()
  play_at_normal()
}

pub fn begin(next: Experiment) { @shown.begin(next) }
