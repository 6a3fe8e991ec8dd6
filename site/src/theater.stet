// The page's state, and the ways to change it.
import ./cast { Volunteer }
import ./chain { Length }
import ./cord { Knot, Tension }
import ./experiments { Experiment }
import ./hand { Grip }
import ./prediction { predict }
import ./scene { Scene }
import ./spectrum { analyze }
import ./tape { Tape }
import ./timing { Speed }
import ./watch { tick }

// A hidden tab gets no frames, so a longer gap than this many seconds counts as a pause.
const longest_frame = 0.25

// Only the page's first show comes from here, so that a claim can say who may start another.
fn opening_show() -> Tape { Tape(Scene()) }

// A proof can't see into a live value, so code that has claims reads the var itself.
pub var tape = opening_show()

// These say only how soon the next tick comes.
pub var speed = Speed.normal
pub var is_paused = false

// A change made in a pause belongs to the time that the clock shows, however the pause came about.
tested claim if @is_paused { @tape.is_on_a_tenth() }

// These follow the moment that's shown, whether it's playing, paused or past.
pub live show = @tape.shown.show
pub live motion = @tape.shown.motion
pub live chosen = @tape.shown.chosen
pub live tempo = @tape.shown.tempo
pub live experiment = @tape.shown.experiment
pub live guide_phase = @tape.shown.guide_phase

// In tenths of a second.
pub live clock = timing.tenth_before(@tape.shown.time)

pub live chosen_length = @show.watch_of(@chosen).length
pub live is_holding = @show.hand.grip is not :open
pub live sleepers = @show.sleepers

// The trace changes less often than the show, so naming it saves analyzing it on every frame.
pub live trace = @show.hand.trace
pub live rhythms = analyze(@trace)
pub live predicted = predict(@rhythms, @show.cord)

task keep_time {
  var last_frame = await Window.next_frame(), owed = 0.0
  loop {
    now = await Window.next_frame()
    if not @is_paused {
      owed += min((now - last_frame) / 1000.0, longest_frame) * @speed.rate
    }

    last_frame = now
    while owed >= tick {
      owed -= tick
      @tape.advance()
    }
  }
}

pub fn set_speed(next: Speed) {
  claim identical(@tape, old @tape)

  @speed = next
}

pub fn set_paused(next: Bool) {
  claim @is_paused == next and @tape.has_at_most_run_on_from(old @tape)
  claim if @is_paused { @tape.is_on_a_tenth() }
  claim if not next or (old @tape).is_on_a_tenth() { identical(@tape, old @tape) }

  if next { @tape.finish_tenth() }
  @is_paused = next
}

pub fn go_to(tenth: Int) {
  claim @tape.has_at_most_run_on_from(old @tape) and @is_paused
  claim if @tape.is_looking_back() { @tape.has_lost_nothing_of(old @tape) }
  claim @tape.is_on_a_tenth()

  @tape.go_to(tenth)
  set_paused(true)
}

fn play_at_normal() {
  @speed = :normal
  @is_paused = false
}

// Setting what's already set never costs her the past, so it does nothing while she's looking back.
// In the present it does one of two things, which differ only during an experiment.
type Repeat =
  // A press on a volunteer chooses them, and its least slip sets their chain to its own length. She
  // may only be pointing at the experiment's subject, so the experiment goes on.
  | does_nothing
  // To reach for the gold watch or the cord is to take over. So Space ends "Back and forth", though
  // her hand is already open.
  | ends_the_experiment

// Each of her changes goes through here, and makes the moment that's shown the present.
fn change(is_repeated: Bool, repeat: Repeat, make: fn(edit Scene)) {
  if is_repeated and (repeat == :does_nothing or @tape.is_looking_back()) { return }
  var scene = @tape.shown
  make(edit scene)
  @tape.amend(scene)
}

// Setting what's already set drops nothing, and anything else makes that moment the present. Either
// way, all before it is left alone.
spec fn follows_a_setting(now: Tape, earlier: Tape, is_same: Bool) -> Bool {
  now.keeps_the_past_of(earlier)
    and if is_same and earlier.is_looking_back() {
      identical(now, earlier)
    } else {
      not now.is_looking_back()
    }
}

pub fn choose(who: Volunteer) {
  claim @tape.shown.chosen == who
    and @tape.has_the_show_of(old @tape)
    and identical(@tape.shown.motion, old @tape.shown.motion)
  claim if who == old @tape.shown.chosen {
    @tape.shown.experiment == old @tape.shown.experiment
  } else {
    @tape.shown.experiment is none
  }

  claim follows_a_setting(@tape, old @tape, who == old @tape.shown.chosen)

  change(who == @tape.shown.chosen, :does_nothing, (edit scene) => scene.choose(who))
}

pub fn set_grip(grip: Grip) {
  claim identical(@tape.grip(), grip) and @tape.shows_only_a_new_grip(old @tape)
  spec is_same = grip is not :led(_) and grip == (old @tape).grip()
  claim follows_a_setting(@tape, old @tape, is_same)
  claim @tape.is_looking_back() or @tape.shown.experiment is none

  // Her own hand always takes over from a replay, even where that has it in the same place.
  is_repeated = grip is not :led(_) and grip == @tape.grip()
  change(is_repeated, :ends_the_experiment, (edit scene) => scene.set_grip(grip))
}

// Her own hand needs real time.
pub fn lead(target: F64) {
  claim @tape.grip() is :led(_) and @tape.shows_only_a_new_grip(old @tape)
  claim @speed == :normal and not @is_paused and not @tape.is_looking_back()

  set_grip(:led(target))
  play_at_normal()
}

pub fn set_length(knot: Knot, length: Length) {
  claim @tape.length_at(knot) == length
  claim @tape.shows_only_a_new_length(old @tape, knot)
    and identical(@tape.shown.motion, old @tape.shown.motion)
  spec is_same = length == (old @tape).length_at(knot)
  claim follows_a_setting(@tape, old @tape, is_same)
  claim if is_same { identical(@tape, old @tape) } else { @tape.shown.experiment is none }

  is_repeated = length == @tape.length_at(knot)
  change(is_repeated, :does_nothing, (edit scene) => scene.set_length(knot, length))
}

pub fn set_tension(tension: Tension) {
  claim @tape.shown.show.cord.tension == tension
    and @tape.shown.show.differs_only_in_tension(old @tape.shown.show)
  claim follows_a_setting(@tape, old @tape, tension == old @tape.shown.show.cord.tension)
  claim @tape.is_looking_back() or @tape.shown.experiment is none

  is_repeated = tension == @tape.shown.show.cord.tension
  change(is_repeated, :ends_the_experiment, (edit scene) => scene.set_tension(tension))
}

pub fn wake_chosen() {
  spec was = old @tape.shown
  spec is_asleep = was.show.mind_of(was.chosen).is_asleep()
  claim if is_asleep {
    @tape.shown.show.is_at_rest(was.chosen)
      and @tape.shown.show.differs_only_in_person(was.show, was.chosen)
      and @tape.shown.experiment is none
      and @tape.shown.chosen == was.chosen
  } else {
    identical(@tape, old @tape)
  }

  claim follows_a_setting(@tape, old @tape, not is_asleep)
  claim @speed == old @speed and @is_paused == old @is_paused

  is_awake = not @tape.shown.show.mind_of(@tape.shown.chosen).is_asleep()
  change(is_awake, :does_nothing, (edit scene) => scene.wake_chosen())
}

pub fn wake_everyone() {
  claim @tape.shown.show.has_settings_of(old @tape.shown.show)
  claim every who: Volunteer { @tape.shown.show.mind_of(who).streak == 0 }
  claim @tape.past.is_empty() and @speed == old @speed and @is_paused == old @is_paused

  var scene = @tape.shown
  scene.wake_everyone()
  @tape = Tape(scene)
}

pub fn start_over() {
  claim @tape.past.is_empty() and @speed == :normal and not @is_paused

  @tape = Tape(Scene())
  play_at_normal()
}

pub fn begin(next: Experiment) {
  claim @tape.past.is_empty() and @speed == old @speed and @is_paused == old @is_paused

  var scene = @tape.shown
  scene.begin(next)
  @tape = Tape(scene)
}
