// The page's state: the show that's running, and the ways to change it.
import ./cast { Volunteer }
import ./chain { Length, Rhythm }
import ./cord { Knot, Tension }
import ./experiments { Experiment }
import ./flow { Flow }
import ./hand { Grip }
import ./prediction { predict }
import ./show { Show }
import ./spectrum { analyze }
import ./watch { tick }

// A hidden tab gets no frames, so a longer gap than this many seconds counts as a pause.
const longest_frame = 0.25

const first_choice = Volunteer.edith
const first_tempo: Rhythm = 80

// Only the page's first show comes from here, so that a claim can say who may start another.
fn opening_show() -> Show { Show() }

pub var running = opening_show()
pub var motion = Flow {}

// This is who she's aiming for, and whose chain the controls change.
pub var chosen = first_choice

// The rhythm of her latest steady sway.
pub var tempo = first_tempo

// An experiment lasts until she changes something, since its caption may then be untrue.
pub var experiment: Experiment? = none

// Every nod in an experiment counts as meant, so none may run while she's aiming for anyone else.
tested claim if @experiment is some(current) { @chosen == current.subject }

// How far the guiding ring has got through its cycle, in radians.
pub var guide_phase = 0.0

pub live chosen_length = @running.watch_of(@chosen).length
pub live is_holding = @running.hand.grip is not :open
pub live nods = @running.nods

// The trace changes less often than the show, so naming it saves analyzing it on every frame.
pub live trace = @running.hand.trace
pub live rhythms = analyze(@trace)
pub live predicted = predict(@rhythms, @running.cord)

task keep_time {
  var last_frame = await Window.next_frame(), owed = 0.0
  loop {
    now = await Window.next_frame()
    owed += min((now - last_frame) / 1000.0, longest_frame)
    last_frame = now
    while owed >= tick {
      owed -= tick
      step()
    }
  }
}

fn step() {
  // The page's tick is one tick of the show that was running.
  claim @running.has_settings_of(old @running)
  claim identical(@running.hand.path, (old @running).hand.path + [@running.hand.offset])
  claim every who: Volunteer {
    offset = @running.cord.watches[who.knot].offset
    identical(@running.mind_of(who), (old @running).mind_of(who).following(offset))
  }

  // A nod is judged by her aim, unless an experiment is running.
  claim every i in (old @running).nods.size..@running.nods.size {
    nod = @running.nods[i]
    nod.aim == if @experiment is none { @chosen } else { nod.who }
  }

  @running.step(aim: if @experiment is none { @chosen } else { none })
  @motion.observe(@running.cord)
  @guide_phase += chain.pace(@chosen_length) * tick
}

pub fn choose(who: Volunteer) {
  claim @chosen == who and identical(@running, old @running) and identical(@motion, old @motion)
  claim if who == old @chosen { @experiment == old @experiment } else { @experiment is none }

  if who != @chosen { @experiment = none }
  @chosen = who
}

pub fn set_grip(grip: Grip) {
  claim identical(@running.hand.grip, grip) and @running.differs_only_in_grip(old @running)

  if grip is :steady(rhythm) { @tempo = rhythm }
  @running.set_grip(grip)
  @experiment = none
}

pub fn set_length(knot: Knot, length: Length) {
  claim @running.cord.watches[knot].length == length
  claim @running.differs_only_in_chain(old @running, knot) and identical(@motion, old @motion)

  if length != @running.cord.watches[knot].length { @experiment = none }
  @running.set_length(knot, length)
}

pub fn set_tension(tension: Tension) {
  claim @running.cord.tension == tension and @running.differs_only_in_tension(old @running)

  @running.set_tension(tension)
  @experiment = none
}

pub fn wake() {
  claim @running.has_settings_of(old @running)
  claim every who: Volunteer { @running.mind_of(who).streak == 0 }

  @running.wake()
  @motion = Flow {}
  @experiment = none
}

pub fn start_over() {
  wake()
  @running = Show()
  @chosen = first_choice
  @tempo = first_tempo
}

pub fn begin(next: Experiment) {
  wake()
  @running = experiments.set_up(next)
  if @running.hand.grip is :steady(rhythm) { @tempo = rhythm }
  @chosen = next.subject
  @experiment = next
}
