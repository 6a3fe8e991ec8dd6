// One moment of the show, with all that the page needs to draw it and to carry on from it.
import ./cast { Volunteer }
import ./chain { Length, Rhythm }
import ./cord { Knot, Tension }
import ./experiments { Experiment }
import ./flow { Flow }
import ./hand { Grip }
import ./show { Show }
import ./watch { tick }

pub type Scene {
  pub readonly show: Show,
  pub readonly motion: Flow = Flow {},

  // This is who she's aiming for, and whose chain the controls change.
  pub readonly chosen: Volunteer = :edith,

  // The rhythm of her latest steady sway.
  pub readonly tempo: Rhythm = 80,

  // An experiment lasts until she changes something, since its caption may then be untrue.
  pub readonly experiment: Experiment? = none,

  // How far the guiding ring has got through its cycle, in radians.
  pub readonly guide_phase: F64 = 0.0,
}
  // Every nod in an experiment counts as meant, so none may run while she's aiming for anyone else.
  claim if @experiment is some(current) { @chosen == current.subject }

pub fn Scene.new() -> Scene { Scene { show: Show() } }

pub fn Scene.step(edit self) {
  // A scene's tick is one tick of its show.
  claim @show.has_settings_of(old @show)
  claim identical(@show.hand.path, (old @show).hand.path + [@show.hand.offset])
  claim every who: Volunteer {
    offset = @show.cord.watches[who.knot].offset
    identical(@show.mind_of(who), (old @show).mind_of(who).following(offset))
  }

  // A nod is judged by her aim, unless an experiment is running.
  claim every i in (old @show).nods.size..@show.nods.size {
    nod = @show.nods[i]
    nod.aim == if @experiment is none { @chosen } else { nod.who }
  }

  @show.step(aim: if @experiment is none { @chosen } else { none })
  @motion.observe(@show.cord)
  @guide_phase += chain.pace(@show.watch_of(@chosen).length) * tick
}

pub fn Scene.choose(edit self, who: Volunteer) {
  if who != @chosen { @experiment = none }
  @chosen = who
}

pub fn Scene.set_grip(edit self, grip: Grip) {
  if grip is :steady(rhythm) { @tempo = rhythm }
  @show.set_grip(grip)
  @experiment = none
}

pub fn Scene.set_length(edit self, knot: Knot, length: Length) {
  if length != @show.cord.watches[knot].length { @experiment = none }
  @show.set_length(knot, length)
}

pub fn Scene.set_tension(edit self, tension: Tension) {
  @show.set_tension(tension)
  @experiment = none
}

pub fn Scene.wake(edit self) {
  @show.wake()
  @motion = Flow {}
  @experiment = none
}

pub fn Scene.begin(edit self, next: Experiment) {
  @wake()
  @show = experiments.set_up(next)
  if @show.hand.grip is :steady(rhythm) { @tempo = rhythm }
  @chosen = next.subject
  @experiment = next
}
