// One moment of the show, with all that the page needs to draw it and to carry on from it.
import ./cast { Volunteer }
import ./chain { Length, Rhythm }
import ./cord { Knot, Tension }
import ./experiments { Experiment }
import ./flow { Flow }
import ./hand { Grip }
import ./show { Show }
import ./watch { tick }

pub type Scene {
  pub readonly show: Show,
  pub readonly motion: Flow = Flow {},

  // This is who she's aiming for, and whose chain the controls change.
  pub readonly chosen: Volunteer = :edith,

  // The rhythm of her latest steady sway.
  pub readonly tempo: Rhythm = 80,

  // An experiment lasts until she changes something, since its caption may then be untrue.
  pub readonly experiment: Experiment? = none,

  // How far the guiding ring has got through its cycle, in radians.
  pub readonly guide_phase: F64 = 0.0,

  // The clock counts the show's ticks. It waits until she takes hold, or an experiment starts.
  pub readonly time: Int = 0,
  pub readonly is_waiting: Bool = true,
}
  // Every nod in an experiment counts as meant, so none may run while she's aiming for anyone else.
  claim if @experiment is some(current) { @chosen == current.subject }
  claim @time >= 0 and if @is_waiting { @time == 0 and @show.hand.grip is :open }
  // Her changes take no time.
  claim every method except [step, wake_everyone, begin] { @time == old @time }

pub fn Scene.new() -> Scene { Scene { show: Show() } }

// Her settings, her aim and her hold are as they were, and whoever was asleep still is.
pub spec fn Scene.carries_on_from(self, earlier: Scene) -> Bool {
  @show.has_settings_of(earlier.show)
    and identical(@show.hand.grip, earlier.show.hand.grip)
    and @chosen == earlier.chosen
    and @experiment == earlier.experiment
    and earlier.show.sleepers.is_prefix_of(@show.sleepers)
}

// While the clock waits, the ring goes on inviting her and nothing else moves.
pub fn Scene.move_ring(edit self) {
  claim identical(self, Scene { ..old self, guide_phase: @guide_phase })

  @guide_phase += chain.pace(@show.watch_of(@chosen).length) * tick
}

pub fn Scene.step(edit self) {
  proved require not @is_waiting

  // A tick of the clock is one tick of the show.
  claim @time == old @time + 1 and not @is_waiting
  claim @carries_on_from(old self)
  claim identical(@show.hand.path, (old @show).hand.path + [@show.hand.offset])
  claim every who: Volunteer {
    offset = @show.cord.watches[who.knot].offset
    identical(@show.mind_of(who), (old @show).mind_of(who).following(offset))
  }

  // A nod is judged by her aim, unless an experiment is running.
  claim every i in (old @show).sleepers.size..@show.sleepers.size {
    nod = @show.sleepers[i]
    nod.time == @time and nod.aim == if @experiment is none { @chosen } else { nod.who }
  }

  @time += 1
  @show.step(aim: if @experiment is none { @chosen } else { none }, time: @time)
  @motion.observe(@show.cord)
  @move_ring()
}

// Each of her changes ends an experiment. It's theater.stet that decides what counts as a change.
pub fn Scene.choose(edit self, who: Volunteer) {
  @chosen = who
  @experiment = none
}

pub fn Scene.set_grip(edit self, grip: Grip) {
  claim @is_waiting == (old @is_waiting and grip is :open)

  if grip is not :open { @is_waiting = false }
  if grip is :steady(rhythm) { @tempo = rhythm }
  @show.set_grip(grip)
  @experiment = none
}

pub fn Scene.set_length(edit self, knot: Knot, length: Length) {
  @show.set_length(knot, length)
  @experiment = none
}

pub fn Scene.set_tension(edit self, tension: Tension) {
  @show.set_tension(tension)
  @experiment = none
}

pub fn Scene.wake_chosen(edit self) {
  claim identical(self, Scene { ..old self, show: @show, experiment: none })
  claim @show.is_at_rest(@chosen) and @show.differs_only_in_person(old @show, @chosen)

  @show.wake_one(@chosen)
  @experiment = none
}

pub fn Scene.wake_everyone(edit self) {
  claim @time == 0 and @is_waiting

  @show.wake_everyone()
  @motion = Flow {}
  @experiment = none
  @time = 0
  @is_waiting = true
}

pub fn Scene.begin(edit self, next: Experiment) {
  claim @time == 0 and not @is_waiting

  @wake_everyone()
  @is_waiting = false
  @show = experiments.set_up(next)
  if @show.hand.grip is :steady(rhythm) { @tempo = rhythm }
  @chosen = next.subject
  @experiment = next
}
