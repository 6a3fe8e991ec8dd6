// Ready-made things to try. Each starts from a fresh stage.
import ./cast { Volunteer }
import ./chain
import ./cord { middle }
import ./show { Show }
import ./watch { ticks_a_second }

// `subject` is the volunteer to keep an eye on.
pub table Experiment | title: Str       | subject: Volunteer {
  back_and_forth     | "Back and forth" | :iris
  two_rhythms        | "Two rhythms"    | :hugo
  all_alike          | "All alike"      | :dev
}

pub table caption(experiment: Experiment) -> Str {
  :back_and_forth => "Her chain matches Iris’s. She pulls and lets go, and the two watches trade the motion."
  :two_rhythms    => "This wobble is two rhythms added together. The strip pulls them apart, and so do the watches."
  :all_alike      => "Twelve equal chains, and nobody is safe. Together they drag the cord along, which slows their rhythm."
}

pub fn set_up(experiment: Experiment) -> Show {
  var show = Show()
  match experiment {
    :back_and_forth => pull_and_release(edit show)
    :two_rhythms => show.set_grip(:mixed(first_rhythm(:hugo), first_rhythm(:greta)))
    :all_alike => sway_a_crowd(edit show)
  }

  show
}

fn first_rhythm(who: Volunteer) -> chain.Rhythm { chain.rhythm(who.first_length) }

// The other short chains are let out, so that the twins keep the motion to themselves.
fn pull_and_release(edit show: Show) {
  for who in Volunteer.all {
    if who.first_length < 40 { show.set_length(who.knot, who.first_length * 5 / 2) }
  }

  show.set_length(middle, 20)
  show.set_length(Volunteer.iris.knot, 20)
  show.set_tension(2)
  show.set_grip(:led(13.0))
  for _ in 0..ticks_a_second / 2 { show.step() }
  show.set_grip(:open)
}

// One of these chains would prefer 100 swings a minute, but twelve in step prefer 93.
fn sway_a_crowd(edit show: Show) {
  for who in Volunteer.all { show.set_length(who.knot, 36) }
  show.set_grip(:steady(93))
}
