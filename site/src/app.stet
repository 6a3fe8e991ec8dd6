// The Hypnotist's Watches: sway one watch, and see which of a dozen others answers.
import ./controls { Controls }
import ./dragging
import ./experiments
import ./explanation { Explanation }
import ./header { Header }
import ./history { History }
import ./layout { Layout }
import ./pinned { Pinned }
import ./playback
import ./report
import ./show { Show }
import ./strip { Strip }
import ./tape { Tape }
import ./theater
import ./timeline { Timeline }

// These say which parts of the page may change or reset the show, and cover handlers that are added
// later. The two that change a chain have claims of their own, that they leave the rest alone.
claim never uses Show.set_length except [controls.ChainSlider, dragging.move, header.Experiments]
claim never uses Show.set_tension except [controls.TheCord, header.Experiments]
claim never uses Show.wake_everyone except [controls.Sleepers, header.Experiments]
claim never uses Show.wake_one except [controls.WakeButton]
claim never uses Show.new except [theater.opening_show, header.Experiments]

// Only a fresh start forgets the past, and only a change of hers replaces any of it.
claim never uses Tape.new except [theater.opening_show, controls.Sleepers, header.Experiments]

claim never uses Tape.amend except [
  theater.choose,
  theater.set_grip,
  theater.set_length,
  theater.set_tension,
  theater.wake_chosen,
]

// Stopping the show, changing its speed or going back has to see to any drag of the gold watch
// first.
claim never uses theater.set_paused except [playback.toggle_pause, theater.go_to]
claim never uses theater.set_speed except [playback.set_speed]
claim never uses theater.go_to except [playback.go_to]

var plan = plan_for_window()

live invitation = "Can you put {theater.chosen.title} to sleep? Drag the gold watch to and fro, in time with the ring."

live caption = match theater.experiment {
  some(experiment) => experiments.caption(experiment)
  none => report.headline(theater.sleepers, theater.chosen) else @invitation
}

fn plan_for_window() -> Layout {
  if Window.size().0 < 700 { :narrow } else { :wide }
}

task follow_window {
  loop {
    await Window.wait_for(["resize"])
    @plan = plan_for_window()
  }
}

view Page() {
  <main>
    <Header/>
    <div class="theater">
      <p id="caption" role="status">{@caption}</p>
      <Pinned plan={@plan}/>
      <Timeline/>
      <Strip plan={@plan}/>
    </div>
    <aside>
      <Controls/>
      <History/>
    </aside>
    <Explanation/>
  </main>
}
