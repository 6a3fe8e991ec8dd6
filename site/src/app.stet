// The Hypnotist's Watches: sway one watch, and see which of a dozen others answers.
import ./controls { Controls, Experiments }
import ./experiments
import ./explanation { Explanation }
import ./history { History }
import ./layout { Layout }
import ./report
import ./stage { Stage }
import ./strip { Strip }
import ./theater

var plan = plan_for_window()

live invitation = "Can you put {theater.chosen.title} to sleep? Drag the gold watch to and fro, in time with the ring."

live caption = match theater.experiment {
  some(experiment) => experiments.caption(experiment)
  none => report.headline(theater.nods) else @invitation
}

fn plan_for_window() -> Layout {
  if Window.size().0 < 700 { :narrow } else { :wide }
}

task follow_window {
  loop {
    await Window.wait_for(["resize"])
    @plan = plan_for_window()
  }
}

view Page() {
  <main>
    <header>
      <h1>"The Hypnotist’s Watches"</h1>
      <p>"Sway one watch, and see who nods off."</p>
      <Experiments/>
    </header>
    <div class="theater">
      <p id="caption" role="status">{@caption}</p>
      <Stage plan={@plan}/>
      <Strip plan={@plan}/>
    </div>
    <aside>
      <Controls/>
      <History/>
    </aside>
    <Explanation/>
  </main>
}
