// The top of the page, with the buttons that give a fresh stage.
import icons { Icon }
import ./experiments { Experiment }
import ./theater

pub view Header() {
  <header>
    <h1>"The Hypnotist’s Watches"</h1>
    <p>"Sway one watch, and see who nods off."</p>
    <Experiments/>
  </header>
}

view Experiments() {
  <div class="experiments" role="group" aria-label="Experiments">
    <small>"Try"</small>
    for experiment in Experiment.all {
      <button
        class="small"
        aria-pressed={theater.experiment == experiment}
        on.click={theater.begin(experiment)}
      >
        {experiment.title}
      </button>
    }
    <button class="small ghost" on.click={theater.start_over()}>
      <Icon name={icons.rotate_ccw}/>"Start over"
    </button>
  </div>
}
