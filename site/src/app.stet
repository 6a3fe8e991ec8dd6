// The Hypnotist's Watches: sway one watch, and see which of a dozen others answers.
import ./controls { Controls }
import ./layout { Layout }
import ./stage { Stage }
import ./strip { Strip }

var plan = plan_for_window()

fn plan_for_window() -> Layout {
  if Window.size().0 < 700 { :narrow } else { :wide }
}

task follow_window {
  loop {
    await Window.wait_for(["resize"])
    @plan = plan_for_window()
  }
}

view Page() {
  <main>
    <header>
      <h1>"The Hypnotist’s Watches"</h1>
      <p>"Sway one watch, and see which of the others answers."</p>
    </header>
    <div class="theater">
      <Stage plan={@plan}/>
      <Strip plan={@plan}/>
    </div>
    <aside>
      <Controls/>
    </aside>
  </main>
}
