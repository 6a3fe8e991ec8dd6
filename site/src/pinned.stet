// The stage and what stays in view with it on a phone. On a wider screen, each part takes its own
// place in the grid of app.css.
import ./cast { Volunteer }
import ./chain { Rhythm }
import ./layout { Layout }
import ./looks
import ./stage { Stage }
import ./theater
import ./transport { Transport }

pub view Pinned(plan: Layout) {
  <div class="pinned">
    <Stage plan={plan}/>
    <Transport/>
    <Prediction/>
    <Warning/>
  </div>
}

view Prediction() {
  <p id="prediction">
    match theater.predicted {
      :too_faint => "Her hand has no rhythm, so nobody is predicted."
      :drifting => "Her hand is only drifting, so nobody is predicted."
      :matched(who, rhythm) => <Verdict who={who} rhythm={rhythm}/>
    }
  </p>
}

view Verdict(who: Volunteer, rhythm: Rhythm) {
  live own = chain.rhythm(theater.show.watch_of(who).length)

  "Predicted sleeper: "
  <strong style.color={looks.of(who).color}>{who.title}</strong>
  if theater.show.mind_of(who).is_asleep() {
    " (already asleep)"
  } else if (rhythm - @own).abs() > @own / 10 {
    " (a long shot)"
  }
  ". The strongest rhythm is {rhythm}, and the nearest chain prefers {@own}."
}

// On a wide screen this takes the place of the note under Time.
view Warning() {
  <small id="looking-back" role="status">
    if theater.tape.is_looking_back() { "Looking back. A change here replaces what came after." }
  </small>
}
