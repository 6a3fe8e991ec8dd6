// The slider that goes back over the last two minutes.
import ./looks
import ./playback
import ./plot
import ./report
import ./slider { Slider }
import ./theater
import ./timing { seconds, tenth_after }

// This share of the slider, in percent, is room for a mark on the narrowest screen.
const mark_gap = 6.0

// These are the tape's, so a nod keeps its mark while she looks at a time before it, and after its
// sleeper is woken.
live marks = theater.tape.marks

pub view Timeline() {
  live first = theater.tape.first_tenth
  live last = theater.tape.last_tenth()
  live is_looking_back = theater.tape.is_looking_back()

  // The right end is kept for the present, so that she can always slide to it.
  live thumb = if @is_looking_back { min(theater.clock, @last - 1) } else { @last }

  <div class="timeline">
    <Marks first={@first} last={@last}/>
    <Slider
      aria-label="Time"
      aria-valuetext={timing.text(theater.clock)}
      min={seconds(@first)}
      max={seconds(@last)}
      steps_a_unit={10.0}
      level={@thumb}
      disabled={@first == @last and not @is_looking_back}
      on.slide={playback.go_to(value)}
    />
  </div>
  <small class="note">
    if not @is_looking_back { "Time, for up to two minutes back" }
  </small>
}

// Marks that would cover each other stand side by side, and each one's stem points to its time.
view Marks(first: Int, last: Int) {
  live places = @marks.map(nod => percent_along(tenth_after(nod.time), first, last))
  live heads = plot.spread(@places, mark_gap, 100.0)

  <svg id="nods" role="img" aria-label="Nods on the slider: {report.names_and_times(@marks)}">
    for i, nod in @marks key i {
      head = "{@heads[i].to_fixed(2)}%"
      <g class="nod nod-{nod.who.name}" style.color={looks.of(nod.who).color}>
        <line x1={head} y1="14" x2="{@places[i].to_fixed(2)}%" y2="24"/>
        <circle cx={head} cy="8" r="7.5"/>
        <text x={head} y="11.8">{nod.who.title.first_bytes(1)}</text>
      </g>
    }
  </svg>
}

// A nod in the tenth that's under way is at the right end, which is the present.
fn percent_along(tenth: Int, first: Int, last: Int) -> F64 {
  if tenth >= last { 100.0 } else { 100.0 * F64(tenth - first) / F64(last - first) }
}
