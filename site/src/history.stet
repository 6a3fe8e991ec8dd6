// A chart of how widely each watch has swung, on which the motion is seen to pass back and forth.
import ./cast { Volunteer }
import ./cord { Knot, middle }
import ./looks
import ./mind { wide_swing }
import ./plot
import ./theater

const width = 230.0
const baseline = 104.0
const scale = 4.0

// The samples change less often than the rest of the flow.
live widths = theater.motion.widths

pub view History() {
  <section>
    <h2>"Where the motion is"</h2>
    <small class="legend">
      "Each watch’s swing"
      <span id="key-own" class="key">"Hers"</span>
      <span id="key-chosen" class="key" style.color={looks.of(theater.chosen).color}>
        "{theater.chosen.title}’s"
      </span>
    </small>
    <svg
      viewBox="0 0 262 122"
      role="img"
      aria-label="How widely each watch has swung in the last minute"
    >
      <g transform="translate(0 {baseline})">
        <rect y={-baseline} width={width} height={baseline} rx="4"/>
        <path class="wide-line" d="M 0 {-wide_swing * scale} h {width}"/>
        <text x={width + 5.0} y={4.0 - wide_swing * scale}>"wide"</text>
        <text y="15">"a minute ago"</text>
        <text x={width} y="15" text-anchor="end">"now"</text>
        for who in Volunteer.all {
          <polyline
            id="history-{who.name}"
            class.bold={who == theater.chosen}
            stroke={looks.of(who).color}
            points={line(who.knot)}
          />
        }
        <polyline id="history-own" class="bold" points={line(middle)}/>
      </g>
    </svg>
  </section>
}

fn line(knot: Knot) -> Text { plot.line(@widths.map(sample => sample[knot]), width, scale) }
