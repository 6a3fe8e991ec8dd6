// The strip under the stage, which breaks the hand's movement into rhythms.
import ./cast { Volunteer }
import ./chain { fastest, slowest }
import ./hand { recent_seconds }
import ./layout { Layout, Point }
import ./looks
import ./plot { along_strip, band_end, band_start }
import ./spectrum { Spectrum, Wave }
import ./theater

const height = 142.0
const baseline = 122.0
const tallest = 78.0

// A rhythm this many centimeters wide fills the chart. A wider one shrinks the chart to fit.
const full_width = 14.0

pub view Strip(plan: Layout) {
  live peaks = theater.rhythms.peaks()
  live main_peaks: List<Wave> = @peaks[..min(@peaks.size, 2)]

  <section aria-label="The rhythms in her hand">
    <div class="movement">
      <h2>"Her hand’s last {recent_seconds} seconds"</h2>
      <Movement peaks={@main_peaks} width={if plan == :wide { 240.0 } else { 370.0 }}/>
    </div>
    <div>
      <h2>
        "The rhythms in her hand " <small>"in swings a minute, with a pin for each chain"</small>
      </h2>
      <Rhythms peaks={@main_peaks} width={if plan == :wide { 640.0 } else { 370.0 }}/>
    </div>
  </section>
}

// The hand's trace, and under it the two strongest of the plain waves that add up to it.
view Movement(peaks: [Wave], width: F64) {
  live span = width - 38.0

  <svg
    viewBox="0 0 {width} {height}"
    role="img"
    aria-label="The hand’s movement, and its main waves"
  >
    <g transform="translate(36 33)">
      <text class="row-name" x="-6" y="4">"hand"</text>
      <polyline class="trace" points={plot.line(theater.trace, @span, 1.35)}/>
    </g>
    for rank, wave in peaks key rank {
      <g class="wave rank-{rank}" transform="translate(36 {87 + rank * 37})">
        <text class="row-name" x="-6" y="4">"{wave.rhythm}"</text>
        <polyline points={plot.line(wave.trace(), @span, 0.8)}/>
      </g>
    }
  </svg>
}

view Rhythms(peaks: [Wave], width: F64) {
  live scale = tallest / max(peaks.first()?.width else 0.0, full_width)

  <svg
    id="rhythms"
    viewBox="0 0 {width} {height}"
    role="img"
    aria-label="The strength of each rhythm"
  >
    <Axis width={width}/>
    <polygon class="strengths" points={outline(theater.rhythms, width, @scale)}/>
    <Pins width={width}/>
    for rank, wave in peaks key rank {
      top = Point { x: along_strip(F64(wave.rhythm)) * width, y: baseline - wave.width * @scale }
      <g class="peak rank-{rank}" transform="translate({top.text()})">
        <circle r="3.5"/>
        <text y="-8">"{wave.rhythm}"</text>
      </g>
    }
  </svg>
}

fn outline(rhythms: Spectrum, width: F64, scale: F64) -> Text {
  var points = "{width} {baseline} 0 {baseline}"
  for rhythm in slowest..=fastest {
    y = baseline - rhythms.wave(rhythm).width * scale
    points.add(" {Point { x: along_strip(F64(rhythm)) * width, y }.text()}")
  }

  points
}

view Axis(width: F64) {
  live left = along_strip(band_start) * width

  <rect
    class="band"
    x={@left}
    width={along_strip(band_end) * width - @left}
    height={baseline}
    rx="4"
  />
  <path class="axis" d="M 0 {baseline} H {width}"/>
  for rhythm in [40, 60, 70, 80, 90, 100, 120, 140, 300, 900] {
    x = along_strip(F64(rhythm)) * width
    <path class="axis" d="M {x} {baseline} v 4"/>
    <text class="tick" x={x} y={height - 3.0}>"{rhythm}"</text>
  }
}

// Pins that would cover each other are stacked, and a tall stack is squeezed to fit. The predicted
// one goes at the top, which no peak's label reaches, and is drawn in front.
view Pins(width: F64) {
  live sleeper = theater.predicted.sleeper()
  live front_to_back = Volunteer.all.sorted_by(who => who != @sleeper)
  live places = @front_to_back.map(who => {
    along_strip(chain.swings_a_minute(theater.show.watch_of(who).length)) * width
  })

  live rows = plot.rows(@places, 16.0)
  live row_height = min(17.0, 100.0 / F64(max(@rows.max() else 0, 1)))
  live levels = @rows.map(row => 12.0 + F64(row) * @row_height)

  // The stems go behind all the pins, so that none crosses a letter.
  for i, who in @front_to_back key who {
    <path
      class="stem"
      class.bold={who == @sleeper}
      stroke={looks.of(who).color}
      d="M {@places[i]} {@levels[i]} V {baseline}"
    />
  }
  for i, who in reverse @front_to_back key who {
    <Pin who={who} x={@places[i]} y={@levels[i]}/>
  }
}

view Pin(who: Volunteer, x: F64, y: F64) {
  <g
    id="pin-{who.name}"
    class="pin"
    class.predicted={theater.predicted.sleeper() == who}
    style.color={looks.of(who).color}
  >
    <circle cx={x} cy={y} r="8.5"/>
    <text x={x} y={y + 4.0}>{who.title.first_bytes(1)}</text>
  </g>
}
