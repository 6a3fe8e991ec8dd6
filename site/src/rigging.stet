// Drawings of the cord and the watches.
import ./flow { Current }
import ./layout { Hanging, Layout, Point, case_radius, cord_top, units_a_centimeter }
import ./mind { wide_swing }

const spark_speed = 70.0

pub view Rope(plan: Layout, hangings: [Hanging]) {
  live knots = hangings.map(hanging => hanging.pivot.text()).join(" ")
  live points = "0 {cord_top} {@knots} {plan.width} {cord_top}"

  <polyline class="rope" points={@points}/>
  <polyline class="twist" points={@points}/>
}

// Sparks run along each stretch of the cord, in the direction that motion is passing through it.
pub view Sparks(hangings: [Hanging], currents: [Current]) {
  for stretch, current in currents key stretch {
    <polyline
      id="sparks-{stretch}"
      class="sparks"
      points="{hangings[stretch].pivot.text()} {hangings[stretch + 1].pivot.text()}"
      opacity={min(current.strength().abs() * 2.0, 1.0).to_fixed(2)}
      stroke-dashoffset={(-current.travel * spark_speed).to_fixed(1)}
    />
  }
}

// It's drawn hanging straight down from the origin, and then turned.
pub view PocketWatch(hanging: Hanging, size: F64, color: Literal, ...g) {
  live degrees = (-hanging.angle).to_degrees().to_fixed(1)

  <g transform="translate({hanging.pivot.text()}) rotate({@degrees})" ...>
    <line class="thread" y2={hanging.drop}/>
    <line class="links" y2={hanging.drop}/>
    <circle class="knot" r="4.5"/>
    <g class="watch" transform="translate(0 {hanging.drop}) scale({size})">
      <circle class="bow" cy="-19" r="3.5"/>
      <circle class="case" r={case_radius} fill={color}/>
      <circle class="dial" r="11.5"/>
      <circle class="hours" r="9.3" pathLength="12"/>
      <path class="hands" d="M -4 -3.5 L 0 0 L 6 -4.5"/>
    </g>
  </g>
}

// The two marks that the middle of a watch has to pass for its swing to be wide.
pub view WideMarks(pivot: Point, drop: F64) {
  live degrees = (wide_swing * units_a_centimeter / drop).to_degrees()

  for side in [-1, 1] {
    <line
      class="mark"
      y1={drop - 7.0}
      y2={drop + 7.0}
      transform="translate({pivot.text()}) rotate({F64(side) * @degrees})"
    />
  }
}
