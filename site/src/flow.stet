// Follows the motion as it travels, for the sparks on the cord and for the chart of the last
// minute.
import ./chain
import ./cord { Cord, knots, middle, weight }
import ./watch { tick, ticks_a_second }

// Stretch i of the cord runs from knot i to the next one.
pub const stretches = knots - 1

// There's a sample for each second, which is as long as the longest chain takes over a swing.
const history_size = 60

// About the power that a matching watch draws from a steady sway.
const strong_power = 50.0

// `power` flows to the right. It's averaged over a second, since it ebbs within each swing.
// `travel` is how far the sparks have been carried, in seconds at their top speed.
pub data Current { power: F64 = 0.0, travel: F64 = 0.0 }

// From -1, for a strong flow to the left, to 1.
pub fn Current.strength(self) -> F64 { (@power / strong_power).tanh() }

// `widths` has how far each watch got in each second, oldest first, and `farthest` is this
// second's.
pub data Flow {
  currents: [Current; stretches] = [Current {}; stretches],
  widths: List<List<F64>> = List.filled(history_size, List.filled(knots, 0.0)),
  farthest: List<F64> = List.filled(knots, 0.0),
  ticks: Int = 0,
}

// Call this once a tick.
pub fn Flow.observe(edit self, cord: Cord) {
  @follow_currents(cord)
  @record_widths(cord)
}

fn Flow.follow_currents(edit self, cord: Cord) {
  gains = gains_of(cord)
  for stretch in 0..stretches {
    // Whatever the watches beyond a stretch gain has come through it.
    power = if stretch < middle { -gains[..stretch + 1].sum() } else { gains[stretch + 1..].sum() }
    edit current = @currents[stretch]
    current.power += (power - current.power) * tick
    current.travel += current.strength() * tick
  }
}

fn Flow.record_widths(edit self, cord: Cord) {
  for knot, watch in cord.watches { @farthest[knot] = max(@farthest[knot], watch.offset.abs()) }
  @ticks += 1
  if @ticks % ticks_a_second == 0 {
    @widths.remove(0)
    @widths.push(replace(edit @farthest, List.filled(knots, 0.0)))
  }
}

// The power that each watch is drawing from the cord.
fn gains_of(cord: Cord) -> List<F64> {
  tugs = cord.tugs()
  List.filled_by(knots, knot => {
    watch = cord.watches[knot]
    weight(knot) * chain.pace(watch.length) * tugs[knot] * watch.speed
  })
}
