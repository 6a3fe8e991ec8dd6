// The student's hand, and its record of where it has lately been.
import ./chain { Rhythm }
import ./watch { reach, tick, ticks_a_second }

// "Recent" means the last eight seconds.
pub const recent_seconds = 8
pub const samples_a_second = 20
pub const trace_size = recent_seconds * samples_a_second

// The hand's offsets, oldest first.
pub type Trace = [F64; trace_size]

// How far a steady sway goes to each side, in centimeters.
pub const steady_width = 14.0

// The share of the way to its target that the hand covers in a tick.
const eagerness = 0.08

pub type Grip =
  | open
  | led(target: F64)
  | steady(rhythm: Rhythm)
  | mixed(stronger: Rhythm, weaker: Rhythm)

// `phase` is how far a steady sway has got, in radians, so that a new rhythm carries on smoothly.
pub data Hand {
  grip: Grip = :open,
  offset: F64 = 0.0,
  phase: F64 = 0.0,
  trace: Trace = [0.0; trace_size],
  ticks: Int = 0,
}

// Where the hand has the watch, or none if it has let go.
pub fn Hand.held_at(self) -> F64? {
  if @grip is :open { none } else { @offset }
}

// An open hand stays where it is, so that the trace has no movement that nobody made.
fn Hand.target(self) -> F64 {
  match @grip {
    :open => @offset
    :led(target) => target.clamp(-reach, reach)
    :steady(_) => steady_width * @phase.sin()
    :mixed(stronger, weaker) => {
      12.0 * @phase.sin() + 9.0 * (@phase * F64(weaker) / F64(stronger)).sin()
    }
  }
}

pub fn Hand.step(edit self) {
  if @grip is :steady(rhythm) | :mixed(rhythm, _) { @phase += chain.pace_of_rhythm(rhythm) * tick }
  @offset += (@target() - @offset) * eagerness
  @ticks += 1
  if @ticks % (ticks_a_second / samples_a_second) == 0 { @record() }
}

fn Hand.record(edit self) {
  for i in 1..trace_size { @trace[i - 1] = @trace[i] }
  @trace[trace_size - 1] = @offset
}
