// The student's hand, and its record of where it has lately been.
import ./chain { Rhythm }
import ./watch { reach, tick, ticks_a_second }

// "Recent" means the last eight seconds.
pub const recent_seconds = 8
pub const samples_a_second = 20
pub const trace_size = recent_seconds * samples_a_second
const ticks_a_sample = ticks_a_second / samples_a_second

// The hand's offsets, oldest first.
pub type Trace = [F64; trace_size]

// How far a steady sway goes to each side, in centimeters.
pub const steady_width = 14.0

// The share of the way to its target that the hand covers in a tick.
const eagerness = 0.08

pub type Grip =
  | open
  | led(target: F64)
  | steady(rhythm: Rhythm)
  | mixed(stronger: Rhythm, weaker: Rhythm)

// `phase` is how far a steady sway has got, in radians, so that a new rhythm carries on smoothly.
// `path` is where the hand was after each tick so far. It's only for proofs, and isn't stored.
pub type Hand {
  pub grip: Grip = :open,
  pub offset: F64 = 0.0,
  phase: F64 = 0.0,
  pub readonly trace: Trace = [0.0; trace_size],
  ticks: Int = 0,
  pub readonly path: ProofOnly<List<F64>> = proof_only([]),
}
  claim @ticks == @path.size
  // The trace holds just the last eight seconds of the path, evenly sampled and oldest first.
  claim every i in 0..trace_size {
    latest = @ticks - @ticks % ticks_a_sample
    identical(
      @trace[i],
      offset_after(@path, latest - 8 * ticks_a_second + (i + 1) * ticks_a_sample),
    )
  }

// Before its first tick, a hand counts as having rested in the middle.
spec fn offset_after(path: [F64], ticks: Int) -> F64 { path.get(ticks - 1) else 0.0 }

pub fn Hand.new() -> Hand {
  claim result.grip is :open and result.offset == 0.0 and result.path.is_empty()

  Hand {}
}

// Where the hand has the watch, or none if it has let go.
pub fn Hand.held_at(self) -> F64? {
  if @grip is :open { none } else { @offset }
}

// An open hand stays where it is, so that the trace has no movement that nobody made.
fn Hand.target(self) -> F64 {
  match @grip {
    :open => @offset
    :led(target) => target.clamp(-reach, reach)
    :steady(_) => steady_width * @phase.sin()
    :mixed(stronger, weaker) => {
      12.0 * @phase.sin() + 9.0 * (@phase * F64(weaker) / F64(stronger)).sin()
    }
  }
}

pub fn Hand.step(edit self) {
  claim identical(@path, old @path + [@offset])
  claim identical(@grip, old @grip)

  if @grip is :steady(rhythm) | :mixed(rhythm, _) { @phase += chain.pace_of_rhythm(rhythm) * tick }
  @offset += (@target() - @offset) * eagerness
  @ticks += 1
  @path = proof_only(@path + [@offset])
  if @ticks % ticks_a_sample == 0 { record(edit @trace, @offset) }
}

fn record(edit trace: Trace, offset: F64) {
  for i in 1..trace_size { trace[i - 1] = trace[i] }
  trace[trace_size - 1] = offset
}
