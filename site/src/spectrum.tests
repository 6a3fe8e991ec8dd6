import ./hand { Hand }
import ./watch { ticks_a_second }

fn trace_of(offset_at: fn(F64) -> F64) -> Trace {
  var trace = [0.0; trace_size]
  for i in 0..trace_size { trace[i] = offset_at(F64(i) / 20.0) }
  trace
}

// At 60 swings a minute, half a cycle takes a second.
fn sway(rhythm: Int, seconds: F64) -> F64 { (pi * seconds * F64(rhythm) / 60.0).sin() }

fn keep_up(edit mover: Hand, grip: hand.Grip, seconds: Int) {
  mover.grip = grip
  for _ in 0..seconds * ticks_a_second { mover.step() }
}

type Tempo = Int where 50 <= it <= 500

test "a plain sway is found at its own rhythm and width" (tempo: Tempo, delay: u8, lean: i8) {
  spectrum = analyze(trace_of(t => 8.0 * sway(tempo, t + F64(delay) / 100.0) + F64(lean) / 10.0))
  expect spectrum.strongest() == tempo
  expect spectrum.wave(tempo).width.is_near(8.0, 0.05)
  expect spectrum.peaks().size == 1
}

// Nearer to 1200 there's barely a sample for each swing, and the rhythms blur together.
test "every rhythm from 30 to 1140 is found" {
  for rhythm in 30..=1140 {
    expect analyze(trace_of(t => 8.0 * sway(rhythm, t))).strongest() == rhythm
  }
}

test "two rhythms come apart, and add up to the movement again" {
  trace = trace_of(t => 5.0 * sway(70, t) + 9.0 * sway(125, t + 0.3))
  [stronger, weaker] = analyze(trace).peaks() else panic("there should be two peaks")
  expect (stronger.rhythm, weaker.rhythm) == (125, 70)
  (first, second) = (stronger.trace(), weaker.trace())
  for i, offset in trace { expect (first[i] + second[i] - offset).abs() < 0.2 }
}

test "a jerk from side to side also has three times its rhythm, a third as strong" {
  peaks = analyze(trace_of(t => F64(9.0).copysign(sway(60, t + 0.025)))).peaks()
  expect (peaks[0].rhythm, peaks[1].rhythm) == (60, 180)
  expect (peaks[0].width / peaks[1].width - 3.0).abs() < 0.1
}

test "a still hand has no rhythm, wherever it's held, and nor has a tremor" {
  expect analyze(trace_of(_ => 0.0)).strongest() is none
  expect analyze(trace_of(_ => 20.0)).strongest() is none
  expect analyze(trace_of(t => 0.9 * sway(90, t))).strongest() is none
}

test "a rhythm starts to count at a centimeter" {
  expect analyze(trace_of(t => 0.99 * sway(90, t))).strongest() is none
  expect analyze(trace_of(t => 1.01 * sway(90, t))).strongest() == 90
}

test "the middle of the eight seconds counts for more than the ends" {
  trace = trace_of(t => if 2.0 <= t < 6.0 { 6.0 * sway(70, t) } else { 9.0 * sway(125, t) })

  // Counted evenly, 125 would win. As it is, the ends only drag the middle's peak a little.
  expect analyze(trace).strongest() == 72
}

test "the first peak is the strongest rhythm" (offsets: [i8; trace_size]) {
  spectrum = analyze(trace_of(t => F64(offsets[(t * 20.0).round().to_int_clamped()]) / 6.0))
  expect spectrum.peaks().first()?.rhythm == spectrum.strongest()
}

test "only the last eight seconds count" {
  var mover = Hand()
  keep_up(edit mover, :steady(70), 30)
  keep_up(edit mover, :steady(120), 2)

  // The new rhythm has only a quarter of the trace, so it barely drags the old one's peak.
  expect analyze(mover.trace).strongest() == 71
  keep_up(edit mover, :steady(120), 6)
  expect analyze(mover.trace).peaks().map(wave => wave.rhythm) == [120]
  keep_up(edit mover, :open, 8)
  expect analyze(mover.trace).strongest() is none
}
