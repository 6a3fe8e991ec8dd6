// Breaks the hand's recent movement into the rhythms that it contains.
import math { pi }
import ./chain { Rhythm, fastest, slowest }
import ./hand { Trace, samples_a_second, trace_size }

// A strength is how far a rhythm moves the hand each way. It's a whole number of nanometers, so
// that comparing two is exact.
pub const nanometers_a_centimeter = 10_000_000

// Anything under a centimeter is a tremor, and doesn't count as a rhythm.
pub const faintest = nanometers_a_centimeter

// The trace fades in and out, or its cut ends would show up as rhythms of their own.
const fade: List<F64> =
  List.filled_by(trace_size, i => { (pi * (F64(i) + 0.5) / F64(trace_size)).sin().powi(2) })

// One rhythm's part of the trace. `phase` is where it stood at the oldest sample.
pub data Wave { rhythm: Rhythm, width: F64, phase: F64 }

fn turn_per_sample(rhythm: Rhythm) -> F64 { chain.pace_of_rhythm(rhythm) / F64(samples_a_second) }

// The trace that this rhythm would have left by itself.
pub fn Wave.trace(self) -> List<F64> {
  List.filled_by(trace_size, i => @width * (turn_per_sample(@rhythm) * F64(i) + @phase).cos())
}

// These have an entry for each whole rhythm, from the slowest.
pub data Spectrum { strengths: [Int; fastest - slowest + 1], phases: [F64; fastest - slowest + 1] }

// This is a Fourier transform with a Hann window.
pub fn analyze(trace: Trace) -> Spectrum {
  samples = faded(trace)
  var strengths = [0; fastest - slowest + 1], phases = [0.0; fastest - slowest + 1]
  for rhythm in slowest..=fastest {
    wave = measure(samples, rhythm)
    strengths[rhythm - slowest] = (wave.width * F64(nanometers_a_centimeter)).to_int_clamped()
    phases[rhythm - slowest] = wave.phase
  }

  Spectrum { strengths, phases }
}

// Takes out the hand's lean to one side, and scales the rest so that a wave measures its own width.
fn faded(trace: Trace) -> List<F64> {
  total = math.sum(fade)
  lean = math.dot(trace, fade) / total
  List.filled_by(trace_size, i => (trace[i] - lean) * fade[i] * 2.0 / total)
}

// Adds up the samples along an arrow that turns at this rhythm. Other rhythms cancel out.
fn measure(samples: [F64], rhythm: Rhythm) -> Wave {
  (cos, sin) = (turn_per_sample(rhythm).cos(), turn_per_sample(rhythm).sin())
  var x = 1.0, y = 0.0, total_x = 0.0, total_y = 0.0
  for sample in samples {
    total_x += sample * x
    total_y += sample * y
    (x, y) = (x * cos + y * sin, y * cos - x * sin)
  }

  Wave { rhythm, width: total_x.hypot(total_y), phase: total_y.atan2(total_x) }
}

pub fn Spectrum.strength(self, rhythm: Rhythm) -> Int { @strengths[rhythm - slowest] }

pub fn Spectrum.wave(self, rhythm: Rhythm) -> Wave {
  width = F64(@strength(rhythm)) / F64(nanometers_a_centimeter)
  Wave { rhythm, width, phase: @phases[rhythm - slowest] }
}

// The strongest rhythm, or none if the hand has been all but still. A tie goes to the slower.
pub fn Spectrum.strongest(self) -> Rhythm? {
  claim match result {
    some(best) => {
      @strength(best) >= faintest
        and every rhythm in slowest..=fastest { @strength(rhythm) <= @strength(best) }
        and every slower in slowest..best { @strength(slower) < @strength(best) }
    }
    none => every rhythm in slowest..=fastest { @strength(rhythm) < faintest }
  }

  var best: Rhythm = slowest
  for rhythm in slowest..=fastest {
    if @strength(rhythm) > @strength(best) { best = rhythm }
  }

  if @strength(best) >= faintest { best } else { none }
}

fn Spectrum.is_peak(self, rhythm: Rhythm) -> Bool {
  @strength(rhythm) >= faintest
    and (rhythm == slowest or @strength(rhythm - 1) < @strength(rhythm))
    and (rhythm == fastest or @strength(rhythm + 1) <= @strength(rhythm))
}

// The rhythms that stand out from their neighbors, strongest first.
pub fn Spectrum.peaks(self) -> List<Wave> {
  var peaks = List<Rhythm>()
  for rhythm in slowest..=fastest {
    if @is_peak(rhythm) { peaks.push(rhythm) }
  }

  peaks.sorted_by(rhythm => -@strength(rhythm)).map(rhythm => @wave(rhythm))
}
