import math { pi }
import ./chain { fastest, longest, shortest, slowest }
import ./cord { cord_of, knots, middle }
import ./hand

fn all_of_length(length: Length) -> Cord { cord_of([length; knots], 5) }

// One swing of a pendulum takes pi * sqrt(length / gravity) seconds.
fn plain_distance(length: Length, rhythm: Rhythm) -> F64 {
  (60.0 / (pi * (F64(length) / 981.0).sqrt()) - F64(rhythm)).abs()
}

// These chains prefer 86.34064 and 65.65939, so the longer is nearer to 76 by 0.00003.
test "a near tie goes to the chain that's really nearer" {
  var cord = all_of_length(48)
  cord.watches[Volunteer.leon.knot].length = 83
  expect best_match(cord, 76) == :leon
}

test "every rhythm ranks all the chains as the pendulum's law does, and no two lengths tie" {
  lengths: List<Length> = List.filled_by(longest - shortest + 1, i => shortest + i)
  for rhythm in slowest..=fastest {
    ranked = lengths.sorted_by(length => plain_distance(length, rhythm).ordered_bits())
    for i in 1..ranked.size {
      expect mismatch(ranked[i - 1], rhythm) < mismatch(ranked[i], rhythm)
    }
  }
}

test "of twelve equal chains the leftmost is predicted, even if the student's matches better" {
  var cord = all_of_length(100)
  cord.watches[middle].length = 25
  expect best_match(cord, 120) == :ada
}

// What equal chains make of just these rhythms, each with its width in millimeters.
fn predict_from(widths: [(Rhythm, Int)]) -> Prediction {
  var rhythms = spectrum.analyze([0.0; hand.trace_size])
  for (rhythm, width) in widths {
    rhythms.strengths[rhythm - slowest] = width * spectrum.nanometers_a_centimeter / 10
  }

  predict(rhythms, all_of_length(55))
}

test predict_from {
  [(39, 9)]            => :too_faint
  [(39, 10)]           => :drifting
  [(40, 10)]           => :matched(:ada, 40)
  [(30, 81), (81, 80)] => :drifting
  [(30, 80), (81, 80)] => :drifting
  [(30, 79), (81, 80)] => :matched(:ada, 81)
}
