// Who should nod off: whoever's chain best matches the strongest rhythm in the hand's movement.
import math { pi }
import ./cast { Volunteer }
import ./chain { Length, Rhythm }
import ./cord { Cord }
import ./spectrum { Spectrum }

// A hand that only shifts or stops shows up as a rhythm that's slower than this.
const slowest_sway: Rhythm = 40

pub type Prediction = too_faint | drifting | matched(sleeper: Volunteer, rhythm: Rhythm)

pub fn Prediction.sleeper(self) -> Volunteer? {
  if self is :matched(who, _) { who } else { none }
}

// The pendulum's law: one swing takes pi * sqrt(length / gravity) seconds.
spec fn true_rhythm(length: Length) -> F64 { 60.0 / (pi * (F64(length) / 981.0).sqrt()) }

// How far a chain's own rhythm is from this one, in swings a minute. It isn't rounded, since two
// chains' distances can differ by as little as 0.00003.
pub fn mismatch(length: Length, rhythm: Rhythm) -> F64 {
  claim (result - (true_rhythm(length) - F64(rhythm)).abs()).abs() <= 1e-9
  claim result >= 0.0

  // Every chain's rhythm is in this range, where the two formulas differ only by rounding.
  prove 59.0 <= true_rhythm(length) <= 142.0
    and (chain.swings_a_minute(length) - true_rhythm(length)).abs() <= 1e-12

  (chain.swings_a_minute(length) - F64(rhythm)).abs()
}

// The nearer chain wins, and a tie goes to whoever is farther left.
spec fn beats(winner: Volunteer, rival: Volunteer, cord: Cord, rhythm: Rhythm) -> Bool {
  winners = mismatch(cord.watches[winner.knot].length, rhythm)
  rivals = mismatch(cord.watches[rival.knot].length, rhythm)
  winners < rivals or (winners == rivals and winner.knot < rival.knot)
}

fn best_match(cord: Cord, rhythm: Rhythm) -> Volunteer {
  claim every who: Volunteer { who == result or beats(result, who, cord, rhythm) }

  var best = Volunteer.ada
  for seat, who in Volunteer.all {
    invariant Int(best) <= seat
    invariant every rival: Volunteer {
      Int(rival) >= seat or rival == best or beats(best, rival, cord, rhythm)
    }

    if miss(cord, who, rhythm) < miss(cord, best, rhythm) { best = who }
  }

  best
}

fn miss(cord: Cord, who: Volunteer, rhythm: Rhythm) -> F64 {
  mismatch(cord.watches[who.knot].length, rhythm)
}

spec fn is_strongest(rhythm: Rhythm, rhythms: Spectrum) -> Bool {
  every other: Rhythm { rhythms.strength(other) <= rhythms.strength(rhythm) }
}

pub fn predict(rhythms: Spectrum, cord: Cord) -> Prediction {
  spec is_faint = every rhythm: Rhythm { rhythms.strength(rhythm) < spectrum.faintest }
  spec is_slow = any rhythm: Rhythm { rhythm < 40 and is_strongest(rhythm, rhythms) }
  claim (result is :too_faint) == is_faint
  claim (result is :drifting) == (is_slow and not is_faint)

  // A weaker rhythm never stands in for the strongest of all.
  claim if result is :matched(_, rhythm) { rhythm >= 40 and is_strongest(rhythm, rhythms) }
  claim if result is :matched(sleeper, rhythm) {
    every who: Volunteer { who == sleeper or beats(sleeper, who, cord, rhythm) }
  }

  rhythm = rhythms.strongest() else return :too_faint
  if rhythm < slowest_sway { :drifting } else { :matched(best_match(cord, rhythm), rhythm) }
}
