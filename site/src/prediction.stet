// Who should nod off: whoever's chain best matches the strongest rhythm in the hand's movement.
import ./cast { Volunteer }
import ./chain { Length, Rhythm }
import ./cord { Cord }
import ./spectrum { Spectrum }

pub data Prediction { sleeper: Volunteer, rhythm: Rhythm }

// How far a chain's own rhythm is from this one, in thousandths of a swing a minute.
pub fn mismatch(length: Length, rhythm: Rhythm) -> Int {
  own = (chain.swings_a_minute(length) * 1000.0).to_int_clamped(0, chain.fastest * 1000)
  (own - rhythm * 1000).abs()
}

// A tie goes to whoever is farther left.
fn best_match(cord: Cord, rhythm: Rhythm) -> Volunteer {
  var best = Volunteer.ada
  for who in Volunteer.all {
    if miss(cord, who, rhythm) < miss(cord, best, rhythm) { best = who }
  }

  best
}

fn miss(cord: Cord, who: Volunteer, rhythm: Rhythm) -> Int {
  mismatch(cord.watches[who.knot].length, rhythm)
}

pub fn predict(rhythms: Spectrum, cord: Cord) -> Prediction? {
  claim (result is none) == every rhythm: Rhythm { rhythms.strength(rhythm) < spectrum.faintest }
  claim if result is some(found) {
    every rhythm: Rhythm { rhythms.strength(rhythm) <= rhythms.strength(found.rhythm) }
  }

  claim if result is some(found) {
    every who: Volunteer {
      miss(cord, found.sleeper, found.rhythm) <= miss(cord, who, found.rhythm)
    }
  }

  rhythm = try rhythms.strongest()
  Prediction { sleeper: best_match(cord, rhythm), rhythm }
}
