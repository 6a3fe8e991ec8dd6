// The cord, and the thirteen watches that tug one another through it.
import ./watch { Watch }

pub const knots = 13

// The knots are numbered from the left, and the student's is in the middle.
pub type Knot = Int where 0 <= it < knots
pub const middle: Knot = 6

pub const tightest = 10
pub type Tension = Int where 0 <= it <= tightest

// A volunteer's watch is lighter than the hypnotist's, which weighs 1.
const light_weight = 0.6

// This much of a tug is left after each stretch of cord.
const carry = 0.96

// `kept_tugs` has the tugs from before a watch was stopped, until the next tick. It's only for
// drawing.
pub data Cord { watches: [Watch; knots], tension: Tension, kept_tugs: Frozen<[F64; knots]>? = none }

// The share of one watch's pull that the cord passes on. A slack cord gives more.
pub fn give(tension: Tension) -> F64 { 0.11 * F64(0.78).powi(tension) }

pub fn weight(knot: Knot) -> F64 {
  if knot == middle { 1.0 } else { light_weight }
}

// What each watch feels from all the others. Their pulls seep along the cord in both directions.
pub fn Cord.tugs(self) -> [F64; knots] {
  share = give(@tension)
  var tugs = [0.0; knots], from_left = 0.0, from_right = 0.0
  for left in 0..knots {
    right = knots - 1 - left
    tugs[left] += from_left * share
    tugs[right] += from_right * share
    from_left = (from_left + weight(left) * @watches[left].pull()) * carry
    from_right = (from_right + weight(right) * @watches[right].pull()) * carry
  }

  tugs
}

// The tugs that the cord is drawn as swaying to.
pub fn Cord.drawn_tugs(self) -> [F64; knots] {
  if @kept_tugs is some(kept) { kept.value } else { @tugs() }
}

// Stops one watch. The cord stays where it's drawn, or the other watches would be seen to jump.
pub fn Cord.stop(edit self, knot: Knot) {
  claim identical(@drawn_tugs(), (old self).drawn_tugs())

  @kept_tugs = Frozen.of(@drawn_tugs())
  @watches[knot] = Watch { length: @watches[knot].length }
}

// Moves on by a tick. `held_at` is where the hand has the middle watch, unless it has let go.
pub fn Cord.step(edit self, held_at: F64?) {
  claim @tension == old @tension
  claim every knot in 0..knots { @watches[knot].length == (old @watches)[knot].length }
  claim if held_at is some(offset) { identical(@watches[middle].offset, offset) }

  tugs = @tugs()
  @kept_tugs = none
  for knot in 0..knots {
    @watches[knot] = if knot == middle and held_at is some(offset) {
      @watches[knot].carried(offset)
    } else {
      @watches[knot].swung(tugs[knot])
    }
  }
}
