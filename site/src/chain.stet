// Chains, and the rhythms that they prefer.
import math { pi }

// Lengths are in centimeters.
pub const shortest = 18
pub const longest = 100
const gravity = 981.0

pub type Length = Int where shortest <= it <= longest

// A rhythm is a number of swings a minute. Over and back is two swings.
pub const slowest = 30

// This is a swing for each sample in the hand's record, which can hold nothing faster.
pub const fastest = 1200

pub type Rhythm = Int where slowest <= it <= fastest

// How fast a watch on this chain goes through its cycle, in radians a second.
pub fn pace(length: Length) -> F64 { (gravity / F64(length)).sqrt() }

// The same measure for a rhythm.
pub fn pace_of_rhythm(rhythm: Rhythm) -> F64 { F64(rhythm) * pi / 60.0 }

pub fn swings_a_minute(length: Length) -> F64 { pace(length) * 60.0 / pi }

// The whole rhythm that's nearest to the chain's own.
pub fn rhythm(length: Length) -> Rhythm {
  swings_a_minute(length).round().to_int_clamped(slowest, fastest)
}

// A grandfather clock's pendulum is about a meter long, and swings once a second.
expect rhythm(99) == 60

// A quarter of the length gives twice the rhythm.
expect rhythm(100) == 60 and rhythm(25) == 120
