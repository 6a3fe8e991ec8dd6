// The show's time, which is counted in ticks and shown in tenths of a second.
import ./watch { ticks_a_second }

pub const ticks_a_tenth = ticks_a_second / 10

// `rate` is how many of the show's seconds go by in a real one.
pub table Speed | title: Str | rate: F64 {
  slow          | "Slow"     | 0.25
  normal        | "Normal"   | 1.0
  fast          | "Fast"     | 4.0
}

// The latest tenth that has been reached, which is what the clock shows.
pub fn tenth_before(time: Int) -> Int {
  claim result * ticks_a_second <= time * 10 < (result + 1) * ticks_a_second

  time.floor_div(ticks_a_tenth)
}

// The first tenth at which something that happened at this time can be seen.
pub fn tenth_after(time: Int) -> Int {
  claim (result - 1) * ticks_a_second < time * 10 <= result * ticks_a_second

  time.ceil_div(ticks_a_tenth)
}

pub fn seconds(tenths: Int) -> F64 { F64(tenths) / 10.0 }

pub fn text(tenths: Int) -> Text { "{seconds(tenths).to_fixed(1)} s" }

expect text(0) == "0.0 s" and text(123) == "12.3 s" and text(36_000) == "3600.0 s"
