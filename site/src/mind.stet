// How a volunteer nods off: only after a fixed count of wide swings in a row.

pub const swings_to_sleep = 10

// A swing is wide if it gets this many centimeters from the middle.
pub const wide_swing = 9.0

pub type Streak = Int where 0 <= it <= swings_to_sleep

// A narrow swing starts the count again. A full count means sleep, which no swing disturbs.
pub fn streak_after(streak: Streak, is_wide: Bool) -> Streak {
  if streak == swings_to_sleep { streak } else if is_wide { streak + 1 } else { 0 }
}

// A swing is one trip out from the middle and back, so a wobble at one side can't count twice.
// `farthest` is how far the present swing has got, and is negative on the left.
pub type Mind { pub readonly streak: Streak, pub readonly farthest: F64 }

pub fn Mind.new() -> Mind {
  claim result.streak == 0

  Mind { streak: 0, farthest: 0.0 }
}

pub fn Mind.is_asleep(self) -> Bool { @streak == swings_to_sleep }

// Whether a watch that's now at `offset` has come back across the middle.
pub fn Mind.sees_swing_end(self, offset: F64) -> Bool {
  (@farthest > 0.0 and offset <= 0.0) or (@farthest < 0.0 and offset >= 0.0)
}

// This mind, once it has seen its watch move to `offset`.
pub fn Mind.following(self, offset: F64) -> Mind {
  claim if @sees_swing_end(offset) {
    result.streak == streak_after(@streak, @farthest.abs() >= wide_swing)
  } else {
    result.streak == @streak
  }

  // Each swing is measured afresh, so a narrow one can't borrow the width of the one before.
  claim identical(
    result.farthest,
    if @sees_swing_end(offset) or offset.abs() > @farthest.abs() { offset } else { @farthest },
  )

  // A watch that stays out to one side, or rests in the middle, never changes the count.
  claim if @farthest == 0.0
      or (@farthest > 0.0 and offset > 0.0)
      or (@farthest < 0.0 and offset < 0.0) {
    result.streak == @streak
  }

  // No return to the middle is missed, so a narrow swing can't hide in a run of wide ones.
  claim if @streak < swings_to_sleep and (offset <= 0.0 < @farthest or @farthest < 0.0 <= offset) {
    result.streak == if @farthest.abs() >= wide_swing { @streak + 1 } else { 0 }
  }

  // Nobody drops off early, or on a narrow swing.
  claim if result.is_asleep() and not @is_asleep() {
    @streak == swings_to_sleep - 1 and @farthest.abs() >= wide_swing
  }

  if @sees_swing_end(offset) {
    Mind { streak: streak_after(@streak, @farthest.abs() >= wide_swing), farthest: offset }
  } else if offset.abs() > @farthest.abs() {
    Mind { ..self, farthest: offset }
  } else {
    self
  }
}

// The count after a whole history of swings, in which a wide one is true.
spec fn streak_of(swings: [Bool]) -> Streak {
  if swings.is_empty() { return 0 }
  streak_after(streak_of(swings[..swings.size - 1]), swings[swings.size - 1])
}

spec fn are_wide(swings: [Bool], from: Int, to: Int) -> Bool {
  0 <= from and to <= swings.size and every i in from..to { swings[i] }
}

// Whatever the history, a volunteer is asleep exactly if it has a full run of wide swings.
pub proof fn sleep_takes_a_full_run(swings: [Bool]) {
  spec streak = streak_of(swings)
  spec end = swings.size
  claim (streak == swings_to_sleep)
    == any to in 0..=end { are_wide(swings, to - swings_to_sleep, to) }
  claim if streak < swings_to_sleep {
    are_wide(swings, end - streak, end) and (streak == end or not swings[end - streak - 1])
  }

  if not swings.is_empty() { sleep_takes_a_full_run(swings[..swings.size - 1]) }
}
