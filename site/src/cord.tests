import ./chain { Length }
import ./watch { reach, tick, ticks_a_second }

// How many centimeters to the right a watch has swung, up to the hand's reach.
pub type Offset = Int where -22 <= it <= 22

// The tests of other modules build their cords with this too.
pub fn cord_of(
  lengths: [Length; knots],
  tension: Tension,
  offsets: [Offset; knots] = [0; knots],
) -> Cord {
  var cord = Cord { watches: [Watch { length: 60 }; knots], tension }
  for knot, length in lengths {
    cord.watches[knot] = Watch { length, offset: F64(offsets[knot]) }
  }

  cord
}

// A cord on which every chain is 90 cm long, but for the middle one and its twin at knot 9.
fn with_twins(tension: Tension) -> Cord {
  var cord = cord_of([90; knots], tension)
  cord.watches[middle].length = 25
  cord.watches[9].length = 25
  cord
}

fn sway(edit cord: Cord, rhythm: chain.Rhythm, seconds: Int) {
  for i in 0..seconds * ticks_a_second {
    cord.step(15.0 * (chain.pace_of_rhythm(rhythm) * F64(i) * tick).sin())
  }
}

// Lets the watches swing until `is_done`, and says whether that came within half a minute.
fn swings_until(edit cord: Cord, is_done: fn(Cord) -> Bool) -> Bool {
  for _ in 0..30 * ticks_a_second {
    cord.step(none)
    if is_done(cord) { return true }
  }

  false
}

test "a free watch swings at its chain's rhythm" {
  length: Length = each(18, 41, 100)
  var watch = Watch { length, offset: 10.0 }, swings = 0
  for _ in 0..60 * ticks_a_second {
    next = watch.swung(0.0)
    if next.offset * watch.offset < 0.0 { swings += 1 }
    watch = next
  }

  expect swings == chain.rhythm(length)
}

test "only the chain that matches the sway answers it" {
  var cord = with_twins(5)
  sway(edit cord, 120, 10)
  expect cord.watches[9].width() > 9.0
  for knot in 0..knots {
    if knot != middle and knot != 9 { expect cord.watches[knot].width() < 1.0 }
  }
}

test "a tighter cord passes motion more slowly" {
  tension: Tension = each(0..tightest)
  var slacker = with_twins(tension), tighter = with_twins(tension + 1)
  sway(edit slacker, 120, 2)
  sway(edit tighter, 120, 2)
  expect tighter.watches[9].width() < slacker.watches[9].width()
}

test "once she lets go, the motion passes to the twin and comes back" {
  var cord = with_twins(1)
  cord.watches[middle].offset = 15.0
  expect swings_until(edit cord, it => it.watches[middle].width() < 2.0)
  expect cord.watches[9].width() > 12.0
  expect swings_until(edit cord, it => it.watches[9].width() < 1.0)
  expect cord.watches[middle].width() > 9.0
}

test "a flick can't throw the watch past the hand's reach" {
  expect Watch { length: 18, offset: -reach }.carried(0.0).width() <= reach + 1e-9
}

// The hand slams from side to side, always at the moment that feeds one watch the most.
test "no watch reaches the cord, however hard it's driven" (
  lengths: [Length; knots],
  tension: Tension,
  fed: Knot,
) {
  var cord = cord_of(lengths, tension)
  for _ in 0..20 * ticks_a_second {
    cord.step(reach.copysign(cord.watches[fed].speed))
    expect cord.watches.all(it => (it.offset.abs() / F64(it.length)).to_degrees() < 90.0)
  }
}

test "the motion dies away even on the slackest cord, with every chain alike" {
  var cord = Cord { watches: [Watch { length: 18, offset: reach }; knots], tension: 0 }
  for _ in 0..300 * ticks_a_second { cord.step(none) }
  expect cord.watches.all(it => it.width() < 1.0)
}
