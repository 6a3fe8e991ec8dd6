import ./cord { Offset, cord_of }
import ./experiments { Experiment }
import ./watch { reach, ticks_a_second }

test "stopping watches moves no other in the picture, and the cord catches up at the next tick" (
  plan: Layout,
  tension: Tension,
  offsets: [Offset; knots],
  stopped: [Knot; 2],
) {
  var cord = cord_of([60; knots], tension, offsets: offsets)
  before = plan.hang(cord)
  for knot in stopped { cord.stop(knot) }
  for knot, hanging in plan.hang(cord) {
    expect hanging
      == if stopped.has(knot) { Hanging { ..before[knot], angle: 0.0 } } else { before[knot] }
  }

  var plain = Cord { watches: cord.watches, tension }
  plain.step(none)
  cord.step(none)
  expect plan.hang(cord) == plan.hang(plain)
}

// A tie goes to the lower knot, which the page calls the left.
test "the knots are drawn in order, from the left" {
  for plan in Layout.all {
    for knot in 1..knots { expect plan.knot_at(knot - 1, 0).x < plan.knot_at(knot, 0).x }
  }
}

// How near any watch is to the stage's edge, in either layout. A case's outline adds a unit.
fn clearance(cord: Cord) -> F64 {
  var least = height
  for plan in Layout.all {
    for knot, hanging in plan.hang(cord) {
      Point { x, y } = hanging.center()
      radius = if knot == middle { 22.75 } else { 16.0 }
      least = min(least, min(min(x, plan.width - x), min(y, height - y)) - radius)
    }
  }

  least
}

test "every watch stays in view at each tick of each experiment's first three minutes" {
  var show = experiments.set_up(Experiment.all[each(0..Experiment.all.size)])
  for _ in 0..180 * ticks_a_second {
    show.step()
    expect clearance(show.cord) >= 0.0
  }
}

// Equal chains swing widest, and the hand slams from side to side so as to feed one end the most.
test "every watch stays in view, however hard it's driven" (
  length: chain.Length,
  tension: Tension,
  feeds_left: Bool,
) {
  var cord = cord_of([length; knots], tension)
  fed = if feeds_left { 0 } else { knots - 1 }
  for _ in 0..20 * ticks_a_second {
    cord.step(reach.copysign(cord.watches[fed].speed))
    expect clearance(cord) >= 0.0
  }
}
