import ./cord { Offset, cord_of }
import ./experiments { Experiment }
import ./watch { reach, ticks_a_second }

test "a press on a watch is for that watch, even when it has swung over a neighbor" {
  var cord = cord_of([60; knots], tightest)
  cord.watches[middle].offset = 22.0
  center = Layout.narrow.hang(cord)[middle].center()
  expect Layout.narrow.knot_under(center, cord) == middle
  expect Layout.narrow.knot_under(Point { ..center, y: floor }, cord) == middle + 1
}

test "a press on the gold watch takes it, even when it's in front of Felix's" {
  var cord = cord_of([60; knots], tightest)
  cord.watches[middle].offset = -18.0
  cord.watches[middle - 1].offset = 9.0
  center = Layout.narrow.hang(cord)[middle].center()
  expect Layout.narrow.knot_under(center, cord) == middle
}

// The volunteers' watches are painted from left to right, and the larger gold one last.
test "a press on any watch that shows is for that watch" (
  plan: Layout,
  length: chain.Length,
  offsets: [Offset; knots],
  nudge: (Offset, Offset),
) {
  cord = cord_of([length; knots], 6, offsets: offsets)
  centers = plan.hang(cord).map(hanging => hanging.center())
  for pressed in centers {
    point = Point { x: pressed.x + F64(nudge.0), y: pressed.y + F64(nudge.1) }
    var showing: Int? = none
    for knot in [0, 1, 2, 3, 4, 5, 7, 8, 9, 10, 11, 12, 6] {
      distance = (centers[knot].x - point.x).hypot(centers[knot].y - point.y)
      if distance < if knot == 6 { 21.75 } else { 15.0 } { showing = knot }
    }

    if showing is some(knot) { expect plan.knot_under(point, cord) == knot }
  }
}

test "stopping watches moves no other in the picture, and the cord catches up at the next tick" (
  plan: Layout,
  tension: Tension,
  offsets: [Offset; knots],
  stopped: [Knot; 2],
) {
  var cord = cord_of([60; knots], tension, offsets: offsets)
  before = plan.hang(cord)
  for knot in stopped { cord.stop(knot) }
  for knot, hanging in plan.hang(cord) {
    expect hanging
      == if stopped.has(knot) { Hanging { ..before[knot], angle: 0.0 } } else { before[knot] }
  }

  var plain = Cord { watches: cord.watches, tension }
  plain.step(none)
  cord.step(none)
  expect plan.hang(cord) == plan.hang(plain)
}

// A tie goes to the lower knot, which the page calls the left.
test "the knots are drawn in order, from the left" {
  for plan in Layout.all {
    for knot in 1..knots { expect plan.knot_at(knot - 1, 0).x < plan.knot_at(knot, 0).x }
  }
}

// How near any watch is to the stage's edge, in either layout. A case's outline adds a unit.
fn clearance(cord: Cord) -> F64 {
  var least = height
  for plan in Layout.all {
    for knot, hanging in plan.hang(cord) {
      Point { x, y } = hanging.center()
      radius = if knot == middle { 22.75 } else { 16.0 }
      least = min(least, min(min(x, plan.width - x), min(y, height - y)) - radius)
    }
  }

  least
}

test "every watch stays in view at each tick of each experiment's first three minutes" {
  var show = experiments.set_up(Experiment.all[each(0..Experiment.all.size)])
  for _ in 0..180 * ticks_a_second {
    show.step()
    expect clearance(show.cord) >= 0.0
  }
}

// Equal chains swing widest, and the hand slams from side to side so as to feed one end the most.
test "every watch stays in view, however hard it's driven" (
  length: chain.Length,
  tension: Tension,
  feeds_left: Bool,
) {
  var cord = cord_of([length; knots], tension)
  fed = if feeds_left { 0 } else { knots - 1 }
  for _ in 0..20 * ticks_a_second {
    cord.step(reach.copysign(cord.watches[fed].speed))
    expect clearance(cord) >= 0.0
  }
}
