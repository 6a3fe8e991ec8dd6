test "a press on a watch is for that watch, even when it has swung over a neighbor" {
  var cord = Cord { watches: [Watch { length: 60 }; knots], tension: tightest }
  cord.watches[middle].offset = 22.0
  center = Layout.narrow.hang(cord)[middle].center()
  expect Layout.narrow.knot_under(center, cord) == middle
  expect Layout.narrow.knot_under(Point { ..center, y: floor }, cord) == middle + 1
}

test "a press on the gold watch takes it, even when it's in front of Felix's" {
  var cord = Cord { watches: [Watch { length: 60 }; knots], tension: tightest }
  cord.watches[middle].offset = -18.0
  cord.watches[middle - 1].offset = 9.0
  center = Layout.narrow.hang(cord)[middle].center()
  expect Layout.narrow.knot_under(center, cord) == middle
}

// A tie goes to the lower knot, which the page calls the left.
test "the knots are drawn in order, from the left" {
  for plan in Layout.all {
    for knot in 1..knots { expect plan.knot_at(knot - 1, 0).x < plan.knot_at(knot, 0).x }
  }
}
