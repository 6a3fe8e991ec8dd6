// Shows a new volunteer a watch that passes through these offsets.
fn after_seeing(offsets: [F64]) -> Mind {
  var mind = Mind()
  for offset in offsets { mind = mind.following(offset) }
  mind
}

// Swings to alternate sides, each of which comes back to the middle.
fn swings(count: Size, width: F64) -> List<F64> {
  List.filled_by(count * 2, i => [width, 0.0, -width, 0.0][i % 4])
}

test "the tenth wide swing brings sleep, and the ninth doesn't" {
  expect after_seeing(swings(9, 12.0)).streak == 9
  expect not after_seeing(swings(9, 12.0)).is_asleep()
  expect after_seeing(swings(10, 12.0)).is_asleep()
}

test "a swing that just reaches the mark is wide" {
  expect after_seeing(swings(3, 9.0)).streak == 3
  expect after_seeing(swings(30, 8.99)).streak == 0
}

test "one narrow swing starts the count again" {
  expect after_seeing(swings(9, 12.0) + swings(1, 4.0) + swings(2, 12.0)).streak == 2
}

test "a swing counts once, when it comes back, however it wobbles on the way" {
  expect after_seeing([12.0, 3.0, 12.0, 3.0]).streak == 0
  expect after_seeing([12.0, 3.0, 12.0, 3.0, -1.0]).streak == 1
}

test "a sleeper sleeps on as the watch dies down" {
  expect after_seeing(swings(10, 12.0) + swings(5, 1.0)).is_asleep()
}

// Most swings are wide, so that a full run often comes up.
type Width = Int where 8 <= it <= 16

test "the count agrees with a plain reading of the swings" (widths: [Width; 30]) {
  var mind = Mind(), history = ""
  for i, width in widths {
    side = if i % 2 == 0 { 1.0 } else { -1.0 }

    // Like a real watch, this one steps over the middle without landing on it.
    for offset in [4.0, F64(width), 3.0, -0.5] { mind = mind.following(offset * side) }
    history.add(if width >= 9 { "W" } else { "n" })
    run = history.size - 1 - (history.find_last('n') else -1)
    expect mind.is_asleep() == history.contains("WWWWWWWWWW")
    expect mind.is_asleep() or mind.streak == run
  }
}
