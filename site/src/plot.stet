// The arithmetic behind the charts.
import ./chain { fastest, slowest }
import ./layout { Point }

// Every chain's rhythm is between these two, so that stretch gets most of the strip.
pub const band_start = 56.0
pub const band_end = 150.0
const band_left = 0.07
const band_right = 0.85

// How far along the strip a rhythm is, from 0 to 1. Each of its three stretches is logarithmic.
pub fn along_strip(rhythm: F64) -> F64 {
  if rhythm < band_start {
    band_left * share(rhythm, F64(slowest), band_start)
  } else if rhythm < band_end {
    band_left + (band_right - band_left) * share(rhythm, band_start, band_end)
  } else {
    band_right + (1.0 - band_right) * share(rhythm, band_end, F64(fastest))
  }
}

fn share(value: F64, low: F64, high: F64) -> F64 { (value / low).ln() / (high / low).ln() }

// A polyline's points for values that are spread over `width`, and rise by `scale` for each unit.
pub fn line(values: [F64], width: F64, scale: F64) -> Text {
  require values.size >= 2

  step = width / F64(values.size - 1)
  List
    .filled_by(values.size, i => Point { x: F64(i) * step, y: 0.0 - values[i] * scale }.text())
    .join(" ")
}

// Puts each label in the first row where it's at least `gap` from the others.
pub fn rows(places: [F64], gap: F64) -> List<Int> {
  var rows = List<Int>()
  for i, place in places {
    var taken = Set<Int>(), row = 0
    for earlier in 0..i {
      if (places[earlier] - place).abs() < gap { taken.add(rows[earlier]) }
    }

    while taken.has(row) { row += 1 }
    rows.push(row)
  }

  rows
}

// Moves labels apart along a line from 0 to `width`, until each is `gap` from the next. The places
// are in order. A crowd is pushed each way by half, so that it stays around its own place.
pub fn spread(places: [F64], gap: F64, width: F64) -> List<F64> {
  // If there are too many for that gap, they share the width evenly.
  room = min(gap, width / F64(max(places.size - 1, 1)))
  rightward = pushed_right(places, room, width)
  leftward = mirrored(pushed_right(mirrored(places, width), room, width), width)
  List.filled_by(places.size, i => (rightward[i] + leftward[i]) / 2.0)
}

fn mirrored(places: [F64], width: F64) -> List<F64> {
  places.reversed().map(place => width - place)
}

fn pushed_right(places: [F64], gap: F64, width: F64) -> List<F64> {
  var moved = List<F64>()
  for i, place in places {
    room_for_the_rest = F64(places.size - 1 - i) * gap
    leftmost = if moved.last() is some(previous) { previous + gap } else { 0.0 }
    moved.push(min(max(place, leftmost), width - room_for_the_rest))
  }

  moved
}

expect spread([0.0, 1.0, 50.0, 99.0, 100.0], 10.0, 100.0) == [0.0, 10.0, 50.0, 90.0, 100.0]
expect spread([30.0, 30.0, 30.0], 10.0, 100.0) == [20.0, 30.0, 40.0]
expect rows([0.0, 20.0, 8.0, 12.0, 50.0], 10.0) == [0, 0, 1, 2, 0]
expect line([0.0, 2.0, -1.0], 10.0, 3.0) == "0.0 0.0 5.0 -6.0 10.0 3.0"
expect along_strip(30.0) == 0.0 and along_strip(1200.0) == 1.0

test "a faster rhythm is always farther right" {
  for rhythm in slowest..fastest {
    expect along_strip(F64(rhythm)) < along_strip(F64(rhythm + 1))
  }
}

expect spread([5.0, 5.0, 5.0, 90.0, 90.0], 40.0, 100.0) == [0.0, 25.0, 50.0, 75.0, 100.0]
