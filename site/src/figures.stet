// Where the people on the stage are, and whether a press is on anyone.
import ./cord { Cord, Knot, knots, middle }
import ./layout { Hanging, Layout, Point, case_radius, gold_size, watch_under }

// A press that's this near a watch or a person is just beside them.
const beside = 12.0

pub fn sitter_head(hanging: Hanging) -> Point { hanging.home().moved(0.0, 48.0) }
pub fn student_head(own: Hanging) -> Point { own.home().moved(0.0, 58.0) }

// The student's arm curves from her shoulder toward `elbow`. These are measured from her head.
pub const shoulder = Point { x: 14.0, y: 31.0 }
pub data Arm { elbow: Point, wrist: Point }

// It's up while she has the watch, and on her hip otherwise.
pub fn arm(own: Hanging, is_holding: Bool) -> Arm {
  if not is_holding {
    return Arm { elbow: Point { x: 42.0, y: 42.0 }, wrist: Point { x: 19.0, y: 54.0 } }
  }

  head = student_head(own)
  Arm { elbow: Point { x: 62.0, y: 8.0 }, wrist: own.center().moved(19.0 - head.x, 13.0 - head.y) }
}

// `share` goes from 0, at her shoulder, to 1.
fn Arm.along(self, share: F64) -> Point {
  (a, b, c) = ((1.0 - share).powi(2), 2.0 * share * (1.0 - share), share.powi(2))
  Point {
    x: a * shoulder.x + b * @elbow.x + c * @wrist.x,
    y: a * shoulder.y + b * @elbow.y + c * @wrist.y,
  }
}

data Disc { knot: Knot, center: Point, radius: F64 }

// This is negative inside the disc.
fn Disc.gap_to(self, point: Point) -> F64 { @center.distance_to(point) - @radius }

// Roughly what's drawn of each watch, head, body and pair of legs, and of the student's arm.
fn discs(hangings: [Hanging], is_holding: Bool) -> List<Disc> {
  var found = List<Disc>()
  for knot in 0..knots {
    hanging = hangings[knot]
    (head, size) = if knot == middle {
      (student_head(hanging), gold_size)
    } else {
      (sitter_head(hanging), 1.0)
    }

    found.push(Disc { knot, center: hanging.center(), radius: case_radius * size })
    for (down, radius) in [(0.0, 27.0), (40.0, 23.0), (68.0, 22.0)] {
      found.push(Disc { knot, center: head.moved(0.0, down), radius })
    }
  }

  own = hangings[middle]
  for step in 1..=10 {
    spot = arm(own, is_holding).along(F64(step) / 10.0)
    found.push(Disc { knot: middle, center: student_head(own).moved(spot.x, spot.y), radius: 9.0 })
  }

  found
}

// The knot whose watch, name or person a press is on, or just beside. A chain, a stool's pole and
// the student's books are nobody.
pub fn knot_touched(plan: Layout, point: Point, cord: Cord, is_holding: Bool) -> Knot? {
  if plan.name_under(point) is some(who) { return who.knot }
  hangings = plan.hang(cord)
  if watch_under(point, hangings) is some(knot) { return knot }
  parts = discs(hangings, is_holding)

  // The student's hand can pass in front of a volunteer.
  if parts.any(disc => disc.knot == middle and disc.gap_to(point) < 0.0) { return middle }
  nearest = try parts.min_by(disc => disc.gap_to(point))
  if nearest.gap_to(point) <= beside { nearest.knot } else { none }
}
