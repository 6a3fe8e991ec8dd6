// Where the people on the stage are, and roughly what room they take up.
import ./cord { Knot, knots, middle }
import ./layout { Hanging, Point, case_radius, gold_size }

pub fn sitter_head(hanging: Hanging) -> Point { hanging.home().moved(0.0, 48.0) }
pub fn student_head(own: Hanging) -> Point { own.home().moved(0.0, 58.0) }

// The student's arm curves from her shoulder toward `elbow`. These are measured from her head.
pub const shoulder = Point { x: 14.0, y: 31.0 }
pub data Arm { elbow: Point, wrist: Point }

// It's up while she has the watch, and on her hip otherwise.
pub fn arm(own: Hanging, is_holding: Bool) -> Arm {
  if not is_holding {
    return Arm { elbow: Point { x: 42.0, y: 42.0 }, wrist: Point { x: 19.0, y: 54.0 } }
  }

  head = student_head(own)
  Arm { elbow: Point { x: 62.0, y: 8.0 }, wrist: own.center().moved(19.0 - head.x, 13.0 - head.y) }
}

// `share` goes from 0, at her shoulder, to 1.
fn Arm.along(self, share: F64) -> Point {
  (a, b, c) = ((1.0 - share).powi(2), 2.0 * share * (1.0 - share), share.powi(2))
  Point {
    x: a * shoulder.x + b * @elbow.x + c * @wrist.x,
    y: a * shoulder.y + b * @elbow.y + c * @wrist.y,
  }
}

// These discs have to cover what `Head` and `Body` draw in people.stet, so change them together.
// `down` is from the middle of the head, whose disc has room for the hair.
table Part | down: F64 | radius: F64 {
  head     | 0.0       | 27.0
  body     | 40.0      | 23.0
  legs     | 68.0      | 22.0
}

// The student's arm is a row of discs, each the size of the hand that people.stet closes on the
// watch.
pub const fist_radius = 9.0
const discs_an_arm = 10

pub data Disc { knot: Knot, center: Point, radius: F64 }

// This is negative inside the disc.
pub fn Disc.gap_to(self, point: Point) -> F64 { @center.distance_to(point) - @radius }

// Roughly what's drawn of each watch and person. Chains, stools' poles and books have none.
pub fn discs(hangings: [Hanging], is_holding: Bool) -> List<Disc> {
  var found = List<Disc>()
  for knot in 0..knots {
    hanging = hangings[knot]
    (head, size) = if knot == middle {
      (student_head(hanging), gold_size)
    } else {
      (sitter_head(hanging), 1.0)
    }

    found.push(Disc { knot, center: hanging.center(), radius: case_radius * size })
    for part in Part.all {
      found.push(Disc { knot, center: head.moved(0.0, part.down), radius: part.radius })
    }
  }

  own = hangings[middle]
  for step in 1..=discs_an_arm {
    spot = arm(own, is_holding).along(F64(step) / F64(discs_an_arm))
    center = student_head(own).moved(spot.x, spot.y)
    found.push(Disc { knot: middle, center, radius: fist_radius })
  }

  found
}
