// Who's under a press on the stage. Each person is known by their knot, the student included.
import ./cast { Volunteer }
import ./cord { Cord, Knot, knots, middle }
import ./figures
import ./layout { Hanging, Layout, Point, case_radius, gold_size, name_line, name_row }
import ./tape { Tape }

// No name reaches farther than this from its middle.
const name_reach = 40.0

// In the present, a press that's this near a watch's middle goes to it, and not to a column.
const near_a_watch = 22.0

// While she's looking back, a press that's this near the edge of a watch or a person still counts.
const just_beside = 12.0

// What becomes of a press that's on no name or watch.
type Miss = goes_to_a_column | needs_a_person(is_arm_raised: Bool)

// While she's looking back, a stray press would cost all that came after, so it has to be on
// someone. In the present every press is for someone.
pub fn knot_pressed(plan: Layout, point: Point, tape: Tape) -> Knot? {
  miss: Miss = if tape.is_looking_back() {
    :needs_a_person(tape.grip() is not :open)
  } else {
    :goes_to_a_column
  }

  knot_under(plan, point, tape.shown.show.cord, miss)
}

// A name or a watch wins, even one that reaches over a neighbor.
fn knot_under(plan: Layout, point: Point, cord: Cord, miss: Miss) -> Knot? {
  if name_under(plan, point) is some(who) { return who.knot }
  hangings = plan.hang(cord)
  if watch_under(point, hangings) is some(knot) { return knot }
  match miss {
    :goes_to_a_column => nearest_column(plan, point, hangings)
    :needs_a_person(is_arm_raised) => person_beside(point, hangings, is_arm_raised)
  }
}

// Whose name a press is on, or just beside.
fn name_under(plan: Layout, point: Point) -> Volunteer? {
  if point.y < name_line - name_row { return none }
  is_low = plan == :narrow and point.y > name_line + 4.5
  row = Volunteer.all.filter(who => plan.is_in_second_row(who) == is_low)
  nearest = try row.min_by(who => (plan.name_at(who).x - point.x).abs())
  if (plan.name_at(nearest).x - point.x).abs() <= name_reach { nearest } else { none }
}

// The gold watch is drawn in front, and each of the others covers those to its left.
fn watch_under(point: Point, hangings: [Hanging]) -> Knot? {
  if hangings[middle].center().distance_to(point) < case_radius * gold_size { return middle }
  for knot in reverse 0..knots {
    if hangings[knot].center().distance_to(point) < case_radius { return knot }
  }

  none
}

fn nearest_column(plan: Layout, point: Point, hangings: [Hanging]) -> Knot {
  var nearest = middle
  for knot in 0..knots {
    if hangings[knot].center().distance_to(point) < near_a_watch { return knot }
    if (hangings[knot].rest.x - point.x).abs() < (hangings[nearest].rest.x - point.x).abs() {
      nearest = knot
    }
  }

  if (point.x - plan.width / 2.0).abs() < plan.grip_margin() { middle } else { nearest }
}

fn person_beside(point: Point, hangings: [Hanging], is_arm_raised: Bool) -> Knot? {
  discs = figures.discs(hangings, is_arm_raised)

  // The student's hand can pass in front of a volunteer.
  if discs.any(disc => disc.knot == middle and disc.gap_to(point) < 0.0) { return middle }
  nearest = try discs.min_by(disc => disc.gap_to(point))
  if nearest.gap_to(point) <= just_beside { nearest.knot } else { none }
}
