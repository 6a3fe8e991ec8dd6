import ./chain { Length }
import ./cord { Offset, Tension, cord_of }

// A face is a circle of 22, a little under where its watch hangs at rest.
test "a press on a face is for that person, unless a watch has swung in front" (
  plan: Layout,
  lengths: [Length; knots],
  offsets: [Offset; knots],
  tension: Tension,
  nudge: (Offset, Offset),
) {
  cord = cord_of(lengths, tension, offsets: offsets)
  hangings = plan.hang(cord)
  for knot, hanging in hangings {
    face = hanging.home().moved(0.0, if knot == 6 { 58.0 } else { 48.0 })
    point = face.moved(F64(nudge.0) * 0.7, F64(nudge.1) * 0.7)
    expect knot_touched(plan, point, cord, false) == (watch_under(point, hangings) else knot)
  }
}

// Someone's feet are some 140 under their watch, and the student's arm reaches 30 past hers.
test "a press is never for someone whose watch, name and body are all far from it" (
  plan: Layout,
  lengths: [Length; knots],
  offsets: [Offset; knots],
  tension: Tension,
  is_holding: Bool,
) {
  cord = cord_of(lengths, tension, offsets: offsets)
  hangings = plan.hang(cord)
  for x in 0..1200 by 53 {
    for y in 0..620 by 47 {
      point = Point { x: F64(x), y: F64(y) }
      knot = knot_touched(plan, point, cord, is_holding) else continue
      (home, watch) = (hangings[knot].home(), hangings[knot].center())
      (aside, under) = ((point.x - home.x).abs(), point.y - home.y)
      is_by_body = aside <= 40.0 and 0.0 <= under <= 160.0
      is_by_name = knot != 6 and aside <= 40.0 and point.y >= 566.0
      is_by_arm = knot == 6 and aside <= 110.0 and watch.y - 10.0 <= point.y <= home.y + 130.0
      expect is_by_body or is_by_name or is_by_arm or watch.distance_to(point) <= 34.0
    }
  }
}

// With her watch at 22 cm, the middle of her sleeve is about 56 to the right of her head.
test "the student's arm counts only while it's raised" {
  var cord = cord_of([41; knots], 6)
  cord.watches[6].offset = 22.0
  sleeve = student_head(Layout.wide.hang(cord)[6]).moved(56.0, -4.0)
  expect knot_touched(:wide, sleeve, cord, true) == 6
  expect knot_touched(:wide, sleeve, cord, false) is none
}
