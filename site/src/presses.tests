import test_tabs { BoundingBox, wait }
import ./chain { Length }
import ./cord { Offset, Tension, cord_of, tightest }
import ./helpers {
  ends, expect_trial_kept, marks, moment, numbers, open_page, open_phone, pace, readings, run_trial,
  run_until, so_far,
}
import ./layout { floor }
import ./pointers { Pointer, books, curtain_by, drawn, pole_of, press_at, spot_in }

test "a press on a watch is for that watch, even when it has swung over a neighbor" {
  var cord = cord_of([60; knots], tightest)
  cord.watches[middle].offset = 22.0
  center = Layout.narrow.hang(cord)[middle].center()
  expect knot_under(:narrow, center, cord, :goes_to_a_column) == middle
  expect knot_under(:narrow, Point { ..center, y: floor }, cord, :goes_to_a_column) == middle + 1
}

test "a press on the gold watch takes it, even when it's in front of Felix's" {
  var cord = cord_of([60; knots], tightest)
  cord.watches[middle].offset = -18.0
  cord.watches[middle - 1].offset = 9.0
  center = Layout.narrow.hang(cord)[middle].center()
  expect knot_under(:narrow, center, cord, :goes_to_a_column) == middle
}

// The volunteers' watches are painted from left to right, and the larger gold one last.
test "a press on any watch that shows is for that watch" (
  plan: Layout,
  length: chain.Length,
  offsets: [Offset; knots],
  nudge: (Offset, Offset),
) {
  cord = cord_of([length; knots], 6, offsets: offsets)
  centers = plan.hang(cord).map(hanging => hanging.center())
  for pressed in centers {
    point = Point { x: pressed.x + F64(nudge.0), y: pressed.y + F64(nudge.1) }
    var showing: Int? = none
    for knot in [0, 1, 2, 3, 4, 5, 7, 8, 9, 10, 11, 12, 6] {
      distance = (centers[knot].x - point.x).hypot(centers[knot].y - point.y)
      if distance < if knot == 6 { 21.75 } else { 15.0 } { showing = knot }
    }

    if showing is some(knot) {
      expect knot_under(plan, point, cord, :goes_to_a_column) == knot
    }
  }
}

// A face is a circle of 22, a little under where its watch hangs at rest.
test "a press on a face is for that person, unless a watch has swung in front" (
  plan: Layout,
  lengths: [Length; knots],
  offsets: [Offset; knots],
  tension: Tension,
  nudge: (Offset, Offset),
) {
  cord = cord_of(lengths, tension, offsets: offsets)
  hangings = plan.hang(cord)
  for knot, hanging in hangings {
    face = hanging.home().moved(0.0, if knot == 6 { 58.0 } else { 48.0 })
    point = face.moved(F64(nudge.0) * 0.7, F64(nudge.1) * 0.7)
    expect knot_under(plan, point, cord, :needs_a_person(false))
      == (watch_under(point, hangings) else knot)
  }
}

// Someone's feet are some 140 under their watch, and the student's arm reaches 30 past hers.
test "a press is never for someone whose watch, name and body are all far from it" (
  plan: Layout,
  lengths: [Length; knots],
  offsets: [Offset; knots],
  tension: Tension,
  is_holding: Bool,
) {
  cord = cord_of(lengths, tension, offsets: offsets)
  hangings = plan.hang(cord)
  for x in 0..1200 by 53 {
    for y in 0..620 by 47 {
      point = Point { x: F64(x), y: F64(y) }
      knot = knot_under(plan, point, cord, :needs_a_person(is_holding)) else continue
      (home, watch) = (hangings[knot].home(), hangings[knot].center())
      (aside, under) = ((point.x - home.x).abs(), point.y - home.y)
      is_by_body = aside <= 40.0 and 0.0 <= under <= 160.0
      is_by_name = knot != 6 and aside <= 40.0 and point.y >= 566.0
      is_by_arm = knot == 6 and aside <= 110.0 and watch.y - 10.0 <= point.y <= home.y + 130.0
      expect is_by_body or is_by_name or is_by_arm or watch.distance_to(point) <= 34.0
    }
  }
}

// With her watch at 22 cm, the middle of her sleeve is about 56 to the right of her head.
test "the student's arm counts only while it's raised" {
  var cord = cord_of([41; knots], 6)
  cord.watches[6].offset = 22.0
  sleeve = figures.student_head(Layout.wide.hang(cord)[6]).moved(56.0, -4.0)
  expect knot_under(:wide, sleeve, cord, :needs_a_person(true)) == 6
  expect knot_under(:wide, sleeve, cord, :needs_a_person(false)) is none
}

test "the ends of a name don't aim for the neighbor, on a phone or in a narrow window"
    with test_tabs {
  set_time_limit(3m)
  pointer = each(Pointer.finger, :mouse)
  tab = if pointer == :finger { open_phone() } else { open_page() }
  if pointer == :mouse { tab.resize(690, 800) }
  tab.type("Aim for", "Jonah")
  tab.click("Sway at Jonah’s rhythm")
  wait(19s)
  run_until(tab, 20.0)
  tab.type("Time", "5.0")
  for across in [0.08, 0.9] {
    press_at(tab, spot_in(drawn(tab, "#plate-jonah text")[0], across, 0.5), pointer)
    expect tab.value("Aim for") == "jonah" and ends(tab) == [0.0, 20.0]
  }

  for name in ["basil", "greta"] {
    press_at(tab, spot_in(drawn(tab, "#plate-{name} text")[0], 0.93, 0.5), pointer)
    expect tab.value("Aim for") == name
  }
}

// The names are measured as they're drawn, so this holds in whatever font the browser has.
test "every name aims for its owner, out to the corners of its letters, at every width"
    with test_tabs {
  set_time_limit(3m)
  (width, pointer) = each((320, Pointer.finger), (699, :mouse), (700, :finger), (1280, :mouse))
  tab = open_page()
  tab.resize(width, 800)
  names = drawn(tab, "[id^=plate-] text")
  for (across, down) in [(0.0, 0.25), (1.0, 0.25), (0.0, 0.8), (1.0, 0.8)] {
    for seat, who in Volunteer.all {
      press_at(tab, spot_in(names[seat], across, down), pointer)
      expect tab.value("Aim for") == who.name
    }
  }
}

test "while she's looking back, a press on the curtain only gives the stage the focus"
    with test_tabs {
  set_time_limit(3m)
  tab = open_page()
  run_trial(tab)
  seen = moment(tab)
  corner = Point { x: 1190.0, y: 10.0 }
  word = spot_in(drawn(tab, "#paused")[0], 0.5, 0.5)
  between_poles = pole_of(tab, :ada).moved(37.0, 20.0)
  for spot in [corner, word, between_poles, curtain_by(tab, :ada)] {
    press_at(tab, spot)
    expect_trial_kept(tab)
  }

  press_at(tab, corner, to: Point { ..corner, y: 300.0 })
  expect_trial_kept(tab)
  expect moment(tab) == seen
  tab.press("p")
  wait(14s)
  run_until(tab, 20.0)
  expect so_far(tab) == "So far: Edith (19.8 s)."
  tab.type("Time", "5.0")
  press_at(tab, spot_in(drawn(tab, "#sitter-leon .head")[0], 0.5, 0.5))
  expect tab.value("Aim for") == "leon" and ends(tab) == [0.0, 5.0]
}

// The grid falls on chains, poles and books, as well as on the curtain, the floor and the apron.
test "while she's looking back, no press or drag that starts clear of everyone changes anything"
    with test_tabs {
  set_time_limit(3m)
  (width, pointer, is_replaying) = each((1280, Pointer.mouse, false), (390, Pointer.finger, true))
  tab = open_page()
  tab.resize(width, 800)
  tab.click("Sway at Edith’s rhythm")
  wait(2s)
  tab.type("Time", "1.0")
  if is_replaying { tab.click("Play") }
  (seen, span, as_set) = (moment(tab), ends(tab), pace(tab))
  figures = drawn(tab, ".watch, .head, .arms, .sleeves, .legs, [id^=plate-]")
  center = numbers(tab, "#stage", "viewBox")[2] / 2.0
  poles = [Volunteer.ada, :edith, :jonah].map(who => pole_of(tab, who).x)
  var tried = 0
  for x in poles + [15.0, center, center + 55.0, center * 2.0 - 15.0] {
    for y in [20.0, 110.0, 270.0, 430.0, 540.0, 600.0] {
      around = BoundingBox { x: x - 20.0, y: y - 20.0, width: 40.0, height: 40.0 }
      if figures.any(figure => figure.overlaps(around)) { continue }
      press_at(tab, Point { x, y }, pointer, to: Point { x: poles[0], y: 290.0 })
      expect ends(tab) == span
      tried += 1
    }
  }

  expect tried >= 25 and moment(tab) == seen and pace(tab) == as_set
}

test "while she's looking back, a press still counts on a watch, a name or any part of a person"
    with test_tabs {
  set_time_limit(3m)
  tab = open_page()
  tab.resize(each(1280, 390), 800)
  for (selector, across, down, taken) in [
    ("#watch-ada .case", 0.5, 0.5, "ada"),
    ("#plate-cora text", 0.0, 0.5, "cora"),
    ("#sitter-basil .head", 1.0, 0.5, "basil"),
    ("#sitter-hugo .shoes", 0.0, 1.0, "hugo"),
    ("#watch-own .case", 0.5, 0.5, "own"),
    ("#student .head", 0.5, 0.5, "own"),
    ("#student > circle:last-of-type", 0.8, 0.8, "own"),
    ("#student .shoes", 1.0, 1.0, "own"),
  ] {
    tab.click("Start over")
    tab.click("Sway at Edith’s rhythm")
    wait(600ms)
    tab.type("Time", "0.3")
    press_at(tab, spot_in(drawn(tab, selector)[0], across, down))
    expect ends(tab) == [0.0, 0.3]
    if taken == "own" {
      expect pace(tab) == "Playing at Normal" and tab.value("Aim for") == "edith"
    } else {
      expect tab.value("Aim for") == taken
    }
  }
}

test "the books and the curtain are nobody while she's looking back, and count in the present"
    with test_tabs {
  set_time_limit(3m)
  tab = open_page()
  run_trial(tab)
  press_at(tab, books(tab))
  expect_trial_kept(tab)
  tab.type("Time", "30.0")
  press_at(tab, Point { x: 1190.0, y: 10.0 })
  expect tab.value("Aim for") == "leon" and pace(tab) == "Paused at Normal"
  press_at(tab, books(tab))
  expect pace(tab) == "Playing at Normal" and readings(tab)[1] == "off" and marks(tab) == ["E"]
}
