import test_tabs { BrowserTab, becomes_true, css, wait }
import ./cast { Volunteer }
import ./helpers {
  drop, lean, open_busy_page, open_page, readings, sleepers, sway, swings_and_counts, widest_lean,
}
import ./pointers {
  books, curtain_by, face_of, gold_watch, lift, move_to, pole_of, press_at, press_down,
}

with test_tabs

// On a chain of 41 cm, 10 cm is 14 degrees.
test "the gold watch follows a drag, and swings freely once it's let go" {
  tab = open_page()
  press_down(tab, gold_watch(tab))
  move_to(tab, gold_watch(tab, right: 10.0))
  wait(2s)
  expect lean(tab, "own") == 14.0
  lift(tab)
  expect becomes_true(1s, () => lean(tab, "own") < -12.0)
}

test "a pointer that isn't pressed moves nothing" {
  tab = open_page()
  move_to(tab, gold_watch(tab, right: 10.0))
  wait(1s)
  expect lean(tab, "own") == 0.0
}

test "a drag off the stage takes the watch only as far as the hand's 22 cm" {
  tab = open_page()
  press_down(tab, gold_watch(tab))
  move_to(tab, gold_watch(tab).moved(700.0, 0.0))
  wait(1s)
  expect lean(tab, "own") == 30.7
}

test "a far watch of the right length answers, and the nearest ones don't" {
  tab = open_page()
  sway(tab, 75, 12)
  expect widest_lean(tab, "ada") > 6.0
  expect widest_lean(tab, "felix") < 3.0 and widest_lean(tab, "greta") < 3.0
}

test "a second finger doesn't disturb the first, and an interrupted touch lets go" {
  tab = open_page()
  press_down(tab, gold_watch(tab, right: 10.0), :finger)
  press_down(tab, gold_watch(tab, right: -10.0), :second_finger)
  lift(tab, :second_finger)
  wait(2s)
  expect (lean(tab, "own") - 14.0).abs() < 0.5
  tab.cancel_touch()
  expect becomes_true(1s, () => lean(tab, "own") < -12.0)
}

test "lifting a finger from the watch doesn't stop the steady sway that another has set" {
  tab = open_page()
  press_down(tab, gold_watch(tab, right: 10.0), :finger)
  tab.type("Steady sway", "90")
  lift(tab, :finger)
  expect readings(tab)[1] == "90 swings a minute"
}

test "a pointer that's resting on a volunteer doesn't undo what their slider has set" {
  tab = open_page()
  ada = each(face_of(tab, :ada), curtain_by(tab, :ada))
  press_down(tab, ada)
  expect tab.value("Aim for") == "ada"
  tab.type("Ada’s chain", "30")
  move_to(tab, ada.moved(0.0, 1.0))
  expect drop(tab, "ada") == 30.0
}

fn settings(tab: BrowserTab) -> List<Text> {
  tab.texts(css("#caption, .reading")) + ["Ada hangs {drop(tab, "ada")}"]
}

test "whatever a control does during a drag, a tremor and a release leave it done" {
  set_time_limit(5m)
  tab = open_page()
  spot = each(books(tab), face_of(tab, :ada), curtain_by(tab, :ada))
  is_swaying = spot == books(tab)
  tab.type("Aim for", "Ada")
  buttons = tab.texts(css("button"))
  sliders = ["Ada’s chain", "Steady sway", "Her own chain"]
  expect buttons.size + sliders.size == 15
  control = each(0..15)

  // This button does something only while she's asleep.
  if buttons.get(control) == "Wake Ada" {
    tab.click("Sway at Ada’s rhythm")
    expect becomes_true(40s, () => not tab.is_disabled("Wake Ada"))
  }

  tab.type("Steady sway", "70")
  press_down(tab, spot, :finger)
  move_to(tab, spot.moved(0.0, -39.0), :finger)
  expect if is_swaying { readings(tab)[1] == "off" } else { drop(tab, "ada") == 53.0 }
  if control < buttons.size {
    tab.press_in(buttons[control], "enter")
  } else {
    tab.type(sliders[control - buttons.size], "90")
  }

  (as_set, was_open) = (settings(tab), tab.is_disabled("Let go"))
  move_to(tab, spot.moved(4.0, -39.0), :finger)
  expect settings(tab) == as_set and tab.is_disabled("Let go") == was_open
  lift(tab, :finger)
  expect settings(tab) == as_set
}

// After the first 8 units of a drag, each 3.1 are a centimeter.
test "a press chooses a volunteer, and a drag changes their chain until it ends" {
  tab = open_page()
  ada = each(face_of(tab, :ada), curtain_by(tab, :ada))
  press_down(tab, ada)
  move_to(tab, ada.moved(0.0, -6.0))
  expect tab.value("Ada’s chain") == "63"
  move_to(tab, ada.moved(222.0, -70.0))
  expect tab.value("Ada’s chain") == "43"
  move_to(tab, ada.moved(222.0, -310.0))
  lift(tab)
  move_to(tab, ada.moved(0.0, 80.0))
  expect readings(tab)[0] == "18 cm, prefers 141 swings a minute"
}

test "choosing a volunteer doesn't stop a steady sway" {
  tab = open_page()
  tab.type("Steady sway", "90")
  press_at(tab, each(face_of(tab, :ada), curtain_by(tab, :ada)))
  expect readings(tab)[..2] == ["63 cm, prefers 75 swings a minute", "90 swings a minute"]
}

test "dragging a volunteer disturbs no swing, count or sleeper, not even their own" {
  set_time_limit(2m)
  tab = open_busy_page()
  expect swings_and_counts(tab, but_watch: "ada").has("5")
  for who in [Volunteer.ada, :edith, :leon] {
    at_first = swings_and_counts(tab, but_watch: who.name)
    pole = pole_of(tab, who)
    press_down(tab, pole)
    move_to(tab, pole.moved(0.0, -39.0))
    expect drop(tab, who.name) == F64(who.first_length - 10)
    expect swings_and_counts(tab, but_watch: who.name) == at_first
    move_to(tab, pole)
    lift(tab)
    expect swings_and_counts(tab, but_watch: who.name) == at_first
  }

  // Five more swings at 81 a minute take 3.7 seconds.
  wait(3s)
  expect sleepers(tab) == [:leon]
  wait(1s)
  expect sleepers(tab) == [:edith, :leon]
}

test "two fingers each change their own chain, while a third holds the watch" {
  tab = open_page()
  (ada, leon) =
    each((face_of(tab, :ada), face_of(tab, :leon)), (curtain_by(tab, :ada), curtain_by(tab, :leon)))

  press_down(tab, gold_watch(tab, right: 10.0), :finger)
  press_down(tab, ada, :second_finger)
  press_down(tab, leon, :third_finger)
  move_to(tab, ada.moved(0.0, -39.0), :second_finger)
  move_to(tab, leon.moved(0.0, 70.0), :third_finger)
  lift(tab, :second_finger)
  lift(tab, :third_finger)
  wait(2s)
  expect (drop(tab, "ada"), drop(tab, "leon")) == (53.0, 68.0)
  expect lean(tab, "own").is_near(14.0, 0.5)
}

test "a right click does nothing" {
  tab = open_page()
  move_to(tab, each(face_of(tab, :ada), curtain_by(tab, :ada)))
  tab.right_click(css("#stage"))
  expect tab.value("Aim for") == "edith"
}
