// Looking back, replaying, and changing an earlier moment.
import test_tabs { css, wait }
import ./helpers {
  clock, drop, ends, is_looking_back, lean, marks, moment, open_page, open_paused_at_fast, pace,
  readings, run_trial, run_until, sleepers, so_far, sway,
}
import ./pointers { face_of, move_to, press_down }

with test_tabs

test "going back pauses, and shows Edith awake until her time" {
  set_time_limit(2m)
  tab = open_paused_at_fast(25.0)
  (left, present) = (clock(tab), moment(tab))
  tab.click("Play")
  tab.type("Time", "17.0")
  expect pace(tab) == "Paused at Fast" and clock(tab) == 17.0 and is_looking_back(tab)
  expect tab.texts(css("#sitter-edith .streak, #tally")) == ["6", "0 of 12 asleep"]
  expect tab.has_text(css("#caption"), "Can you put Edith to sleep?")
  expect marks(tab) == ["E"]
  tab.type("Time", "19.7")
  expect tab.texts(css("#sitter-edith .streak")) == ["9"] and sleepers(tab).is_empty()
  tab.type("Time", "19.8")
  expect sleepers(tab) == [:edith] and ends(tab) == [0.0, left]
  tab.type("Time", "{left}")
  expect moment(tab) == present and not is_looking_back(tab)
}

test "a looser cord at an earlier moment replaces what came after, and is replayed" {
  set_time_limit(3m)
  both = "So far: Edith (14.6 s) and Ada (15.8 s)."
  tab = open_paused_at_fast(25.0)
  tab.type("Time", "4.9")
  before = moment(tab)
  tab.type("Time", "5.0")
  tab.type("Tightness", "2")
  expect ends(tab) == [0.0, 5.0] and not is_looking_back(tab) and pace(tab) == "Paused at Fast"
  expect marks(tab).is_empty()
  tab.click("Play")
  run_until(tab, 20.0)
  expect so_far(tab) == both and marks(tab) == ["E", "A"]
  expect tab.texts(css("#caption")) == ["Oops! Ada nodded off, and she was aiming for Edith."]
  tab.type("Time", "5.0")
  expect tab.value("Tightness") == "2"
  tab.type("Time", "4.9")
  expect moment(tab) == before
  tab.type("Time", "4.0")
  expect tab.value("Tightness") == "6"
  tab.click("Normal")
  tab.click("Play")
  always(
    () => tab.value("Tightness") == if clock(tab) < 5.0 { "6" } else { "2" },
    () => run_until(tab, 6.0),
  )

  tab.click("Fast")
  run_until(tab, 17.0)
  expect so_far(tab) == both and is_looking_back(tab)
  run_until(tab, 22.0)
  expect not is_looking_back(tab) and ends(tab) == [0.0, clock(tab)]
}

test "her own swaying is replayed, until a key takes over at Normal" {
  set_time_limit(3m)
  tab = open_page()
  sway(tab, 87, 25)
  listed = so_far(tab)
  expect sleepers(tab) == [:leon]
  tab.type("Time", "0.0")
  expect sleepers(tab).is_empty() and not tab.is_disabled("Let go")
  tab.click("Fast")
  tab.click("Play")
  run_until(tab, 20.0)
  expect so_far(tab) == listed and tab.has_text(css("#prediction"), "The strongest rhythm is 87,")
  tab.click("Pause")
  tab.press_in(css("#stage"), each("left", "right"))
  expect pace(tab) == "Playing at Normal" and not is_looking_back(tab)
}

test "going back brings back an experiment that she ended" {
  set_time_limit(2m)
  tab = open_page()
  tab.click("Pause")
  tab.click("Back and forth")
  expect pace(tab) == "Paused at Normal" and clock(tab) == 0.0
  at_first = moment(tab)
  tab.click("Play")
  run_until(tab, 20.0)
  tab.type("Aim for", "Basil")
  expect so_far(tab) == "So far: Iris (9.0 s)."
  tab.type("Time", "3.0")
  expect tab.texts(css(".experiments [aria-pressed=true]")) == ["Back and forth"]
  expect tab.has_text(css("#caption"), "Her chain matches Iris’s.")
  expect tab.value("Aim for") == "iris" and sleepers(tab).is_empty()

  // Her hand is open already, so this is no change.
  tab.press_in(css("#stage"), "space")
  tab.type("Time", "0.0")
  expect moment(tab) == at_first and ends(tab)[1] >= 20.0
}

test "the same person, the same value, a pause and a speed drop nothing" {
  tab = open_paused_at_fast(6.0)
  (left, present) = (clock(tab), moment(tab))
  tab.type("Time", "2.0")
  tab.type("Aim for", "Edith")
  for slider in ["Edith’s chain", "Her own chain", "Tightness", "Steady sway"] {
    tab.type(slider, tab.value(slider))
  }

  for button in ["Sway at Edith’s rhythm", "Slow", "Play", "Pause", "Normal"] { tab.click(button) }
  expect is_looking_back(tab)
  tab.type("Time", "{left}")
  expect moment(tab) == present
}

test "each kind of change makes an earlier moment the present, paused or in a replay" {
  set_time_limit(2m)
  tab = open_paused_at_fast(6.0)
  tab.type("Time", "2.0")
  if each(false, true) { tab.click("Play") }
  as_set = pace(tab)
  match each("Aim for", "Edith’s chain", "Her own chain", "Steady sway", "Let go") {
    "Aim for" => tab.type("Aim for", "Ada")
    "Let go" => tab.click("Let go")
    slider => tab.type(slider, "90")
  }

  expect ends(tab) == [0.0, 2.0] and not is_looking_back(tab) and pace(tab) == as_set
}

test "after a change, a hand that was leading stays where it was led" {
  tab = open_page()
  tab.press_in(css("#stage"), "right")
  wait(2s)
  tab.press("left")
  wait(2s)
  tab.type("Time", "1.0")
  tab.type("Edith’s chain", "30")
  tab.click("Play")
  wait(4s)
  expect lean(tab, "own") == 19.6 and drop(tab, "edith") == 30.0
}

test "on the stage, pressing the one she's aiming for drops nothing, and dragging them does" {
  tab = open_paused_at_fast(3.0)
  tab.type("Time", "1.0")
  edith = face_of(tab, :edith)
  press_down(tab, edith)
  move_to(tab, edith.moved(0.0, 4.0))
  expect is_looking_back(tab)
  move_to(tab, edith.moved(0.0, -39.0))
  expect ends(tab) == [0.0, 1.0] and readings(tab)[0].starts_with("45 cm")
}

test "each moment is just as it first was, both before a replay and after it" {
  set_time_limit(3m)
  tab = open_page()
  tab.click("Two rhythms")
  var seen = List<(F64, List<Text>)>()
  for (control, value) in [
    ("Tightness", "1"), ("Aim for", "Ada"), ("Ada’s chain", "73"), ("Steady sway", "70"),
  ] {
    wait(2s)
    tab.type("Time", (clock(tab) - 1.0).to_fixed(1))
    tab.type(control, value)
    seen.push((clock(tab), moment(tab)))
    tab.click("Play")
  }

  wait(1s)
  for (time, was) in reverse seen {
    tab.type("Time", "{time}")
    expect moment(tab) == was
  }

  tab.click("Play")
  wait(10s)
  for (time, was) in seen {
    tab.type("Time", "{time}")
    expect moment(tab) == was
  }
}

test "waking everyone keeps the settings of the moment that's shown, and its steady sway's thumb" {
  set_time_limit(2m)
  tab = open_page()
  run_trial(tab)
  tab.type("Time", "10.0")
  tab.type("Edith’s chain", "30")
  tab.type("Tightness", "2")
  tab.click("Play")
  wait(3s)
  tab.type("Time", "5.0")
  tab.click("Wake everyone")
  expect tab.value("Edith’s chain") == "55" and tab.value("Tightness") == "6"
  expect pace(tab) == "Paused at Normal" and clock(tab) == 0.0
  expect readings(tab)[1] == "off" and tab.value("Steady sway") == "81"
  tab.click("Two rhythms")
  expect tab.value("Steady sway") == "81"
  tab.click("All alike")
  expect tab.value("Steady sway") == "93"
}
