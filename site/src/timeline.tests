import test_tabs { BrowserTab, becomes_true, css, wait }
import ./cast { Volunteer }
import ./helpers {
  clock, drop, ends, is_looking_back, lean, marks, moment, open_page, open_paused_at_fast, pace,
  readings, run_until, sleepers, so_far, sway, sway_until,
}
import ./pointers { face_of, gold_watch, lift, move_to, press_down }

with test_tabs

test "going back pauses, and shows Edith awake until her time" {
  set_time_limit(2m)
  tab = open_paused_at_fast(25.0)
  (left, present) = (clock(tab), moment(tab))
  tab.click("Play")
  tab.type("Time", "17.0")
  expect pace(tab) == "Paused at Fast" and clock(tab) == 17.0 and is_looking_back(tab)
  expect tab.texts(css("#sitter-edith .streak, #tally")) == ["6", "0 of 12 asleep"]
  expect tab.has_text(css("#caption"), "Can you put Edith to sleep?")
  expect marks(tab) == ["E"]
  tab.type("Time", "19.7")
  expect tab.texts(css("#sitter-edith .streak")) == ["9"] and sleepers(tab).is_empty()
  tab.type("Time", "19.8")
  expect sleepers(tab) == [:edith] and ends(tab) == [0.0, left]
  tab.type("Time", "{left}")
  expect moment(tab) == present and not is_looking_back(tab)
}

test "a looser cord at an earlier moment replaces what came after, and is replayed" {
  set_time_limit(3m)
  both = "So far: Edith (14.6 s) and Ada (15.8 s)."
  tab = open_paused_at_fast(25.0)
  tab.type("Time", "4.9")
  before = moment(tab)
  tab.type("Time", "5.0")
  tab.type("Tightness", "2")
  expect ends(tab) == [0.0, 5.0] and not is_looking_back(tab) and pace(tab) == "Paused at Fast"
  expect marks(tab).is_empty()
  tab.click("Play")
  run_until(tab, 20.0)
  expect so_far(tab) == both and marks(tab) == ["E", "A"]
  expect tab.texts(css("#caption")) == ["Oops! Ada nodded off, and she was aiming for Edith."]
  tab.type("Time", "5.0")
  expect tab.value("Tightness") == "2"
  tab.type("Time", "4.9")
  expect moment(tab) == before
  tab.type("Time", "4.0")
  expect tab.value("Tightness") == "6"
  tab.click("Normal")
  tab.click("Play")
  always(
    () => tab.value("Tightness") == if clock(tab) < 5.0 { "6" } else { "2" },
    () => run_until(tab, 6.0),
  )

  tab.click("Fast")
  run_until(tab, 17.0)
  expect so_far(tab) == both and is_looking_back(tab)
  run_until(tab, 22.0)
  expect not is_looking_back(tab) and ends(tab) == [0.0, clock(tab)]
}

test "her own swaying is replayed, until a key takes over at Normal" {
  set_time_limit(3m)
  tab = open_page()
  sway(tab, 87, 25)
  listed = so_far(tab)
  expect sleepers(tab) == [:leon]
  tab.type("Time", "0.0")
  expect sleepers(tab).is_empty() and not tab.is_disabled("Let go")
  tab.click("Fast")
  tab.click("Play")
  run_until(tab, 20.0)
  expect so_far(tab) == listed and tab.has_text(css("#prediction"), "The strongest rhythm is 87,")
  tab.click("Pause")
  tab.press_in(css("#stage"), each("left", "right"))
  expect pace(tab) == "Playing at Normal" and not is_looking_back(tab)
}

test "going back brings back an experiment that she ended" {
  set_time_limit(2m)
  tab = open_page()
  tab.click("Pause")
  tab.click("Back and forth")
  expect pace(tab) == "Paused at Normal" and clock(tab) == 0.0
  at_first = moment(tab)
  tab.click("Play")
  run_until(tab, 20.0)
  tab.type("Aim for", "Basil")
  expect so_far(tab) == "So far: Iris (9.0 s)."
  tab.type("Time", "3.0")
  expect tab.texts(css(".experiments [aria-pressed=true]")) == ["Back and forth"]
  expect tab.has_text(css("#caption"), "Her chain matches Iris’s.")
  expect tab.value("Aim for") == "iris" and sleepers(tab).is_empty()

  // Her hand is open already, so this is no change.
  tab.press_in(css("#stage"), "space")
  tab.type("Time", "0.0")
  expect moment(tab) == at_first and ends(tab)[1] >= 20.0
}

test "the slider covers the last two minutes, and waking everyone forgets them" {
  set_time_limit(3m)
  tab = open_paused_at_fast(150.0)
  expect ends(tab)[1] == clock(tab) and ends(tab)[0].is_near(clock(tab) - 120.0, 1e-9)
  expect so_far(tab) == "So far: Edith (19.8 s)." and marks(tab).is_empty()
  oldest = ends(tab)[0]
  tab.type("Time", "{oldest}")
  expect clock(tab) == oldest and sleepers(tab) == [:edith]
  tab.click("Wake everyone")
  expect clock(tab) == 0.0 and ends(tab) == [0.0, 0.0] and tab.is_disabled("Time")
  expect pace(tab) == "Paused at Fast" and not is_looking_back(tab)
  tab.click("Start over")
  expect pace(tab) == "Playing at Normal"
}

test "the same person, the same value, a pause and a speed drop nothing" {
  tab = open_paused_at_fast(6.0)
  (left, present) = (clock(tab), moment(tab))
  tab.type("Time", "2.0")
  tab.type("Aim for", "Edith")
  for slider in ["Edith’s chain", "Her own chain", "Tightness", "Steady sway"] {
    tab.type(slider, tab.value(slider))
  }

  for button in ["Sway at Edith’s rhythm", "Slow", "Play", "Pause", "Normal"] { tab.click(button) }
  expect is_looking_back(tab)
  tab.type("Time", "{left}")
  expect moment(tab) == present
}

test "each kind of change makes an earlier moment the present, paused or in a replay" {
  set_time_limit(2m)
  tab = open_paused_at_fast(6.0)
  tab.type("Time", "2.0")
  if each(false, true) { tab.click("Play") }
  as_set = pace(tab)
  match each("Aim for", "Edith’s chain", "Her own chain", "Steady sway", "Let go") {
    "Aim for" => tab.type("Aim for", "Ada")
    "Let go" => tab.click("Let go")
    slider => tab.type(slider, "90")
  }

  expect ends(tab) == [0.0, 2.0] and not is_looking_back(tab) and pace(tab) == as_set
}

test "after a change, a hand that was leading stays where it was led" {
  tab = open_page()
  tab.press_in(css("#stage"), "right")
  wait(2s)
  tab.press("left")
  wait(2s)
  tab.type("Time", "1.0")
  tab.type("Edith’s chain", "30")
  tab.click("Play")
  wait(4s)
  expect lean(tab, "own") == 19.6 and drop(tab, "edith") == 30.0
}

test "going back ends a drag, and lets go at the present and not in the past" {
  set_time_limit(2m)
  tab = open_page()
  press_down(tab, gold_watch(tab))
  move_to(tab, gold_watch(tab, right: 10.0))
  wait(2s)

  // A steady sway has already taken the watch from this drag, but the past has it led.
  is_steady = each(false, true)
  if is_steady { tab.type("Steady sway", "90") }
  left = clock(tab)
  tab.type("Time", "1.0")
  move_to(tab, gold_watch(tab, right: -10.0))
  lift(tab)
  expect is_looking_back(tab) and lean(tab, "own") == 14.0 and not tab.is_disabled("Let go")
  tab.type("Time", "{left}")
  expect tab.is_disabled("Let go") != is_steady
}

test "on the stage, pressing the one she's aiming for drops nothing, and dragging them does" {
  tab = open_paused_at_fast(3.0)
  tab.type("Time", "1.0")
  edith = face_of(tab, :edith)
  press_down(tab, edith)
  move_to(tab, edith.moved(0.0, 4.0))
  expect is_looking_back(tab)
  move_to(tab, edith.moved(0.0, -39.0))
  expect ends(tab) == [0.0, 1.0] and readings(tab)[0].starts_with("45 cm")
}

test "the slider follows the clock, and answers the keys and the pointer" {
  set_time_limit(2m)
  tab = open_paused_at_fast(10.0)
  left = clock(tab)
  expect tab.bounding_box("Time").width > 200.0 and tab.value("Time").to_float() == left
  tab.press_in("Time", "left")
  expect clock(tab).is_near(left - 0.1, 1e-9) and is_looking_back(tab)
  tab.press("home")
  tab.press("right")
  expect clock(tab) == 0.1 and tab.attribute("Time", "aria-valuetext") == "0.1 s"
  tab.press("end")
  expect clock(tab) == left and not is_looking_back(tab)

  box = tab.bounding_box("Time")
  tab.click("Play")
  tab.point_at("Time", box.width / 2.0, box.height / 2.0)
  tab.pointer_down()
  tab.pointer_up()
  expect clock(tab).is_near(left / 2.0, 0.2) and pace(tab) == "Paused at Fast"
  tab.click("Play")
  run_until(tab, 14.0)
  expect tab.value("Time").to_float() == clock(tab)
}

test "a slider that has the focus keeps up with the show, so a key goes back from the present" {
  tab = open_paused_at_fast(2.0)
  tab.click("Play")
  expect tab.bounding_box("Time").width > 200.0
  tab.focus("Time")
  run_until(tab, 5.0)
  left = clock(tab)
  tab.press("left")
  expect clock(tab).is_near(left - 0.1, 1e-9) and pace(tab) == "Paused at Fast"
}

test "the slider reaches the present from a replay that's paused in the same tenth" {
  tab = open_paused_at_fast(1.0)
  tab.click("Slow")
  tab.click("Play")
  run_until(tab, 2.5)
  wait(200ms)
  tab.type("Her own chain", "50")
  tab.type("Time", "2.3")
  tab.click("Play")
  run_until(tab, 2.5)
  tab.click("Pause")
  expect clock(tab) == 2.5 and is_looking_back(tab) and tab.value("Her own chain") == "41"
  tab.press_in("Time", "end")
  expect clock(tab) == 2.6 and not is_looking_back(tab) and tab.value("Her own chain") == "50"
  expect ends(tab) == [0.0, 2.6] and tab.value("Time") == "2.6"
}

test "a mark has its sleeper's color, and points to their time until that leaves the slider" {
  set_time_limit(3m)
  tab = open_paused_at_fast(138.0)
  expect tab.attribute(css(".nod-edith"), "style") == tab.attribute(css("#pin-edith"), "style")
  along = (19.8 - ends(tab)[0]) / 120.0 * 100.0
  expect tab.attribute(css(".nod-edith line"), "x2") == "{along.to_fixed(2)}%"
  tab.click("Normal")
  tab.click("Play")
  always(() => marks(tab).is_empty() == (ends(tab)[0] > 19.8), () => run_until(tab, 141.0))
}

test "twelve nods at nearly one time have twelve marks, none of which covers another" {
  set_time_limit(2m)
  tab = open_page()
  tab.click("Fast")
  tab.click("All alike")
  expect becomes_true(10s, () => marks(tab).size == 12)
  tab.click("Pause")
  for width in [320, 390, 700, 1000, 1280] {
    tab.resize(width, 800)
    heads = tab.bounding_boxes(css(".nod circle"))
    for i in 1..12 { expect heads[i - 1].x + heads[i - 1].width <= heads[i].x }
    expect heads[0].x >= 0.0 and not tab.overflows_horizontally(css("html"))
  }
}

test "a waking is replayed, and both of Edith's nods keep their marks" {
  set_time_limit(3m)
  tab = open_paused_at_fast(26.0)
  tab.type("Time", "24.9")
  before = moment(tab)
  tab.type("Time", "25.0")
  tab.click("Wake Edith")
  woken = moment(tab)
  expect ends(tab) == [0.0, 25.0] and not is_looking_back(tab) and pace(tab) == "Paused at Fast"
  expect marks(tab) == ["E"] and sleepers(tab).is_empty()
  tab.click("Play")
  run_until(tab, 46.0)
  expect tab.attribute(css("#nods"), "aria-label")
    == "Nods on the slider: Edith (19.8 s) and Edith (44.2 s)"
  tab.type("Time", "25.0")
  expect moment(tab) == woken and tab.is_disabled("Wake Edith")
  tab.type("Time", "24.9")
  expect moment(tab) == before and not tab.is_disabled("Wake Edith")
  tab.click("Play")
  run_until(tab, 45.0)
  expect so_far(tab) == "So far: Edith (44.2 s)." and is_looking_back(tab)
  expect marks(tab) == ["E", "E"]

  // Waking her earlier replaces the first waking, and the nod that came of it.
  tab.type("Time", "19.8")
  tab.click("Play")
  tab.click("Wake Edith")
  expect ends(tab) == [0.0, 19.8] and marks(tab) == ["E"] and pace(tab) == "Playing at Fast"
}

test "more marks than fit side by side all stay on the slider, in order" {
  set_time_limit(3m)
  tab = open_page()
  tab.resize(320, 800)
  tab.click("Fast")
  tab.click("All alike")
  run_until(tab, 25.0)
  for who in Volunteer.all {
    tab.type("Aim for", who.title)
    tab.click("Wake {who.title}")
  }

  expect becomes_true(10s, () => marks(tab).size == 24)
  heads = tab.bounding_boxes(css(".nod circle"))
  for i in 1..24 {
    expect heads[i - 1].x + heads[i - 1].width / 2.0 < heads[i].x
  }

  expect heads[0].x >= 0.0 and not tab.overflows_horizontally(css("html"))
}

test "each moment is just as it first was, both before a replay and after it" {
  set_time_limit(3m)
  tab = open_page()
  tab.click("Two rhythms")
  var seen = List<(F64, List<Text>)>()
  for (control, value) in [
    ("Tightness", "1"), ("Aim for", "Ada"), ("Ada’s chain", "73"), ("Steady sway", "70"),
  ] {
    wait(2s)
    tab.type("Time", (clock(tab) - 1.0).to_fixed(1))
    tab.type(control, value)
    seen.push((clock(tab), moment(tab)))
    tab.click("Play")
  }

  wait(1s)
  for (time, was) in reverse seen {
    tab.type("Time", "{time}")
    expect moment(tab) == was
  }

  tab.click("Play")
  wait(10s)
  for (time, was) in seen {
    tab.type("Time", "{time}")
    expect moment(tab) == was
  }
}

// Loosens the cord at 1.0 s, and gives the moment at 3.0 s.
fn loosened(speed: Str, idle: Duration, pauses: Int) -> List<Text> {
  tab = open_page()
  tab.click(speed)
  wait(idle)
  sway_until(tab, 1.5)
  tab.type("Time", "1.0")
  tab.type("Tightness", "2")
  tab.click("Play")
  for _ in 0..pauses {
    wait(130ms)
    tab.click("Pause")
    wait(370ms)
    tab.click("Play")
  }

  run_until(tab, 3.5)
  tab.type("Time", "3.0")
  seen = moment(tab)
  tab.close()
  seen
}

test "neither the speed, nor pauses, nor a wait before she starts changes what happens" {
  set_time_limit(3m)
  plain = loosened("Normal", 0s, 0)
  expect loosened("Slow", 730ms, 2) == plain and loosened("Fast", 1.3s, 3) == plain
}

test "memory doesn't grow once the slider is full" {
  set_time_limit(5m)
  tab = open_page()
  tab.set_frame_rate(4)
  tab.click("Fast")
  tab.click("All alike")
  var sizes = List<Int>()
  for seconds in [150, 60] {
    for round in 0..seconds / 10 {
      tab.type("Tightness", "{5 + round % 2}")
      wait(2.5s)
    }

    sizes.push(tab.memory())
  }

  // A minute's scenes take some 300 KB.
  expect clock(tab) > 200.0 and sizes[1] - sizes[0] < 30_000
}

fn play_on_and_return(tab: BrowserTab, seconds: F64) {
  tab.click("Play")
  wait(3s)
  tab.type("Time", seconds.to_fixed(1))
}

test "two changes made in a pause are both there when she goes back to its time" {
  set_time_limit(2m)
  tab = open_page()
  sway_until(tab, 5.0, into: 50ms)
  if each(true, false) {
    tab.click("Pause")
  } else {
    tab.type("Time", "4.0")
    tab.type("Time", "{ends(tab)[1]}")
  }

  noted = clock(tab)
  tab.type("Tightness", "2")
  play_on_and_return(tab, noted)
  expect tab.value("Tightness") == "2"
  tab.type("Time", (noted - 0.1).to_fixed(1))
  expect tab.value("Tightness") == "6"
  tab.type("Time", "{noted}")
  tab.type("Edith’s chain", "56")
  play_on_and_return(tab, noted)
  expect tab.value("Tightness") == "2" and tab.value("Edith’s chain") == "56"
}

type Stop = button | key | right_end | in_a_replay | at_a_replays_end

test "however a pause begins, it keeps what she had just done, and its time keeps what she does" {
  set_time_limit(3m)
  tab = open_page()
  sway_until(tab, 1.0, into: some(each(20ms, 80ms)))
  tab.set_frame_rate(100)
  tab.type("Her own chain", "50")
  match each(Stop.button, :key, :right_end, :in_a_replay, :at_a_replays_end) {
    :button => tab.click("Pause")
    :key => tab.press_in(css("#stage"), "p")
    :right_end => {
      tab.type("Time", "0.5")
      tab.type("Time", "1.0")
    }
    replay => {
      if replay == :in_a_replay { wait(500ms) }
      tab.type("Time", "0.9")
      tab.click("Play")
      wait(if replay == :in_a_replay { 250ms } else { 110ms })
      tab.click("Pause")
    }
  }

  expect readings(tab)[2].starts_with("50 cm") and pace(tab) == "Paused at Normal"
  for (control, value) in [("Tightness", "2"), ("Aim for", "Ada"), ("Steady sway", "70")] {
    tab.type(control, value)
  }

  (noted, seen) = (clock(tab), moment(tab))
  tab.click("Play")
  wait(300ms)
  tab.type("Time", "{noted}")
  expect moment(tab) == seen
}

test "a looser cord at 10.0 s gives the same nods, however she came to be paused there" {
  set_time_limit(3m)
  pressed = each(some(10ms), some(80ms), none)
  tab = open_page()
  sway_until(tab, 9.9, into: pressed else 30ms)
  if pressed is none {
    run_until(tab, 30.0)
    tab.type("Time", "10.0")
  } else {
    tab.click("Pause")
  }

  expect clock(tab) == 10.0
  tab.type("Tightness", "2")
  tab.click("Fast")
  tab.click("Play")
  run_until(tab, 25.0)
  expect so_far(tab) == "So far: Edith (18.3 s) and Ada (20.3 s)."
}

test "a pause keeps a nod from earlier in its tenth" {
  set_time_limit(2m)
  tab = open_page()
  sway_until(tab, 19.7, into: 0ms)
  tab.set_frame_rate(100)
  expect becomes_true(100ms, () => sleepers(tab) == [:edith])
  tab.click("Pause")
  expect clock(tab) == 19.8 and so_far(tab) == "So far: Edith (19.8 s)." and marks(tab) == ["E"]
}
