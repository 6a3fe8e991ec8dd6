// What a pause stops, and which moment it stops on.
import test_tabs { BrowserTab, becomes_true, css, wait }
import ./helpers {
  clock, ends, marks, moment, numbers, open_page, pace, readings, run_until, sleepers, so_far,
  sway_until, swings_and_counts,
}

with test_tabs

test "a pause freezes the show, while the prediction still follows a chain" {
  set_time_limit(2m)
  tab = open_page()
  sway_until(tab, 10.0)
  tab.click("Pause")
  (time, seen) = (clock(tab), swings_and_counts(tab))
  wait(30s)
  expect clock(tab) == time and swings_and_counts(tab) == seen
  expect tab.texts(css("#prediction strong")) == ["Edith"]
  tab.type("Edith’s chain", "30")
  expect tab.texts(css("#prediction"))
    == ["Predicted sleeper: Leon. The strongest rhythm is 81, and the nearest chain prefers 86."]
  tab.type("Edith’s chain", "55")
  expect pace(tab) == "Paused at Normal"
  tab.click("Play")
  run_until(tab, 20.0)
  expect so_far(tab) == "So far: Edith (19.8 s)."
}

test "P on the stage pauses and plays, once however long it's held, and stops the ring too" {
  tab = open_page()
  tab.focus(css("#stage"))
  tab.key_down("p")
  tab.key_repeat("p")
  tab.key_up("p")
  ring = numbers(tab, "#guide", "transform")
  wait(1s)
  expect pace(tab) == "Paused at Normal" and numbers(tab, "#guide", "transform") == ring
  tab.press("shift+p")
  wait(1s)
  expect pace(tab) == "Playing at Normal" and numbers(tab, "#guide", "transform") != ring
}

fn play_on_and_return(tab: BrowserTab, seconds: F64) {
  tab.click("Play")
  wait(3s)
  tab.type("Time", seconds.to_fixed(1))
}

test "two changes made in a pause are both there when she goes back to its time" {
  set_time_limit(2m)
  tab = open_page()
  sway_until(tab, 5.0, into: 50ms)
  if each(true, false) {
    tab.click("Pause")
  } else {
    tab.type("Time", "4.0")
    tab.type("Time", "{ends(tab)[1]}")
  }

  noted = clock(tab)
  tab.type("Tightness", "2")
  play_on_and_return(tab, noted)
  expect tab.value("Tightness") == "2"
  tab.type("Time", (noted - 0.1).to_fixed(1))
  expect tab.value("Tightness") == "6"
  tab.type("Time", "{noted}")
  tab.type("Edith’s chain", "56")
  play_on_and_return(tab, noted)
  expect tab.value("Tightness") == "2" and tab.value("Edith’s chain") == "56"
}

type Stop = button | key | right_end | in_a_replay | at_a_replays_end

test "however a pause begins, it keeps what she had just done, and its time keeps what she does" {
  set_time_limit(3m)
  tab = open_page()
  sway_until(tab, 1.0, into: some(each(20ms, 80ms)))
  tab.set_frame_rate(100)
  tab.type("Her own chain", "50")
  match each(Stop.button, :key, :right_end, :in_a_replay, :at_a_replays_end) {
    :button => tab.click("Pause")
    :key => tab.press_in(css("#stage"), "p")
    :right_end => {
      tab.type("Time", "0.5")
      tab.type("Time", "1.0")
    }
    replay => {
      if replay == :in_a_replay { wait(500ms) }
      tab.type("Time", "0.9")
      tab.click("Play")
      wait(if replay == :in_a_replay { 250ms } else { 110ms })
      tab.click("Pause")
    }
  }

  expect readings(tab)[2].starts_with("50 cm") and pace(tab) == "Paused at Normal"
  for (control, value) in [("Tightness", "2"), ("Aim for", "Ada"), ("Steady sway", "70")] {
    tab.type(control, value)
  }

  (noted, seen) = (clock(tab), moment(tab))
  tab.click("Play")
  wait(300ms)
  tab.type("Time", "{noted}")
  expect moment(tab) == seen
}

test "a looser cord at 10.0 s gives the same nods, however she came to be paused there" {
  set_time_limit(3m)
  pressed = each(some(10ms), some(80ms), none)
  tab = open_page()
  sway_until(tab, 9.9, into: pressed else 30ms)
  if pressed is none {
    run_until(tab, 30.0)
    tab.type("Time", "10.0")
  } else {
    tab.click("Pause")
  }

  expect clock(tab) == 10.0
  tab.type("Tightness", "2")
  tab.click("Fast")
  tab.click("Play")
  run_until(tab, 25.0)
  expect so_far(tab) == "So far: Edith (18.3 s) and Ada (20.3 s)."
}

test "a pause keeps a nod from earlier in its tenth" {
  set_time_limit(2m)
  tab = open_page()
  sway_until(tab, 19.7, into: 0ms)
  tab.set_frame_rate(100)
  expect becomes_true(100ms, () => sleepers(tab) == [:edith])
  tab.click("Pause")
  expect clock(tab) == 19.8 and so_far(tab) == "So far: Edith (19.8 s)." and marks(tab) == ["E"]
}
