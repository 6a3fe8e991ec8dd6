import test_tabs { css, wait }
import ./cast { Volunteer }
import ./helpers {
  clock, drop, ends, is_looking_back, lean, marks, open_page, pace, readings, run_until, so_far,
  sway_until,
}
import ./pointers { gold_watch, lift, move_to, press_down }

with test_tabs

test "pausing or leaving Normal ends a drag of the gold watch, and lets go" {
  set_time_limit(2m)
  control = each("p", "Pause", "Slow", "Fast", "Normal")
  tab = open_page()
  press_down(tab, gold_watch(tab))
  move_to(tab, gold_watch(tab, right: 10.0))
  if control == "p" { tab.press_in(css("#stage"), "p") } else { tab.press_in(control, "enter") }
  as_set = pace(tab)
  move_to(tab, gold_watch(tab, right: -10.0))
  expect tab.is_disabled("Let go") == (control != "Normal") and pace(tab) == as_set
}

test "pausing or leaving Normal keeps a hand that a key has led" {
  tab = open_page()
  tab.press_in(css("#stage"), "right")
  tab.click("Pause")
  tab.click("Fast")
  tab.click("Play")
  wait(1s)
  expect lean(tab, "own") == 19.6
}

test "pausing keeps a steady sway that was set during a drag" {
  tab = open_page()
  press_down(tab, gold_watch(tab))
  tab.type("Steady sway", "90")
  tab.press_in("Pause", "enter")
  expect readings(tab)[1] == "90 swings a minute"
}

test "going back ends a drag, and lets go at the present and not in the past" {
  set_time_limit(2m)
  tab = open_page()
  press_down(tab, gold_watch(tab))
  move_to(tab, gold_watch(tab, right: 10.0))
  wait(2s)

  // A steady sway has already taken the watch from this drag, but the past has it led.
  is_steady = each(false, true)
  if is_steady { tab.type("Steady sway", "90") }
  left = clock(tab)
  tab.type("Time", "1.0")
  move_to(tab, gold_watch(tab, right: -10.0))
  lift(tab)
  expect is_looking_back(tab) and lean(tab, "own") == 14.0 and not tab.is_disabled("Let go")
  tab.type("Time", "{left}")
  expect tab.is_disabled("Let go") != is_steady
}

test "a pause that ends a drag of the gold watch in mid-tenth lets go, and loses nothing" {
  set_time_limit(3m)
  tab = open_page()
  sway_until(tab, 25.0)
  press_down(tab, gold_watch(tab))
  run_until(tab, 26.0, into: 50ms)
  expect clock(tab) == 26.0 and not tab.is_disabled("Let go")
  if each(true, false) { tab.press("p") } else { tab.press_in("Pause", "enter") }
  expect pace(tab) == "Paused at Normal" and clock(tab) == 26.1 and tab.is_disabled("Let go")
  expect ends(tab) == [0.0, 26.1] and marks(tab) == ["E"]
  expect so_far(tab) == "So far: Edith (19.8 s)."
  expect Volunteer.all.all(who => drop(tab, who.name) == F64(who.first_length))
  expect drop(tab, "own") == 41.0 and tab.value("Tightness") == "6"
  move_to(tab, gold_watch(tab, right: 10.0))
  expect pace(tab) == "Paused at Normal" and tab.is_disabled("Let go")
  tab.type("Time", "17.0")
  expect tab.texts(css("#sitter-edith .streak")) == ["6"]
  expect readings(tab)[1] == "81 swings a minute"
}
