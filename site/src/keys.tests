import test_tabs { becomes_true, css, wait }
import ./helpers {
  drop, ends, lean, marks, moment, open_page, pace, readings, run_trial, run_until, sleepers,
  so_far,
}
import ./pointers { gold_watch, move_to, press_down }

with test_tabs

test "the arrow keys lead the watch, and Space lets it go" {
  tab = open_page()
  tab.press_in(css("#stage"), "left")
  wait(1s)
  expect lean(tab, "own") == -19.6
  tab.press("right")
  wait(1s)
  expect lean(tab, "own") == 19.6
  tab.press("space")
  expect becomes_true(1s, () => lean(tab, "own") < -15.0)
}

// The arrows sway so hard at this rhythm that Jonah nods off too.
test "keys can sway gently enough to put Cora alone to sleep" {
  set_time_limit(2m)
  tab = open_page()
  tab.focus(css("#stage"))
  for swing in 0..65 {
    tab.press(if swing % 2 == 0 { "3" } else { "7" })
    wait(1m / 65)
  }

  expect sleepers(tab) == [:cora]
}

test "wherever a pointer can hold the watch, some key holds it within 3 cm" {
  tab = open_page()
  var offsets = List<F64>()
  for key in ["left", "right", "1", "2", "3", "4", "5", "6", "7", "8", "9"] {
    tab.press_in(css("#stage"), key)
    wait(1s)
    offsets.push(lean(tab, "own").to_radians() * drop(tab, "own"))
  }

  for wanted in -22..=22 {
    expect offsets.any(offset => offset.is_near(F64(wanted), 3.0))
  }

  // The digits run from left to right, as they do on the keyboard.
  for i in 3..offsets.size { expect offsets[i - 1] < offsets[i] }
}

test "Space ends a drag, so that the next move doesn't snatch the watch back" {
  tab = open_page()
  press_down(tab, gold_watch(tab))
  tab.press_in(css("#stage"), "space")
  move_to(tab, gold_watch(tab, right: 10.0))
  expect tab.is_disabled("Let go")
}

test "a browser's shortcut and a stray key do nothing" {
  tab = open_page()
  for key in ["ctrl+left", "a"] {
    tab.press_in(css("#stage"), key)
    expect tab.is_disabled("Let go")
  }
}

test "Space doesn't scroll the page, and Tab still leaves the stage" {
  tab = open_page()
  tab.resize(1280, 500)
  tab.focus(css("#stage"))
  top = tab.bounding_box(css("#stage")).y
  tab.press("space")
  wait(1s)
  expect tab.bounding_box(css("#stage")).y == top and tab.is_focused(css("#stage"))
  tab.press("tab")
  expect not tab.is_focused(css("#stage"))
}

test "while she's looking back, 0 changes nothing, and Escape lets go at that moment" {
  set_time_limit(2m)
  tab = open_page()
  run_trial(tab)
  tab.type("Time", "15.0")
  seen = moment(tab)
  tab.press_in(css("#stage"), "0")
  expect moment(tab) == seen and ends(tab) == [0.0, 30.0] and pace(tab) == "Paused at Normal"
  tab.press("escape")
  expect readings(tab)[1] == "off" and pace(tab) == "Paused at Normal"
  expect ends(tab) == [0.0, 15.0] and marks(tab).is_empty()
  tab.click("Play")
  run_until(tab, 30.0)
  expect so_far(tab) == "So far: Edith (19.7 s)."
}
