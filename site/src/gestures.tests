import test_tabs { becomes_true, css, wait }
import ./helpers { grab, lean, open_page, point, sway, widest_lean }

with test_tabs

// 31 units are 10 cm, which on a chain of 41 cm is 14 degrees.
test "the gold watch follows a drag, and swings freely once it's let go" {
  tab = open_page()
  grab(tab)
  point(tab, 631.0, 190.0)
  wait(2s)
  expect lean(tab, "own") == 14.0
  tab.pointer_up()
  expect becomes_true(1s, () => lean(tab, "own") < -12.0)
}

test "a pointer that isn't pressed moves nothing" {
  tab = open_page()
  point(tab, 631.0, 190.0)
  wait(1s)
  expect lean(tab, "own") == 0.0
}

test "a drag off the stage takes the watch only as far as the hand's 22 cm" {
  tab = open_page()
  grab(tab)
  point(tab, 1300.0, 190.0)
  wait(1s)
  expect lean(tab, "own") == 30.7
}

test "a far watch of the right length answers, and the nearest ones don't" {
  tab = open_page()
  sway(tab, 75, 12)
  expect widest_lean(tab, "ada") > 6.0
  expect widest_lean(tab, "felix") < 3.0 and widest_lean(tab, "greta") < 3.0
}

test "the arrow keys lead the watch, and Space lets it go" {
  tab = open_page()
  tab.press_in(css("#stage"), "left")
  wait(1s)
  expect lean(tab, "own") == -19.6
  tab.press("right")
  wait(1s)
  expect lean(tab, "own") == 19.6
  tab.press("space")
  expect becomes_true(1s, () => lean(tab, "own") < -15.0)
}

test "a second finger doesn't disturb the first, and an interrupted touch lets go" {
  tab = open_page()
  tab.finger_down(css("#stage"), 631.0, 190.0)
  tab.finger_down(css("#stage"), 570.0, 190.0, finger: 2)
  tab.finger_up(finger: 2)
  wait(2s)
  expect (lean(tab, "own") - 14.0).abs() < 0.5
  tab.cancel_touch()
  expect becomes_true(1s, () => lean(tab, "own") < -12.0)
}
