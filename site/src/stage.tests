import test_tabs { css, wait }
import ./helpers { numbers, open_page, run_until, sleepers, sway }

with test_tabs

test "a volunteer's lamps light one by one, and they sleep at the tenth" {
  tab = open_page()
  tab.focus(css("#stage"))
  var counts: List<Int> = [0]

  // Each swing takes 0.8 seconds, which is Ada's 75 a minute.
  for step in 0..100 {
    if step % 4 == 0 {
      tab.press(if step % 8 == 0 { "left" } else { "right" })
    }

    wait(200ms)
    lit = tab.count(css("#plate-ada .lit"))
    expect tab.count(css("#sitter-ada.asleep")) == if lit == 10 { 1 } else { 0 }
    if 0 < lit < 10 { expect tab.texts(css("#sitter-ada .streak")) == ["{lit}"] }
    if counts.last() != lit { counts.push(lit) }
  }

  expect counts == [0, 1, 2, 3, 4, 5, 6, 7, 8, 9, 10]
}

test "a rhythm that suits no chain lights no lamps" {
  tab = open_page()
  sway(tab, 200, 20)
  expect tab.count(css(".lamp")) == 120 and tab.count(css(".lit")) == 0
}

// A dash offset that grows carries the sparks to the left. Nobody beyond these two has a chain of
// nearly their length, which would draw some sparks of its own.
test "sparks run from the student toward the watch that's gaining, and no farther" {
  (name, between, beyond, direction) = each(("Dev", 4, 0, 1.0), ("Hugo", 7, 10, -1.0))
  tab = open_page()
  tab.type("Aim for", name)
  tab.click("Sway at {name}’s rhythm")
  wait(15s)
  expect numbers(tab, "#sparks-{between}", "stroke-dashoffset")[0] * direction > 100.0
  expect numbers(tab, "#sparks-{between}", "opacity") == [1.0]
  expect numbers(tab, "#sparks-{beyond}", "opacity")[0] < 0.3
}

// On Dev's 36 cm chain, 9 cm is a quarter of a radian.
test "the marks stand where a swing becomes wide" {
  tab = open_page()
  expect numbers(tab, "#marks-dev .mark:last-child", "transform")[2].is_near(14.32, 0.01)
}

test "a tighter cord sags less" {
  tab = open_page()
  slack = numbers(tab, "#watch-own", "transform")[1]
  tab.type("Tightness", "10")
  expect numbers(tab, "#watch-own", "transform")[1] < slack
}

test "the stage's edges cut off no watch in All alike" {
  set_time_limit(3m)
  tab = open_page()
  tab.resize(each(1280, 390), 800)
  tab.click("All alike")
  wait(40s)
  stage = tab.bounding_box(css("#stage"))

  // This is long enough for a swing to each side.
  for _ in 0..14 {
    wait(100ms)
    for box in tab.bounding_boxes(css(".watch .case")) {
      expect stage.x <= box.x and box.x + box.width <= stage.x + stage.width
    }
  }
}

test "the ring shows only while there's no steady sway, and the one she's aiming for is awake" {
  set_time_limit(2m)
  tab = open_page()
  expect tab.count(css("#guide")) == 1
  tab.click("Sway at Edith’s rhythm")
  expect tab.count(css("#guide")) == 0
  run_until(tab, 25.0)
  tab.click("Let go")
  expect tab.count(css("#guide")) == 0 and sleepers(tab) == [:edith]
  tab.type("Aim for", "Basil")
  expect tab.count(css("#guide")) == 1
}
