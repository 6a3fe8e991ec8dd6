import test_tabs { css, wait }
import ./helpers { clock, moment, open_page, pace, run_until, so_far, sway_until }
import ./pointers { gold_watch, press_down }

with test_tabs

test "the clock waits for her to take hold, and a sleeper is listed with their time" {
  set_time_limit(2m)
  tab = open_page()
  wait(5s)
  expect tab.texts(css("#clock")) == ["0.0 s"]
  sway_until(tab, 25.0)
  expect so_far(tab) == "So far: Edith (19.8 s)."
}

test "only taking hold starts the clock, and letting go doesn't stop it" {
  tab = open_page()
  tab.type("Aim for", "Ada")
  tab.type("Ada’s chain", "30")
  tab.type("Tightness", "2")
  tab.press_in(css("#stage"), "space")
  wait(2s)
  expect clock(tab) == 0.0
  tab.press("left")
  tab.press("space")
  wait(2s)
  expect clock(tab).is_near(2.0, 0.15)
}

test "each fresh start puts the clock back, and only an experiment sets it going" {
  (button, later) = each(("Wake everyone", 0.0), ("Start over", 0.0), ("Back and forth", 2.0))
  tab = open_page()
  sway_until(tab, 3.0)
  tab.click(button)
  expect clock(tab) == 0.0
  wait(2s)
  expect clock(tab).is_near(later, 0.15)
}

test "Fast runs four times as fast, and the rhythms and the nod stay in the show's time" {
  tab = open_page()
  tab.click("Fast")
  tab.click("Sway at Edith’s rhythm")
  wait(7s)
  expect clock(tab).is_near(28.0, 0.5) and pace(tab) == "Playing at Fast"
  expect tab.has_text(css("#prediction"), "The strongest rhythm is 81,")
  expect so_far(tab) == "So far: Edith (19.8 s)."
}

test "Slow runs at a quarter" {
  tab = open_page()
  tab.click("Slow")
  tab.click("Sway at Edith’s rhythm")
  wait(8s)
  expect clock(tab).is_near(2.0, 0.15)
}

test "leading the watch plays at Normal, but letting go doesn't" {
  tab = open_page()
  tab.click(each("Slow", "Fast"))
  tab.click("Pause")
  tab.press_in(css("#stage"), "space")
  expect pace(tab).starts_with("Paused") and not pace(tab).ends_with("Normal")
  match each("left", "right", "3", "pointer") {
    "pointer" => press_down(tab, gold_watch(tab))
    key => tab.press(key)
  }

  expect pace(tab) == "Playing at Normal"
}

test "waking and experiments keep the speed and a pause, and starting over plays at Normal" {
  tab = open_page()
  tab.click("Fast")
  tab.click("Pause")
  for button in ["Wake everyone", "Back and forth", "Two rhythms", "All alike"] {
    tab.click(button)
    wait(1s)
    expect clock(tab) == 0.0 and pace(tab) == "Paused at Fast"
  }

  tab.click("Start over")
  expect pace(tab) == "Playing at Normal"
}

// Loosens the cord at 1.0 s, and gives the moment at 3.0 s.
fn loosened(speed: Str, idle: Duration, pauses: Int) -> List<Text> {
  tab = open_page()
  tab.click(speed)
  wait(idle)
  sway_until(tab, 1.5)
  tab.type("Time", "1.0")
  tab.type("Tightness", "2")
  tab.click("Play")
  for _ in 0..pauses {
    wait(130ms)
    tab.click("Pause")
    wait(370ms)
    tab.click("Play")
  }

  run_until(tab, 3.5)
  tab.type("Time", "3.0")
  seen = moment(tab)
  tab.close()
  seen
}

test "neither the speed, nor pauses, nor a wait before she starts changes what happens" {
  set_time_limit(3m)
  plain = loosened("Normal", 0s, 0)
  expect loosened("Slow", 730ms, 2) == plain and loosened("Fast", 1.3s, 3) == plain
}
