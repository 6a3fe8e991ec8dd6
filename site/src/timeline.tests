import test_tabs { becomes_true, css, wait }
import ./cast { Volunteer }
import ./helpers {
  clock, ends, is_looking_back, marks, moment, open_page, open_paused_at_fast, pace, run_until,
  sleepers, so_far,
}

with test_tabs

test "the slider covers the last two minutes, and waking everyone forgets them" {
  set_time_limit(3m)
  tab = open_paused_at_fast(150.0)
  expect ends(tab)[1] == clock(tab) and ends(tab)[0].is_near(clock(tab) - 120.0, 1e-9)
  expect so_far(tab) == "So far: Edith (19.8 s)." and marks(tab).is_empty()
  oldest = ends(tab)[0]
  tab.type("Time", "{oldest}")
  expect clock(tab) == oldest and sleepers(tab) == [:edith]
  tab.click("Wake everyone")
  expect clock(tab) == 0.0 and ends(tab) == [0.0, 0.0] and tab.is_disabled("Time")
  expect pace(tab) == "Paused at Fast" and not is_looking_back(tab)
  tab.click("Start over")
  expect pace(tab) == "Playing at Normal"
}

test "the slider follows the clock, and answers the keys and the pointer" {
  set_time_limit(2m)
  tab = open_paused_at_fast(10.0)
  left = clock(tab)
  expect tab.bounding_box("Time").width > 200.0 and tab.value("Time").to_float() == left
  tab.press_in("Time", "left")
  expect clock(tab).is_near(left - 0.1, 1e-9) and is_looking_back(tab)
  tab.press("home")
  tab.press("right")
  expect clock(tab) == 0.1 and tab.attribute("Time", "aria-valuetext") == "0.1 s"
  tab.press("end")
  expect clock(tab) == left and not is_looking_back(tab)

  box = tab.bounding_box("Time")
  tab.click("Play")
  tab.point_at("Time", box.width / 2.0, box.height / 2.0)
  tab.pointer_down()
  tab.pointer_up()
  expect clock(tab).is_near(left / 2.0, 0.2) and pace(tab) == "Paused at Fast"
  tab.click("Play")
  run_until(tab, 14.0)
  expect tab.value("Time").to_float() == clock(tab)
}

test "a slider that has the focus keeps up with the show, so a key goes back from the present" {
  tab = open_paused_at_fast(2.0)
  tab.click("Play")
  expect tab.bounding_box("Time").width > 200.0
  tab.focus("Time")
  run_until(tab, 5.0)
  left = clock(tab)
  tab.press("left")
  expect clock(tab).is_near(left - 0.1, 1e-9) and pace(tab) == "Paused at Fast"
}

test "the slider reaches the present from a replay that's paused in the same tenth" {
  tab = open_paused_at_fast(1.0)
  tab.click("Slow")
  tab.click("Play")
  run_until(tab, 2.5)
  wait(200ms)
  tab.type("Her own chain", "50")
  tab.type("Time", "2.3")
  tab.click("Play")
  run_until(tab, 2.5)
  tab.click("Pause")
  expect clock(tab) == 2.5 and is_looking_back(tab) and tab.value("Her own chain") == "41"
  tab.press_in("Time", "end")
  expect clock(tab) == 2.6 and not is_looking_back(tab) and tab.value("Her own chain") == "50"
  expect ends(tab) == [0.0, 2.6] and tab.value("Time") == "2.6"
}

test "a mark has its sleeper's color, and points to their time until that leaves the slider" {
  set_time_limit(3m)
  tab = open_paused_at_fast(138.0)
  expect tab.attribute(css(".nod-edith"), "style") == tab.attribute(css("#pin-edith"), "style")
  along = (19.8 - ends(tab)[0]) / 120.0 * 100.0
  expect tab.attribute(css(".nod-edith line"), "x2") == "{along.to_fixed(2)}%"
  tab.click("Normal")
  tab.click("Play")
  always(() => marks(tab).is_empty() == (ends(tab)[0] > 19.8), () => run_until(tab, 141.0))
}

test "twelve nods at nearly one time have twelve marks, none of which covers another" {
  set_time_limit(2m)
  tab = open_page()
  tab.click("Fast")
  tab.click("All alike")
  expect becomes_true(10s, () => marks(tab).size == 12)
  tab.click("Pause")
  for width in [320, 390, 700, 1000, 1280] {
    tab.resize(width, 800)
    heads = tab.bounding_boxes(css(".nod circle"))
    for i in 1..12 { expect heads[i - 1].x + heads[i - 1].width <= heads[i].x }
    expect heads[0].x >= 0.0 and not tab.overflows_horizontally(css("html"))
  }
}

test "a waking is replayed, and both of Edith's nods keep their marks" {
  set_time_limit(3m)
  tab = open_paused_at_fast(26.0)
  tab.type("Time", "24.9")
  before = moment(tab)
  tab.type("Time", "25.0")
  tab.click("Wake Edith")
  woken = moment(tab)
  expect ends(tab) == [0.0, 25.0] and not is_looking_back(tab) and pace(tab) == "Paused at Fast"
  expect marks(tab) == ["E"] and sleepers(tab).is_empty()
  tab.click("Play")
  run_until(tab, 46.0)
  expect tab.attribute(css("#nods"), "aria-label")
    == "Nods on the slider: Edith (19.8 s) and Edith (44.2 s)"
  tab.type("Time", "25.0")
  expect moment(tab) == woken and tab.is_disabled("Wake Edith")
  tab.type("Time", "24.9")
  expect moment(tab) == before and not tab.is_disabled("Wake Edith")
  tab.click("Play")
  run_until(tab, 45.0)
  expect so_far(tab) == "So far: Edith (44.2 s)." and is_looking_back(tab)
  expect marks(tab) == ["E", "E"]

  // Waking her earlier replaces the first waking, and the nod that came of it.
  tab.type("Time", "19.8")
  tab.click("Play")
  tab.click("Wake Edith")
  expect ends(tab) == [0.0, 19.8] and marks(tab) == ["E"] and pace(tab) == "Playing at Fast"
}

test "more marks than fit side by side all stay on the slider, in order" {
  set_time_limit(3m)
  tab = open_page()
  tab.resize(320, 800)
  tab.click("Fast")
  tab.click("All alike")
  run_until(tab, 25.0)
  for who in Volunteer.all {
    tab.type("Aim for", who.title)
    tab.click("Wake {who.title}")
  }

  expect becomes_true(10s, () => marks(tab).size == 24)
  heads = tab.bounding_boxes(css(".nod circle"))
  for i in 1..24 {
    expect heads[i - 1].x + heads[i - 1].width / 2.0 < heads[i].x
  }

  expect heads[0].x >= 0.0 and not tab.overflows_horizontally(css("html"))
}
