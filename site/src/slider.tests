import test_tabs { BrowserTab, css, wait }
import ./helpers {
  caption, ends, expect_trial_kept, moment, numbers, open_phone, pace, readings, run_trial,
}

with test_tabs

const sliders: List<Text> = ["Edith’s chain", "Steady sway", "Her own chain", "Tightness", "Time"]

// Brings a slider into view, and puts a finger on it at this share of its length. Each move is
// measured from there.
fn stroke(tab: BrowserTab, slider: Str, share: F64, moves: [(F64, F64)]) {
  tab.focus(slider)
  box = tab.bounding_box(slider)
  (x, y) = (8.0 + (box.width - 16.0) * share, box.height / 2.0)
  tab.finger_down(slider, x, y)
  for (right, down) in moves {
    now = tab.bounding_box(slider)
    tab.finger_move(slider, x + right + box.x - now.x, y + down + box.y - now.y)
  }

  tab.finger_up()
}

fn page_top(tab: BrowserTab) -> F64 { tab.bounding_box(css("h1")).y }

fn expect_scroll(tab: BrowserTab, slider: Str, share: F64, moves: [(F64, F64)]) {
  tab.focus(slider)
  top = page_top(tab)
  stroke(tab, slider, share, moves)
  expect page_top(tab) != top
}

test "a swipe up from a slider's line only scrolls, and a drag of its thumb still sets it" {
  set_time_limit(3m)
  tab = open_phone()
  run_trial(tab)
  for slider in sliders {
    expect_scroll(tab, slider, 0.85, [(0.0, -100.0)])
    expect sliders.map(other => tab.value(other)) == ["55", "81", "41", "6", "5"]
    expect_trial_kept(tab)
  }

  stroke(tab, "Tightness", 0.6, [(-130.0, 0.0)])
  expect tab.value("Tightness") == "2" and ends(tab) == [0.0, 5.0]
}

test "a swipe up from the line of Steady sway doesn't end an experiment" {
  set_time_limit(2m)
  tab = open_phone()
  tab.click("Back and forth")
  wait(1s)
  expect_scroll(tab, "Steady sway", 0.85, [(0.0, -100.0)])
  expect tab.attribute("Back and forth", "aria-pressed") == "true" and readings(tab)[1] == "off"
  expect caption(tab).contains("Her chain matches Iris’s.")
}

// How far along its line a slider's thumb is.
fn thumb_share(tab: BrowserTab, slider: Str) -> F64 {
  [low, high] = ["min", "max"].map(end => numbers(tab, "[aria-label='{slider}']", end)[0])
    else panic("a slider has two ends")
  ((tab.value(slider).to_float() else panic("it's a number")) - low) / (high - low)
}

// These go up, down, aslant, up after a waver, and up and then across.
const swipes: List<List<(F64, F64)>> = [
  [(0.0, -60.0)],
  [(0.0, 40.0)],
  [(40.0, -60.0)],
  [(9.0, 1.0), (9.0, -60.0)],
  [(0.0, -40.0), (90.0, -40.0)],
]

fn all_seen(tab: BrowserTab) -> List<Text> {
  moment(tab) + sliders.map(slider => tab.value(slider)) + [pace(tab)]
}

test "no swipe that scrolls changes anything, wherever on whichever slider it starts" {
  set_time_limit(5m)
  tab = open_phone()
  tab.click("Sway at Edith’s rhythm")
  wait(3s)
  if each(false, true) { tab.type("Time", "1.5") } else { tab.click("Let go") }
  expect tab.count(css("input")) == sliders.size
  (seen, span) = (all_seen(tab), ends(tab))
  for slider in sliders {
    // The finger lands on the edge of the thumb, and then on the line.
    for share in [thumb_share(tab, slider) - 0.02, 0.1] {
      inward = if share < 0.5 { 1.0 } else { -1.0 }
      for moves in swipes {
        expect_scroll(tab, slider, share, moves.map(((across, down)) => (across * inward, down)))
      }

      expect all_seen(tab) == seen and ends(tab) == span
    }
  }
}

test "a finger that goes sideways sets each slider, however it wanders afterward" {
  set_time_limit(2m)
  tab = open_phone()
  tab.click("Sway at Edith’s rhythm")
  wait(3s)
  tab.click("Pause")
  for slider in sliders {
    tab.focus(slider)
    (top, share) = (page_top(tab), thumb_share(tab, slider))
    stroke(tab, slider, share, [(-40.0, 5.0), (-40.0, -60.0)])
    expect thumb_share(tab, slider).is_near(share - 0.12, 0.04) and page_top(tab) == top
  }
}

test "after a swipe and a tap, the keys and the mouse set a slider as ever" {
  set_time_limit(2m)
  tab = open_phone()
  expect_scroll(tab, "Tightness", 0.9, [(0.0, -60.0)])
  stroke(tab, "Tightness", 0.9, [])
  tab.press_in("Tightness", "right")
  expect tab.value("Tightness") == "7"
  box = tab.bounding_box("Tightness")
  tab.point_at("Tightness", box.width / 2.0, box.height / 2.0)
  tab.pointer_down()
  expect tab.value("Tightness") == "5"
  tab.point_at("Tightness", box.width * 0.2, -50.0)
  expect readings(tab)[3] == "drooping: many answer" and tab.value("Tightness") == "2"
  tab.pointer_up()
  tab.point_at("Tightness", box.width * 0.8, box.height / 2.0)
  expect tab.value("Tightness") == "2"
}
