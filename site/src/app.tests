import test_tabs { BrowserTab, css, wait }
import ./cast { Volunteer }
import ./helpers {
  is_looking_back, lean, numbers, open_page, open_phone, run_trial, run_until, sleepers, so_far,
  sway, sway_until,
}
import ./pointers { gold_watch, move_to, press_down }

with test_tabs

const first_caption =
  "Can you put Edith to sleep? Drag the gold watch to and fro, in time with the ring."

test "README.md's example runs as shown" {
  set_time_limit(2m)
  tab = open_page()
  sway_until(tab, 10.0)
  expect tab.texts(css("#prediction"))
    == ["Predicted sleeper: Edith. The strongest rhythm is 81, and the nearest chain prefers 81."]
  run_until(tab, 20.0)
  expect so_far(tab) == "So far: Edith (19.8 s)."
  tab.click("Start over")
  tab.type("Tightness", "3")
  sway_until(tab, 20.0)
  expect so_far(tab) == "So far: Edith (13.1 s) and Ada (15.1 s)."
}

test "swaying a little fast puts the wrong person to sleep, and the page says so" {
  set_time_limit(2m)
  tab = open_page()
  expect tab.texts(css("#caption")) == [first_caption]
  sway(tab, 87, 25)
  expect tab.texts(css("#caption")) == ["Oops! Leon nodded off, and she was aiming for Edith."]

  // Aiming for him afterward doesn't make it a success.
  tab.type("Aim for", "Leon")
  expect tab.has_text(css("#caption"), "Oops!")

  tab.type("Aim for", "Edith")
  tab.click("Sway at Edith’s rhythm")
  wait(30s)
  expect tab.texts(css("#caption")) == ["Edith nodded off, as she meant. But so did Leon."]
  expect tab.texts(css("#tally, #sleepers"))
    == ["2 of 12 asleep", "So far: Leon (17.7 s) and Edith (47.5 s)."]

  tab.click("Wake everyone")
  expect tab.texts(css("#caption")) == [first_caption]
  expect tab.texts(css("#tally, #sleepers")) == ["0 of 12 asleep", "So far: nobody."]
}

test "once she has picked someone else, the caption stops asking her to" {
  set_time_limit(2m)
  bravo = "Bravo! Edith nodded off, just as she meant."
  tab = open_page()
  tab.click("Sway at Edith’s rhythm")
  wait(25s)
  tab.type("Aim for", "Basil")
  expect tab.texts(css("#caption")) == ["{bravo} Now for Basil."]
  tab.type("Aim for", "Edith")
  expect tab.texts(css("#caption")) == ["{bravo} Pick someone else."]
}

test "whoever she aims for, the caption asks for someone else exactly if they're asleep" {
  set_time_limit(2m)
  tab = open_page()
  tab.click("Two rhythms")
  wait(40s)
  expect sleepers(tab) == [:greta, :hugo]
  for who in Volunteer.all {
    tab.type("Aim for", who.title)
    advice = if who is :greta | :hugo { "Pick someone else." } else { "Now for {who.title}." }
    expect tab.texts(css("#caption")) == ["Bravo! Greta nodded off, just as she meant. {advice}"]
  }
}

test "the ring keeps the chosen volunteer's rhythm" {
  tab = open_page()
  tab.type("Edith’s chain", "25")
  var swings = 0, was_left = numbers(tab, "#guide", "transform")[0] < 600.0
  for _ in 0..102 {
    wait(100ms)
    is_left = numbers(tab, "#guide", "transform")[0] < 600.0
    if is_left != was_left { swings += 1 }
    was_left = is_left
  }

  expect swings == 20
}

test "a hidden tab pauses the show" {
  tab = open_page()
  tab.click("Sway at Edith’s rhythm")
  tab.hide()
  wait(10m)
  tab.show()
  wait(1s)
  expect tab.texts(css("#tally")) == ["0 of 12 asleep"]
  wait(25s)
  expect tab.texts(css("#tally")) == ["1 of 12 asleep"]
}

test "the page fits a phone, where a finger sways the watch" {
  tab = open_page()
  tab.resize(360, 740)
  expect not tab.overflows_horizontally(css("html"))
  press_down(tab, gold_watch(tab), :finger)
  move_to(tab, gold_watch(tab, right: 10.0), :finger)
  wait(1s)
  expect lean(tab, "own").is_near(14.0, 1.0)
}

// The stage takes every touch for itself, so only what's around it can scroll the page.
test "the stage doesn't fill a phone that's on its side" {
  tab = open_page()
  tab.resize(667, 375)
  expect tab.bounding_box(css("#stage")).height < 375.0
}

test "every screen shows the whole stage, and leaves a fifth of its height to scroll by" {
  set_time_limit(2m)
  tab = open_page()
  for (short, long) in [(320, 568), (375, 667), (390, 844), (479, 640), (600, 960), (768, 1366)] {
    for (width, height) in [(short, long), (long, short)] {
      tab.resize(width, height)
      box = tab.bounding_box(css("#stage"))
      expect box.height <= 0.8 * F64(height) and not tab.overflows_horizontally(css("html"))

      // A press is placed rightly only if the picture fills its box.
      picture = numbers(tab, "#stage", "viewBox")
      expect (box.width / box.height).is_near(picture[2] / picture[3], 0.01)
    }
  }
}

// Each of these is wholly in a window that's 800 high, and none covers another.
fn expect_in_view(tab: BrowserTab, targets: [Text]) {
  boxes = targets.map(target => tab.bounding_box(target))
  for i, box in boxes {
    expect box.y >= 0.0 and box.y + box.height <= 800.0
    expect not boxes[..i].any(other => other.overlaps(box))
  }
}

test "at 1280 by 800, the stage, the prediction and the controls of time show without scrolling" {
  set_time_limit(2m)
  tab = open_page()
  tab.resize(1280, 800)
  parts: List<Text> = [css("h1"), css("#stage"), css("#prediction"), css("#clock"), "Time", "Fast"]
  expect_in_view(tab, parts + ["Pause"])
  tab.click("Fast")
  tab.click("All alike")
  run_until(tab, 22.0)
  tab.type("Time", "21.0")
  expect_in_view(tab, parts + ["Play", css("#looking-back")])
}

test "on a phone, the prediction, the clock and Pause stay in view while the panel is used" {
  set_time_limit(2m)
  tab = open_page()
  tab.resize(390, 800)
  tab.click("Sway at Edith’s rhythm")
  wait(3s)
  pinned: List<Text> = [css("#stage"), css("#prediction"), css("#clock"), "Pause"]
  for control in ["Sway at Edith’s rhythm", "Wake everyone", "Aim for", "Time"] {
    tab.focus(control)
    expect_in_view(tab, pinned + [control])
  }
}

test "on a phone, the warning is in view beside Tightness, and nothing moves as it goes" {
  set_time_limit(2m)
  tab = open_phone()
  run_trial(tab)
  tab.focus("Tightness")
  parts: List<Text> = [css("#stage"), css("#prediction"), css("#clock"), "Play", "Tightness"]
  expect is_looking_back(tab)
  expect_in_view(tab, parts + [css("#looking-back")])
  at_first = parts.map(part => tab.bounding_box(part))
  tab.type("Tightness", "2")
  expect not is_looking_back(tab) and parts.map(part => tab.bounding_box(part)) == at_first
}

test "wherever the stage stays in view the warning does too, and it never covers or moves anything" {
  set_time_limit(4m)
  parts = css("#stage, #prediction, #clock, button, input, select")
  tab = open_page()
  tab.click("Sway at Edith’s rhythm")
  wait(1s)
  tab.click("Pause")
  for (width, height) in [(320, 640), (380, 640), (479, 640), (479, 639), (699, 800), (700, 800)] {
    tab.resize(width, height)
    tab.type("Time", "1.0")
    at_first = tab.bounding_boxes(parts)
    tab.type("Time", "0.5")
    warning = tab.bounding_box(css("#looking-back"))
    expect tab.bounding_boxes(parts) == at_first and not at_first.any(box => box.overlaps(warning))
    for control in ["Wake everyone", "Tightness", "Edith’s chain", "Aim for", "Time"] {
      tab.focus(control)
      now = tab.bounding_box(css("#looking-back"))
      expect not now.overlaps(tab.bounding_box(control))
      if width < 480 and height >= 640 {
        expect tab.bounding_box(css("#stage")).y >= 0.0
        expect now.y >= 0.0 and now.y + now.height <= F64(height)
      }
    }
  }
}

test "neither the sleepers' times nor looking back moves a slider" {
  set_time_limit(2m)
  tab = open_page()
  tab.resize(each(320, 390, 700, 1280), 3000)
  tab.click("Fast")
  tab.click("All alike")
  at_first = tab.bounding_boxes(css("input"))
  run_until(tab, 22.0)
  expect tab.bounding_boxes(css("input")) == at_first
  tab.type("Time", "21.0")
  expect tab.bounding_boxes(css("input")) == at_first
}

test "at 1280 by 800, the whole panel shows as the page opens" {
  tab = open_page()
  tab.resize(1280, 800)
  expect_in_view(tab, [css("aside")])
}

test "no control moves as the button that wakes one sleeper becomes usable, or is used" {
  set_time_limit(3m)
  controls = css("button, input, select")
  tab = open_page()
  tab.resize(each(320, 390, 700, 900, 1280), 3000)
  tab.click("Fast")
  tab.click("Sway at Edith’s rhythm")
  at_first = tab.bounding_boxes(controls)
  run_until(tab, 21.0)
  expect not tab.is_disabled("Wake Edith") and tab.bounding_boxes(controls) == at_first
  tab.click("Wake Edith")
  expect tab.bounding_boxes(controls) == at_first
}

test "no run of clicks and keys makes the page panic" {
  set_time_limit(2m)
  open_page().run_random_steps(25)
}
