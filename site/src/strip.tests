import test_tabs { BrowserTab, becomes_true, css, wait }
import ./helpers { numbers, open_page, run_until, sleepers, sway }

with test_tabs

const nobody = "Her hand has no rhythm, so nobody is predicted."
const drifting = "Her hand is only drifting, so nobody is predicted."

test "the strip names the sleeper while she sways, and nobody before or after" {
  tab = open_page()
  expect tab.texts(css("#prediction")) == [nobody]
  sway(tab, 120, 10)
  expect tab.texts(css("#prediction"))
    == ["Predicted sleeper: Greta. The strongest rhythm is 120, and the nearest chain prefers 125."]
  expect tab.texts(css(".pin.predicted")) == ["G"]

  // Keys jerk the hand, which adds a rhythm that's three times as fast.
  expect tab.texts(css(".peak")) == ["120", "360"]
  expect tab.texts(css(".wave")) == ["120", "360"]

  tab.press("space")
  wait(8s)
  expect tab.texts(css("#prediction")) == [nobody]
  expect tab.count(css(".peak")) == 0 and tab.count(css(".pin.predicted")) == 0
}

test "the one pull of Back and forth never predicts anyone" {
  set_time_limit(2m)
  tab = open_page()
  tab.click("Back and forth")
  always(
    () => tab.count(css("#prediction strong, .predicted")) == 0,
    () => {
      wait(4s)
      expect tab.texts(css("#prediction")) == [drifting]
      wait(16s)
    },
  )

  expect tab.texts(css("#prediction")) == [nobody] and sleepers(tab) == [:iris]
}

test "one press of an arrow is a drift, which the chart still draws" {
  tab = open_page()
  tab.press_in(css("#stage"), "right")
  wait(4s)
  expect tab.texts(css("#prediction")) == [drifting]
  expect tab.texts(css(".peak.rank-0")) == ["30"]
}

test "letting go at the end of a swing drifts, and never predicts Jonah" {
  set_time_limit(2m)
  tab = open_page()
  tab.click("Sway at Edith’s rhythm")
  wait(10.1s)
  tab.click("Let go")
  always(
    () => not tab.has_text(css("#prediction"), "Jonah"),
    () => {
      expect becomes_true(8s, () => tab.texts(css("#prediction")) == [drifting])
      expect becomes_true(8s, () => tab.texts(css("#prediction")) == [nobody])
    },
  )
}

test "arrows at 40 a minute are a rhythm, and any slower are a drift" {
  jonah = "Predicted sleeper: Jonah (a long shot). The strongest rhythm is 40, and the nearest chain prefers 61."
  (pause, sentence) = each((1.5s, jonah), (1.6s, drifting))
  tab = open_page()
  for swing in 0..8 {
    tab.press_in(css("#stage"), if swing % 2 == 0 { "right" } else { "left" })
    wait(min(pause, 12s - pause * swing))
  }

  expect tab.texts(css("#prediction")) == [sentence]
}

// Dev's 36 cm chain prefers 99.7, and 100 is at 640 * (0.07 + 0.78 * ln(100/56) / ln(150/56)).
test "the curve's top, its label and the matching pin all stand over the same rhythm" {
  tab = open_page()
  sway(tab, 100, 10)
  points = numbers(tab, ".strengths", "points").chunks(2).map(pair => (pair[0], pair[1]))
  (x, y) = points.min_by(point => point.1.ordered_bits()) else panic("there's no curve")
  expect x.is_near(338.6, 0.1) and y == 44.0
  expect numbers(tab, ".peak.rank-0", "transform") == [x, y]
  expect numbers(tab, "#pin-dev circle", "cx")[0].is_near(337.0, 0.2)
}

test "the trace shows the newest movement at its right end" {
  tab = open_page()
  tab.press_in(css("#stage"), "right")
  wait(2s)
  points = numbers(tab, ".trace", "points")
  expect points[1] == 0.0 and points.last() == -18.9
}

test "a movement stays on the trace for eight seconds, whatever the frame rate" {
  tab = open_page()
  tab.set_frame_rate(each(10, 60))
  wait(1s)
  tab.press_in(css("#stage"), "right")
  wait(7.8s)
  expect numbers(tab, ".trace", "points")[1] == 0.0
  wait(600ms)
  expect numbers(tab, ".trace", "points").chunks(2).all(point => point[1] == -18.9)
}

test "a rhythm that's far from every chain is called a long shot" {
  tab = open_page()
  sway(tab, 200, 10)
  expect tab.has_text(css("#prediction"), "Felix (a long shot). The strongest rhythm is 200,")
}

test "a long shot is a rhythm that's off by over a tenth of the chain's own" {
  set_time_limit(2m)
  (rhythm, verdict, own) = each(
    (54, "Jonah (a long shot)", 61),
    (55, "Jonah", 61),
    (147, "Felix", 134),
    (148, "Felix (a long shot)", 134),
  )

  tab = open_page()
  tab.type("Steady sway", "{rhythm}")
  run_until(tab, 10.0)
  figures = "The strongest rhythm is {rhythm}, and the nearest chain prefers {own}."
  expect tab.texts(css("#prediction")) == ["Predicted sleeper: {verdict}. {figures}"]
}

test "the best match is still predicted in their sleep, and is said to be asleep" {
  figures = "The strongest rhythm is 81, and the nearest chain prefers 81."
  tab = open_page()
  tab.click("Sway at Edith’s rhythm")
  wait(10s)
  expect tab.texts(css("#prediction")) == ["Predicted sleeper: Edith. {figures}"]
  wait(15s)
  expect tab.texts(css("#prediction")) == ["Predicted sleeper: Edith (already asleep). {figures}"]

  // It's Ada's own sleep that counts, and not that of whoever is aimed for.
  tab.type("Aim for", "Ada")
  tab.type("Ada’s chain", "55")
  tab.type("Aim for", "Edith")
  expect tab.texts(css("#prediction")) == ["Predicted sleeper: Ada. {figures}"]
}

test "a sleeper isn't called a long shot" {
  tab = open_page()
  tab.type("Steady sway", "134")
  wait(25s)
  expect sleepers(tab) == [:felix]
  tab.type("Steady sway", "160")
  wait(9s)
  expect tab.has_text(css("#prediction"), "Felix (already asleep). The strongest rhythm is 160,")
}

// This is the narrowest window that has the wide layout, where the sentence needs a second line.
test "a sleeper's longer sentence doesn't move the controls under it" {
  set_time_limit(2m)
  tab = open_page()
  tab.resize(700, 1200)
  tab.type("Steady sway", "125")
  top = tab.bounding_box(css("aside")).y
  wait(20s)
  expect tab.has_text(css("#prediction"), "Greta (already asleep)")
  expect tab.bounding_box(css("aside")).y == top
}

fn controls_tops(tab: BrowserTab) -> List<F64> {
  [320, 390, 699, 700, 720, 759, 760, 999].map(width => {
    tab.resize(width, 3000)
    tab.bounding_box(css("aside")).y
  })
}

test "the strip keeps room for a long sentence at each width that has the controls under it" {
  set_time_limit(2m)
  tab = open_page()
  at_first = controls_tops(tab)
  tab.type("Steady sway", "125")
  wait(20s)
  expect tab.has_text(css("#prediction"), "Greta (already asleep)")
  expect controls_tops(tab) == at_first
}

test "drumming on the arrow keys predicts the shortest chain" {
  tab = open_page()
  tab.set_frame_rate(60)
  sway(tab, 720, 6)
  expect tab.texts(css("#prediction strong")) == ["Felix"]

  // A test waits in whole milliseconds, so the presses are really 83 ms apart.
  expect tab.texts(css(".peak.rank-0")) == ["723"]
}

test "a changed chain moves its pin, and can take over the prediction" {
  tab = open_page()
  tab.type("Steady sway", "93")
  wait(9s)
  expect tab.texts(css("#prediction strong")) == ["Iris"]
  tab.type("Edith’s chain", "41")
  expect tab.texts(css("#prediction strong")) == ["Edith"]
  expect numbers(tab, "#pin-edith circle", "cx") == numbers(tab, "#pin-iris circle", "cx")
  expect numbers(tab, "#pin-edith circle", "cy") != numbers(tab, "#pin-iris circle", "cy")
}

// The chart's shapes are painted in the page's order, so only those after the letter can cover it.
fn is_predicted_pin_covered(tab: BrowserTab) -> Bool {
  head = tab.bounding_box(css(".pin.predicted circle"))
  letter = tab.bounding_box(css(".pin.predicted text"))
  shapes = tab.bounding_boxes(css("#rhythms :not(g)"))
  place = shapes.find(letter) else panic("the letter isn't in the chart")
  shapes[place + 1..].any(shape => shape.overlaps(head))
}

test "in All alike, Ada's pin shows whole" {
  set_time_limit(2m)
  tab = open_page()
  tab.resize(each(1280, 390), 800)
  tab.click("All alike")
  wait(10s)
  expect tab.texts(css(".pin.predicted")) == ["A"] and not is_predicted_pin_covered(tab)
}

// The chain of 41 cm is the best match, and stands right under the peak's label.
test "nothing covers the predicted pin, whoever's it is and however many crowd it" {
  set_time_limit(5m)
  tab = open_page()
  tab.resize(each(1280, 390), 800)
  tab.click("All alike")
  wait(9s)
  for who in Volunteer.all {
    tab.type("Aim for", who.title)
    tab.type("{who.title}’s chain", "41")
    expect tab.count(css("#pin-{who.name}.predicted")) == 1 and not is_predicted_pin_covered(tab)
    tab.type("{who.title}’s chain", "40")
  }
}

// The trace is drawn at 1.35 units a centimeter, and the waves at 0.8.
test "the two waves that are drawn add up to the trace above them" {
  tab = open_page()
  tab.click("Two rhythms")
  wait(10s)
  whole = numbers(tab, ".trace", "points")
  first = numbers(tab, ".wave.rank-0 polyline", "points")
  second = numbers(tab, ".wave.rank-1 polyline", "points")
  for i in 1..320 by 2 {
    expect ((first[i] + second[i]) / 0.8).is_near(whole[i] / 1.35, 0.5)
  }
}
