import test_tabs { BrowserTab, css, wait }
import ./helpers { numbers, open_page, widest_lean }

with test_tabs

fn charted(tab: BrowserTab, name: Str) -> F64 {
  -(numbers(tab, "#history-{name}", "points").last() else panic("there's no line")) / 4.0
}

test "the chart gives the width of the swings that are on the stage" {
  tab = open_page()
  tab.click("Sway at Edith’s rhythm")
  wait(15s)
  on_stage = widest_lean(tab, "edith").to_radians() * 55.0
  expect on_stage > 9.0 and charted(tab, "edith").is_near(on_stage, 0.8)

  // The hand aims for 14 cm, and its lag at this rhythm takes 2% off.
  expect charted(tab, "own").is_near(13.7, 0.05)
  expect charted(tab, "felix") < 1.0
  tab.click("Wake everyone")
  expect charted(tab, "edith") == 0.0
}

test "the chart names her line and the chosen volunteer's, in their color" {
  tab = open_page()
  expect tab.texts(css(".key")) == ["Hers", "Edith’s"]
  tab.type("Aim for", "Basil")
  expect tab.texts(css(".key")) == ["Hers", "Basil’s"]
  expect tab.attribute(css("#key-chosen"), "style") == tab.attribute(css("#pin-basil"), "style")
}
