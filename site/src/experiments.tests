import test_tabs { BrowserTab, becomes_true, css, wait }
import ./helpers {
  open_page, readings, run_until, sleepers, so_far, swings_and_counts, widest_lean,
}
import ./pointers { drawn, face_of, pole_of, press_at, spot_in }

with test_tabs

fn pressed(tab: BrowserTab) -> List<Text> { tab.texts(css(".experiments [aria-pressed=true]")) }

test "Iris's watch takes her motion, and hands it back" {
  tab = open_page()
  tab.click("Back and forth")
  expect tab.is_disabled("Let go")
  expect widest_lean(tab, "own") > 30.0
  wait(9s)
  expect widest_lean(tab, "own") < 8.0 and widest_lean(tab, "iris") > 30.0
  wait(10s)
  expect widest_lean(tab, "iris") < 10.0 and widest_lean(tab, "own") > 22.0
}

test "two rhythms put two people to sleep, and the stronger one is predicted" {
  tab = open_page()
  tab.click("Two rhythms")
  expect readings(tab)[1] == "70 and 125 swings a minute at once"
  wait(40s)
  expect tab.texts(css(".peak")) == ["70", "125"]
  expect tab.texts(css("#prediction strong")) == ["Hugo"]
  expect sleepers(tab) == [:greta, :hugo]
}

test "with every chain alike, nobody is safe" {
  set_time_limit(2m)
  tab = open_page()
  tab.click("All alike")
  expect becomes_true(30s, () => tab.texts(css("#tally")) == ["12 of 12 asleep"])
}

test "an experiment's caption goes once she interferes" {
  tab = open_page()
  tab.click("All alike")
  expect tab.has_text(css("#caption"), "Twelve equal chains")
  tab.type("Dev’s chain", "80")
  expect tab.has_text(css("#caption"), "Can you put Dev to sleep?")
}

test "whoever nods off during an experiment counts as meant" {
  tab = open_page()
  tab.click("All alike")
  wait(30s)
  tab.click("Let go")
  expect tab.texts(css("#caption")) == ["The whole row is asleep, 12 of them on purpose."]
}

test "choosing Basil ends Back and forth, so Iris's nod is a mistake" {
  tab = open_page()
  tab.click("Back and forth")
  expect pressed(tab) == ["Back and forth"]
  tab.type("Aim for", "Basil")
  expect pressed(tab).is_empty()
  wait(20s)
  oops = "Oops! Iris nodded off, and she was aiming for Basil."
  expect tab.texts(css("#caption, #tally")) == [oops, "1 of 12 asleep"]
  tab.type("Tightness", "5")
  expect tab.texts(css("#caption")) == [oops]
}

test "a nod from before she chose someone else stays meant" {
  tab = open_page()
  tab.click("Back and forth")
  wait(20s)
  tab.type("Aim for", "Basil")
  expect tab.has_text(css("#caption"), "Bravo! Iris nodded off, just as she meant.")
}

test "pressing Hugo keeps Two rhythms, and pressing Felix ends it while her hand goes on" {
  set_time_limit(2m)
  tab = open_page()
  tab.click("Two rhythms")
  (hugo, felix) =
    each((face_of(tab, :hugo), face_of(tab, :felix)), (pole_of(tab, :hugo), pole_of(tab, :felix)))

  press_at(tab, hugo)
  expect pressed(tab) == ["Two rhythms"] and tab.has_text(css("#caption"), "This wobble")
  press_at(tab, felix)
  expect pressed(tab).is_empty() and tab.has_text(css("#caption"), "Can you put Felix to sleep?")
  wait(10s)
  expect tab.texts(css(".peak")) == ["70", "125"]
}

test "choosing someone in the list disturbs no watch, chain or count, nor her hand" {
  set_time_limit(2m)
  tab = open_page()
  tab.click(Experiment.all[each(0..3)].title)
  wait(15s)
  at_first = swings_and_counts(tab)
  tab.type("Aim for", "Basil")
  expect pressed(tab).is_empty() and swings_and_counts(tab) == at_first
}

test "starting over puts back the chains and the cord" {
  tab = open_page()
  at_first = readings(tab)
  tab.click("Back and forth")
  wait(15s)
  expect sleepers(tab) == [:iris] and readings(tab) != at_first
  tab.click("Start over")
  expect sleepers(tab).is_empty() and readings(tab) == at_first
}

test "starting over puts back the steady sway's slider" {
  tab = open_page()
  tab.type("Steady sway", "150")
  tab.click("Start over")
  expect tab.value("Steady sway") == "80"
}

test "starting over gives the page as it opened, whatever was set" {
  set_time_limit(2m)
  tab = open_page()
  at_first = tab.screen()
  tab.click(Experiment.all[each(0..3)].title)
  tab.type("Aim for", "Ada")
  sliders = [("Ada’s chain", 20), ("Her own chain", 30), ("Tightness", 1), ("Steady sway", 134)]
  expect tab.count(css("aside input")) == sliders.size
  for (slider, value) in sliders { tab.type(slider, "{value}") }
  wait(12s)
  expect not sleepers(tab).is_empty()
  tab.click("Start over")
  expect tab.screen() == at_first
}

test "pressing Iris keeps Back and forth, and Space ends it though her hand is already open" {
  set_time_limit(2m)
  tab = open_page()
  tab.click("Back and forth")
  run_until(tab, 3.0)
  press_at(tab, spot_in(drawn(tab, "#plate-iris text")[0], 0.5, 0.5))
  expect pressed(tab) == ["Back and forth"] and tab.is_disabled("Let go")
  tab.press_in(css("#stage"), "space")
  expect pressed(tab).is_empty() and tab.has_text(css("#caption"), "Can you put Iris to sleep?")
  run_until(tab, 12.0)
  expect so_far(tab) == "So far: Iris (9.0 s)."
  expect tab.texts(css("#caption"))
    == ["Bravo! Iris nodded off, just as she meant. Pick someone else."]
}

test "a press that slips on Iris keeps Back and forth, since her chain stays as it was" {
  tab = open_page()
  tab.click("Back and forth")
  iris = face_of(tab, :iris)
  press_at(tab, iris, to: iris.moved(0.0, 4.0))
  expect pressed(tab) == ["Back and forth"]
}
