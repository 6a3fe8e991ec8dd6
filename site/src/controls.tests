import test_tabs { BrowserTab, becomes_true, css, wait }
import ./cast { Volunteer }
import ./helpers {
  caption, clock, drop, lean, numbers, open_busy_page, open_page, pace, readings, run_until,
  sleepers, so_far, sway_until, swings_and_counts,
}
import ./pointers { curtain_by, face_of, gold_watch, move_to, press_at, press_down }

with test_tabs

const chosen_slider = "aside section:first-child input"

test "swaying at the chosen volunteer's rhythm puts them to sleep" {
  tab = open_page()
  tab.type("Aim for", "Kiko")
  tab.click("Sway at Kiko’s rhythm")
  expect readings(tab) == [
    "31 cm, prefers 107 swings a minute",
    "107 swings a minute",
    "41 cm, prefers 93 swings a minute",
    "slack: a few answer",
  ]
  wait(25s)
  expect sleepers(tab) == [:kiko]
}

test "a screen reader hears each chain's rhythm in swings a minute" {
  tab = open_page()
  expect tab.attribute("Edith’s chain", "aria-valuetext") == "55 cm, prefers 81 swings a minute"
  expect tab.attribute("Her own chain", "aria-valuetext") == "41 cm, prefers 93 swings a minute"
}

test "a shortened chain is drawn shorter, and answers a faster rhythm" {
  tab = open_page()
  tab.type("Edith’s chain", "20")
  expect numbers(tab, "#watch-edith .links", "y2") == [62.0]
  tab.type("Steady sway", "134")
  wait(25s)
  expect sleepers(tab) == [:edith, :felix]
}

test "changing other chains disturbs neither a count nor a sleeper" {
  set_time_limit(2m)
  tab = open_page()
  tab.click("Sway at Edith’s rhythm")
  expect becomes_true(25s, () => tab.count(css("#plate-edith .lit")) == 5)
  tab.type("Aim for", "Basil")
  tab.type("Basil’s chain", "100")
  tab.type("Her own chain", "40")
  expect tab.count(css("#plate-edith .lit")) == 5

  // Five more swings at 81 a minute take 3.7 seconds.
  wait(4s)
  tab.type("Basil’s chain", "18")
  expect sleepers(tab) == [:edith]
}

test "each of the thirteen chains' sliders changes that chain alone, in mid-swing" {
  set_time_limit(2m)
  tab = open_busy_page()
  for who in Volunteer.all {
    at_first = swings_and_counts(tab, but_watch: who.name)
    tab.type("Aim for", who.title)
    tab.type("{who.title}’s chain", "50")
    expect drop(tab, who.name) == 50.0 and swings_and_counts(tab, but_watch: who.name) == at_first
  }

  at_last = swings_and_counts(tab, but_watch: "own")
  tab.type("Her own chain", "70")
  expect drop(tab, "own") == 70.0 and swings_and_counts(tab, but_watch: "own") == at_last
}

// Slides a finger that's down to this share of the way along the chosen volunteer's slider.
fn slide_to(tab: BrowserTab, share: F64) {
  box = tab.bounding_box(css(chosen_slider))
  tab.finger_move(css(chosen_slider), box.width * share, box.height / 2.0)
}

test "a finger on Edith's slider leaves Ada's chain alone, when another finger chooses Ada" {
  tab = open_page()
  tab.finger_down("Edith’s chain", 120.0, 8.0)
  slide_to(tab, 1.0)
  press_at(tab, each(face_of(tab, :ada), curtain_by(tab, :ada)), :second_finger)
  expect tab.value("Aim for") == "ada"
  slide_to(tab, 0.0)
  tab.finger_up()
  expect (drop(tab, "ada"), drop(tab, "edith")) == (63.0, 100.0)
}

type AimBy = face | curtain | list | experiment | starting_over

test "a stroke of a slider changes no other chain, however her aim changes during it" {
  set_time_limit(2m)
  tab = open_page()
  tab.type("Aim for", "Leon")
  tab.finger_down("Leon’s chain", 120.0, 8.0)
  slide_to(tab, 1.0)
  expect drop(tab, "leon") == 100.0
  match each(AimBy.face, :curtain, :list, :experiment, :starting_over) {
    :face => press_down(tab, face_of(tab, :ada), :second_finger)
    :curtain => press_down(tab, curtain_by(tab, :ada), :second_finger)
    :list => tab.type("Aim for", "Cora")
    :experiment => tab.press_in("All alike", "enter")
    :starting_over => tab.press_in("Start over", "enter")
  }

  expect tab.value("Aim for") != "leon"
  others = Volunteer.all.filter(who => who != :leon)
  lengths = others.map(who => drop(tab, who.name))
  slide_to(tab, 0.0)
  tab.finger_up()
  expect others.map(who => drop(tab, who.name)) == lengths
}

test "a drooping cord catches a neighbor in length, and a taut one doesn't" {
  set_time_limit(2m)
  tab = open_page()
  tab.type("Tightness", "1")
  tab.click("Sway at Edith’s rhythm")
  wait(20s)
  expect sleepers(tab) == [:ada, :edith]
  tab.click("Wake everyone")
  tab.type("Tightness", "10")
  tab.click("Sway at Edith’s rhythm")
  wait(20s)
  expect sleepers(tab).is_empty()
  wait(40s)
  expect sleepers(tab) == [:edith]
}

test "a slack cord puts Ada to sleep beside Edith, and a taut one is slow and choosy" {
  set_time_limit(2m)
  (tightness, reading, listed) = each(
    (3, "slack: a few answer", "So far: Edith (13.1 s) and Ada (15.1 s)."),
    (7, "taut: slow and choosy", "So far: Edith (23.5 s)."),
  )

  tab = open_page()
  tab.type("Tightness", "{tightness}")
  sway_until(tab, 30.0)
  expect readings(tab)[3] == reading and so_far(tab) == listed
}

test "waking everyone stills the watches, and keeps the chains" {
  tab = open_page()
  tab.type("Edith’s chain", "56")
  tab.click("Sway at Edith’s rhythm")
  wait(25s)
  expect sleepers(tab) == [:edith]
  tab.click("Wake everyone")
  wait(2s)
  expect sleepers(tab).is_empty() and lean(tab, "edith") == 0.0
  expect readings(tab)[..2] == ["56 cm, prefers 80 swings a minute", "off"]
}

test "waking everyone keeps the cord's tension, and leaves nothing swinging or predicted" {
  tab = open_page()
  tab.type("Tightness", "1")
  tab.click("Sway at Edith’s rhythm")
  wait(9s)
  expect tab.count(css(".lit")) > 0 and tab.count(css(".pin.predicted")) == 1
  tab.click("Wake everyone")
  wait(4s)
  expect tab.value("Tightness") == "1"
  expect lean(tab, "own") == 0.0 and Volunteer.all.all(who => lean(tab, who.name) == 0.0)
  expect tab.count(css(".lit")) == 0 and tab.count(css(".pin.predicted")) == 0
}

test "she can let go only while she's holding on" {
  tab = open_page()
  expect tab.is_disabled("Let go")
  tab.type("Steady sway", "90")
  tab.click("Let go")
  expect tab.is_disabled("Let go") and readings(tab)[1] == "off"
}

fn play_until(tab: BrowserTab, seconds: F64) {
  tab.click("Play")
  run_until(tab, seconds)
}

test "the button is named for her aim, and works only while they're asleep" {
  set_time_limit(2m)
  tab = open_page()
  expect tab.is_disabled("Wake Edith")
  sway_until(tab, 17.0)
  expect tab.texts(css("#sitter-edith .streak")) == ["6"] and tab.is_disabled("Wake Edith")
  run_until(tab, 25.0)
  expect not tab.is_disabled("Wake Edith")
  tab.type("Aim for", "Basil")
  expect tab.is_disabled("Wake Basil") and not tab.is_visible("Wake Edith")
}

test "waking the only sleeper brings back the invitation, and she can nod off again" {
  set_time_limit(2m)
  tab = open_page()
  sway_until(tab, 25.0)
  tab.click("Pause")
  expect tab.has_text(css("#prediction"), "(already asleep)")
  tab.click("Wake Edith")
  expect tab.texts(css("#tally, #sleepers")) == ["0 of 12 asleep", "So far: nobody."]
  expect sleepers(tab).is_empty() and tab.count(css("#plate-edith .lit")) == 0
  expect lean(tab, "edith") == 0.0 and drop(tab, "edith") == 55.0
  expect caption(tab).starts_with("Can you put Edith to sleep?") and tab.is_disabled("Wake Edith")
  expect tab.texts(css("#prediction"))
    == ["Predicted sleeper: Edith. The strongest rhythm is 81, and the nearest chain prefers 81."]
  expect pace(tab) == "Paused at Normal" and clock(tab) == 25.0
  expect readings(tab)[1] == "81 swings a minute"
  play_until(tab, 50.0)
  expect so_far(tab) == "So far: Edith (44.2 s)."
}

fn open_with_a_stray() -> BrowserTab {
  tab = open_page()
  tab.type("Tightness", "2")
  sway_until(tab, 20.0)
  tab.click("Pause")
  expect clock(tab) == 20.0 and so_far(tab) == "So far: Edith (12.4 s) and Ada (13.6 s)."
  tab
}

test "waking the stray leaves the one she meant, and the next nod is judged by her new aim" {
  set_time_limit(2m)
  tab = open_with_a_stray()
  tab.type("Aim for", "Ada")
  tab.click("Wake Ada")
  expect so_far(tab) == "So far: Edith (12.4 s)."
  expect caption(tab) == "Bravo! Edith nodded off, just as she meant. Now for Ada."
  play_until(tab, 35.0)
  expect so_far(tab) == "So far: Edith (12.4 s) and Ada (30.7 s)."
  expect caption(tab) == "Bravo! Ada nodded off, just as she meant. Pick someone else."
}

test "the first sleeper goes to the end of the list on nodding off again" {
  set_time_limit(2m)
  tab = open_with_a_stray()
  tab.click("Wake Edith")
  expect so_far(tab) == "So far: Ada (13.6 s)."
  expect caption(tab) == "Oops! Ada nodded off, and she was aiming for Edith."
  play_until(tab, 35.0)
  expect so_far(tab) == "So far: Ada (13.6 s) and Edith (29.4 s)."
  expect caption(tab) == "Edith nodded off, as she meant. But so did Ada."
}

// Where each watch but Hugo's is drawn, and how it's turned.
fn places_but_hugo(tab: BrowserTab) -> List<List<F64>> {
  names: List<Text> = Volunteer.all.map(who => "{who.name}") + ["own"]
  names.filter(name => name != "hugo").map(name => numbers(tab, "#watch-{name}", "transform"))
}

test "waking one ends an experiment, and leaves its sway and the other watches alone" {
  set_time_limit(2m)
  tab = open_page()
  tab.click("Two rhythms")
  run_until(tab, 26.0)
  tab.click("Pause")
  expect clock(tab) == 26.0
  expect sleepers(tab) == [:hugo] and tab.texts(css("#sitter-greta .streak")) == ["4"]
  expect tab.attribute("Two rhythms", "aria-pressed") == "true"
  places = places_but_hugo(tab)
  tab.click("Wake Hugo")
  expect tab.texts(css("#sitter-greta .streak")) == ["4"] and places_but_hugo(tab) == places
  expect tab.attribute("Two rhythms", "aria-pressed") == "false"
  expect readings(tab)[1] == "70 and 125 swings a minute at once"
  play_until(tab, 30.0)
  expect so_far(tab) == "So far: Greta (28.7 s)."
  expect caption(tab) == "Oops! Greta nodded off, and she was aiming for Hugo."
}

// The tally, the list and the faces tell of the same people.
fn is_in_agreement(tab: BrowserTab) -> Bool {
  (faces, listed) = (sleepers(tab), so_far(tab))
  tab.texts(css("#tally")) == ["{faces.size} of 12 asleep"]
    and Volunteer.all.filter(who => listed.contains(who.title)) == faces
}

test "waking one of a whole row doesn't stop a show that's playing at Fast" {
  set_time_limit(2m)
  tab = open_page()
  tab.click("Fast")
  tab.click("All alike")
  run_until(tab, 25.0)
  tab.click("Wake Dev")
  expect pace(tab) == "Playing at Fast" and tab.texts(css("#tally")) == ["11 of 12 asleep"]
  expect caption(tab) == "Bravo! Leon nodded off, just as she meant. Now for Dev."
  always(() => is_in_agreement(tab), () => run_until(tab, 40.0))
  expect so_far(tab).contains(" and Dev (")
  expect caption(tab) == "The whole row is asleep, 12 of them on purpose."
}

test "a drag of the gold watch carries on through a waking" {
  set_time_limit(2m)
  tab = open_page()
  tab.click("Fast")
  sway_until(tab, 21.0)
  press_down(tab, gold_watch(tab))
  tab.press_in("Wake Edith", "enter")
  move_to(tab, gold_watch(tab, right: 10.0))
  wait(1s)
  expect sleepers(tab).is_empty() and lean(tab, "own") == 14.0
}
