import test_tabs { BrowserTab, becomes_true, css, wait }
import ./cast { Volunteer }
import ./helpers {
  caption, clock, drop, ends, expect_trial_kept, lean, moment, numbers, open_busy_page, open_page,
  open_phone, pace, readings, run_trial, run_until, sleepers, so_far, sway_until, swings_and_counts,
}
import ./pointers { curtain_by, face_of, gold_watch, move_to, press_at, press_down }

with test_tabs

const chosen_slider = "aside section:first-child input"

test "swaying at the chosen volunteer's rhythm puts them to sleep" {
  tab = open_page()
  tab.type("Aim for", "Kiko")
  tab.click("Sway at Kiko’s rhythm")
  expect readings(tab) == [
    "31 cm, prefers 107 swings a minute",
    "107 swings a minute",
    "41 cm, prefers 93 swings a minute",
    "slack: a few answer",
  ]
  wait(25s)
  expect sleepers(tab) == [:kiko]
}

test "a screen reader hears each chain's rhythm in swings a minute" {
  tab = open_page()
  expect tab.attribute("Edith’s chain", "aria-valuetext") == "55 cm, prefers 81 swings a minute"
  expect tab.attribute("Her own chain", "aria-valuetext") == "41 cm, prefers 93 swings a minute"
}

test "a shortened chain is drawn shorter, and answers a faster rhythm" {
  tab = open_page()
  tab.type("Edith’s chain", "20")
  expect numbers(tab, "#watch-edith .links", "y2") == [62.0]
  tab.type("Steady sway", "134")
  wait(25s)
  expect sleepers(tab) == [:edith, :felix]
}

test "changing other chains disturbs neither a count nor a sleeper" {
  set_time_limit(2m)
  tab = open_page()
  tab.click("Sway at Edith’s rhythm")
  expect becomes_true(25s, () => tab.count(css("#plate-edith .lit")) == 5)
  tab.type("Aim for", "Basil")
  tab.type("Basil’s chain", "100")
  tab.type("Her own chain", "40")
  expect tab.count(css("#plate-edith .lit")) == 5

  // Five more swings at 81 a minute take 3.7 seconds.
  wait(4s)
  tab.type("Basil’s chain", "18")
  expect sleepers(tab) == [:edith]
}

test "each of the thirteen chains' sliders changes that chain alone, in mid-swing" {
  set_time_limit(2m)
  tab = open_busy_page()
  for who in Volunteer.all {
    at_first = swings_and_counts(tab, but_watch: who.name)
    tab.type("Aim for", who.title)
    tab.type("{who.title}’s chain", "50")
    expect drop(tab, who.name) == 50.0 and swings_and_counts(tab, but_watch: who.name) == at_first
  }

  at_last = swings_and_counts(tab, but_watch: "own")
  tab.type("Her own chain", "70")
  expect drop(tab, "own") == 70.0 and swings_and_counts(tab, but_watch: "own") == at_last
}

// Slides a finger that's down to this share of the way along the chosen volunteer's slider.
fn slide_to(tab: BrowserTab, share: F64) {
  box = tab.bounding_box(css(chosen_slider))
  tab.finger_move(css(chosen_slider), box.width * share, box.height / 2.0)
}

test "a finger on Edith's slider leaves Ada's chain alone, when another finger chooses Ada" {
  tab = open_page()
  tab.finger_down("Edith’s chain", 120.0, 8.0)
  slide_to(tab, 1.0)
  press_at(tab, each(face_of(tab, :ada), curtain_by(tab, :ada)), :second_finger)
  expect tab.value("Aim for") == "ada"
  slide_to(tab, 0.0)
  tab.finger_up()
  expect (drop(tab, "ada"), drop(tab, "edith")) == (63.0, 100.0)
}

type AimBy = face | curtain | list | experiment | starting_over

test "a stroke of a slider changes no other chain, however her aim changes during it" {
  set_time_limit(2m)
  tab = open_page()
  tab.type("Aim for", "Leon")
  tab.finger_down("Leon’s chain", 120.0, 8.0)
  slide_to(tab, 1.0)
  expect drop(tab, "leon") == 100.0
  match each(AimBy.face, :curtain, :list, :experiment, :starting_over) {
    :face => press_down(tab, face_of(tab, :ada), :second_finger)
    :curtain => press_down(tab, curtain_by(tab, :ada), :second_finger)
    :list => tab.type("Aim for", "Cora")
    :experiment => tab.press_in("All alike", "enter")
    :starting_over => tab.press_in("Start over", "enter")
  }

  expect tab.value("Aim for") != "leon"
  others = Volunteer.all.filter(who => who != :leon)
  lengths = others.map(who => drop(tab, who.name))
  slide_to(tab, 0.0)
  tab.finger_up()
  expect others.map(who => drop(tab, who.name)) == lengths
}

test "a drooping cord catches a neighbor in length, and a taut one doesn't" {
  set_time_limit(2m)
  tab = open_page()
  tab.type("Tightness", "1")
  tab.click("Sway at Edith’s rhythm")
  wait(20s)
  expect sleepers(tab) == [:ada, :edith]
  tab.click("Wake everyone")
  tab.type("Tightness", "10")
  tab.click("Sway at Edith’s rhythm")
  wait(20s)
  expect sleepers(tab).is_empty()
  wait(40s)
  expect sleepers(tab) == [:edith]
}

test "waking everyone stills the watches, and keeps the chains" {
  tab = open_page()
  tab.type("Edith’s chain", "56")
  tab.click("Sway at Edith’s rhythm")
  wait(25s)
  expect sleepers(tab) == [:edith]
  tab.click("Wake everyone")
  wait(2s)
  expect sleepers(tab).is_empty() and lean(tab, "edith") == 0.0
  expect readings(tab)[..2] == ["56 cm, prefers 80 swings a minute", "off"]
}

test "waking everyone keeps the cord's tension, and leaves nothing swinging or predicted" {
  tab = open_page()
  tab.type("Tightness", "1")
  tab.click("Sway at Edith’s rhythm")
  wait(9s)
  expect tab.count(css(".lit")) > 0 and tab.count(css(".pin.predicted")) == 1
  tab.click("Wake everyone")
  wait(4s)
  expect tab.value("Tightness") == "1"
  expect lean(tab, "own") == 0.0 and Volunteer.all.all(who => lean(tab, who.name) == 0.0)
  expect tab.count(css(".lit")) == 0 and tab.count(css(".pin.predicted")) == 0
}

test "she can let go only while she's holding on" {
  tab = open_page()
  expect tab.is_disabled("Let go")
  tab.type("Steady sway", "90")
  tab.click("Let go")
  expect tab.is_disabled("Let go") and readings(tab)[1] == "off"
}

fn play_until(tab: BrowserTab, seconds: F64) {
  tab.click("Play")
  run_until(tab, seconds)
}

test "the button is named for her aim, and works only while they're asleep" {
  set_time_limit(2m)
  tab = open_page()
  expect tab.is_disabled("Wake Edith")
  sway_until(tab, 17.0)
  expect tab.texts(css("#sitter-edith .streak")) == ["6"] and tab.is_disabled("Wake Edith")
  run_until(tab, 25.0)
  expect not tab.is_disabled("Wake Edith")
  tab.type("Aim for", "Basil")
  expect tab.is_disabled("Wake Basil") and not tab.is_visible("Wake Edith")
}

test "waking the only sleeper brings back the invitation, and she can nod off again" {
  set_time_limit(2m)
  tab = open_page()
  sway_until(tab, 25.0)
  tab.click("Pause")
  expect tab.has_text(css("#prediction"), "(already asleep)")
  tab.click("Wake Edith")
  expect tab.texts(css("#tally, #sleepers")) == ["0 of 12 asleep", "So far: nobody."]
  expect sleepers(tab).is_empty() and tab.count(css("#plate-edith .lit")) == 0
  expect lean(tab, "edith") == 0.0 and drop(tab, "edith") == 55.0
  expect caption(tab).starts_with("Can you put Edith to sleep?") and tab.is_disabled("Wake Edith")
  expect tab.texts(css("#prediction"))
    == ["Predicted sleeper: Edith. The strongest rhythm is 81, and the nearest chain prefers 81."]
  expect pace(tab) == "Paused at Normal" and clock(tab) == 25.0
  expect readings(tab)[1] == "81 swings a minute"
  play_until(tab, 50.0)
  expect so_far(tab) == "So far: Edith (44.2 s)."
}

fn open_with_a_stray() -> BrowserTab {
  tab = open_page()
  tab.type("Tightness", "2")
  sway_until(tab, 20.0)
  tab.click("Pause")
  expect clock(tab) == 20.0 and so_far(tab) == "So far: Edith (12.4 s) and Ada (13.6 s)."
  tab
}

test "waking the stray leaves the one she meant, and the next nod is judged by her new aim" {
  set_time_limit(2m)
  tab = open_with_a_stray()
  tab.type("Aim for", "Ada")
  tab.click("Wake Ada")
  expect so_far(tab) == "So far: Edith (12.4 s)."
  expect caption(tab) == "Bravo! Edith nodded off, just as she meant. Now for Ada."
  play_until(tab, 35.0)
  expect so_far(tab) == "So far: Edith (12.4 s) and Ada (30.7 s)."
  expect caption(tab) == "Bravo! Ada nodded off, just as she meant. Pick someone else."
}

test "the first sleeper goes to the end of the list on nodding off again" {
  set_time_limit(2m)
  tab = open_with_a_stray()
  tab.click("Wake Edith")
  expect so_far(tab) == "So far: Ada (13.6 s)."
  expect caption(tab) == "Oops! Ada nodded off, and she was aiming for Edith."
  play_until(tab, 35.0)
  expect so_far(tab) == "So far: Ada (13.6 s) and Edith (29.4 s)."
  expect caption(tab) == "Edith nodded off, as she meant. But so did Ada."
}

// Where each watch but Hugo's is drawn, and how it's turned.
fn places_but_hugo(tab: BrowserTab) -> List<List<F64>> {
  names: List<Text> = Volunteer.all.map(who => "{who.name}") + ["own"]
  names.filter(name => name != "hugo").map(name => numbers(tab, "#watch-{name}", "transform"))
}

test "waking one ends an experiment, and leaves its sway and the other watches alone" {
  set_time_limit(2m)
  tab = open_page()
  tab.click("Two rhythms")
  run_until(tab, 26.0)
  tab.click("Pause")
  expect clock(tab) == 26.0
  expect sleepers(tab) == [:hugo] and tab.texts(css("#sitter-greta .streak")) == ["4"]
  expect tab.attribute("Two rhythms", "aria-pressed") == "true"
  places = places_but_hugo(tab)
  tab.click("Wake Hugo")
  expect tab.texts(css("#sitter-greta .streak")) == ["4"] and places_but_hugo(tab) == places
  expect tab.attribute("Two rhythms", "aria-pressed") == "false"
  expect readings(tab)[1] == "70 and 125 swings a minute at once"
  play_until(tab, 30.0)
  expect so_far(tab) == "So far: Greta (28.7 s)."
  expect caption(tab) == "Oops! Greta nodded off, and she was aiming for Hugo."
}

// The tally, the list and the faces tell of the same people.
fn is_in_agreement(tab: BrowserTab) -> Bool {
  (faces, listed) = (sleepers(tab), so_far(tab))
  tab.texts(css("#tally")) == ["{faces.size} of 12 asleep"]
    and Volunteer.all.filter(who => listed.contains(who.title)) == faces
}

test "waking one of a whole row doesn't stop a show that's playing at Fast" {
  set_time_limit(2m)
  tab = open_page()
  tab.click("Fast")
  tab.click("All alike")
  run_until(tab, 25.0)
  tab.click("Wake Dev")
  expect pace(tab) == "Playing at Fast" and tab.texts(css("#tally")) == ["11 of 12 asleep"]
  expect caption(tab) == "Bravo! Leon nodded off, just as she meant. Now for Dev."
  always(() => is_in_agreement(tab), () => run_until(tab, 40.0))
  expect so_far(tab).contains(" and Dev (")
  expect caption(tab) == "The whole row is asleep, 12 of them on purpose."
}

test "a drag of the gold watch carries on through a waking" {
  set_time_limit(2m)
  tab = open_page()
  tab.click("Fast")
  sway_until(tab, 21.0)
  press_down(tab, gold_watch(tab))
  tab.press_in("Wake Edith", "enter")
  move_to(tab, gold_watch(tab, right: 10.0))
  wait(1s)
  expect sleepers(tab).is_empty() and lean(tab, "own") == 14.0
}

const sliders: List<Text> = ["Edith’s chain", "Steady sway", "Her own chain", "Tightness", "Time"]

// Brings a slider into view, and puts a finger on it at this share of its length. Each move is
// measured from there.
fn stroke(tab: BrowserTab, slider: Str, share: F64, moves: [(F64, F64)]) {
  tab.focus(slider)
  box = tab.bounding_box(slider)
  (x, y) = (8.0 + (box.width - 16.0) * share, box.height / 2.0)
  tab.finger_down(slider, x, y)
  for (right, down) in moves {
    now = tab.bounding_box(slider)
    tab.finger_move(slider, x + right + box.x - now.x, y + down + box.y - now.y)
  }

  tab.finger_up()
}

fn page_top(tab: BrowserTab) -> F64 { tab.bounding_box(css("h1")).y }

fn expect_scroll(tab: BrowserTab, slider: Str, share: F64, moves: [(F64, F64)]) {
  tab.focus(slider)
  top = page_top(tab)
  stroke(tab, slider, share, moves)
  expect page_top(tab) != top
}

test "a swipe up from a slider's line only scrolls, and a drag of its thumb still sets it" {
  set_time_limit(3m)
  tab = open_phone()
  run_trial(tab)
  for slider in sliders {
    expect_scroll(tab, slider, 0.85, [(0.0, -100.0)])
    expect sliders.map(other => tab.value(other)) == ["55", "81", "41", "6", "5"]
    expect_trial_kept(tab)
  }

  stroke(tab, "Tightness", 0.6, [(-130.0, 0.0)])
  expect tab.value("Tightness") == "2" and ends(tab) == [0.0, 5.0]
}

test "a swipe up from the line of Steady sway doesn't end an experiment" {
  set_time_limit(2m)
  tab = open_phone()
  tab.click("Back and forth")
  wait(1s)
  expect_scroll(tab, "Steady sway", 0.85, [(0.0, -100.0)])
  expect tab.attribute("Back and forth", "aria-pressed") == "true" and readings(tab)[1] == "off"
  expect caption(tab).contains("Her chain matches Iris’s.")
}

// How far along its line a slider's thumb is.
fn thumb_share(tab: BrowserTab, slider: Str) -> F64 {
  [low, high] = ["min", "max"].map(end => numbers(tab, "[aria-label='{slider}']", end)[0])
    else panic("a slider has two ends")
  ((tab.value(slider).to_float() else panic("it's a number")) - low) / (high - low)
}

// These go up, down, aslant, up after a waver, and up and then across.
const swipes: List<List<(F64, F64)>> = [
  [(0.0, -60.0)],
  [(0.0, 40.0)],
  [(40.0, -60.0)],
  [(9.0, 1.0), (9.0, -60.0)],
  [(0.0, -40.0), (90.0, -40.0)],
]

fn all_seen(tab: BrowserTab) -> List<Text> {
  moment(tab) + sliders.map(slider => tab.value(slider)) + [pace(tab)]
}

test "no swipe that scrolls changes anything, wherever on whichever slider it starts" {
  set_time_limit(5m)
  tab = open_phone()
  tab.click("Sway at Edith’s rhythm")
  wait(3s)
  if each(false, true) { tab.type("Time", "1.5") } else { tab.click("Let go") }
  expect tab.count(css("input")) == sliders.size
  (seen, span) = (all_seen(tab), ends(tab))
  for slider in sliders {
    // The finger lands on the edge of the thumb, and then on the line.
    for share in [thumb_share(tab, slider) - 0.02, 0.1] {
      inward = if share < 0.5 { 1.0 } else { -1.0 }
      for moves in swipes {
        expect_scroll(tab, slider, share, moves.map(((across, down)) => (across * inward, down)))
      }

      expect all_seen(tab) == seen and ends(tab) == span
    }
  }
}

test "a finger that goes sideways sets each slider, however it wanders afterward" {
  set_time_limit(2m)
  tab = open_phone()
  tab.click("Sway at Edith’s rhythm")
  wait(3s)
  tab.click("Pause")
  for slider in sliders {
    tab.focus(slider)
    (top, share) = (page_top(tab), thumb_share(tab, slider))
    stroke(tab, slider, share, [(-40.0, 5.0), (-40.0, -60.0)])
    expect thumb_share(tab, slider).is_near(share - 0.12, 0.04) and page_top(tab) == top
  }
}

test "after a swipe and a tap, the keys and the mouse set a slider as ever" {
  set_time_limit(2m)
  tab = open_phone()
  expect_scroll(tab, "Tightness", 0.9, [(0.0, -60.0)])
  stroke(tab, "Tightness", 0.9, [])
  tab.press_in("Tightness", "right")
  expect tab.value("Tightness") == "7"
  box = tab.bounding_box("Tightness")
  tab.point_at("Tightness", box.width / 2.0, box.height / 2.0)
  tab.pointer_down()
  expect tab.value("Tightness") == "5"
  tab.point_at("Tightness", box.width * 0.2, -50.0)
  expect readings(tab)[3] == "drooping: many answer" and tab.value("Tightness") == "2"
  tab.pointer_up()
  tab.point_at("Tightness", box.width * 0.8, box.height / 2.0)
  expect tab.value("Tightness") == "2"
}
