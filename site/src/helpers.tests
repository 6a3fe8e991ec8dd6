// Steps and readings that the page's tests share.
import test_tabs { BrowserTab, becomes_true, css, open_blank_tab, open_tab, wait }
import ./cast { Volunteer }

// Fewer frames make a long sway quicker to test, and the motion is the same.
pub fn open_page() -> BrowserTab {
  tab = open_tab("/")
  tab.set_frame_rate(10)
  tab
}

pub fn open_phone() -> BrowserTab {
  tab = open_blank_tab()
  tab.add_touch_screen()
  tab.resize(390, 800)
  tab.visit("/")
  tab.set_frame_rate(10)
  tab
}

// Sways the watch by hand, with an arrow key for each swing.
pub fn sway(tab: BrowserTab, rhythm: Int, seconds: Int) {
  tab.focus(css("#stage"))
  for swing in 0..seconds * rhythm / 60 {
    tab.press(if swing % 2 == 0 { "left" } else { "right" })
    wait(1m / rhythm)
  }
}

// The numbers in an attribute such as a transform or a list of points.
pub fn numbers(tab: BrowserTab, selector: Str, attribute: Str) -> List<F64> {
  text = tab.attribute(css(selector), attribute) else panic("the attribute is missing")
  text.replace("(", " ").replace(")", " ").words().list().filter_map(word => word.to_float())
}

// How many degrees to the right a watch is drawn.
pub fn lean(tab: BrowserTab, name: Str) -> F64 { -numbers(tab, "#watch-{name}", "transform")[2] }

// How many centimeters long a watch's chain is drawn.
pub fn drop(tab: BrowserTab, name: Str) -> F64 {
  (numbers(tab, "#watch-{name} .links", "y2")[0] / 3.1).round_to(1)
}

// The farthest that a watch leans in the next second.
pub fn widest_lean(tab: BrowserTab, name: Str) -> F64 {
  var widest = 0.0
  for _ in 0..10 {
    wait(100ms)
    widest = max(widest, lean(tab, name).abs())
  }

  widest
}

// The seconds that the clock shows.
pub fn clock(tab: BrowserTab) -> F64 {
  tab.texts(css("#clock"))[0].strip_suffix(" s")?.to_float() else panic("the clock is unreadable")
}

// A frame usually lasts a whole tenth, so give `into` to stop that far into one.
pub fn run_until(tab: BrowserTab, seconds: F64, into: Duration? = none) {
  if into is some(extra) {
    run_until(tab, seconds - 0.2)
    tab.set_frame_rate(100)
    run_until(tab, seconds)
    wait(extra)
    tab.set_frame_rate(10)
  } else {
    expect becomes_true(3m, () => clock(tab) >= seconds)
  }
}

// Sways at Edith's rhythm until the clock has reached `seconds`.
pub fn sway_until(tab: BrowserTab, seconds: F64, into: Duration? = none) {
  tab.click("Sway at Edith’s rhythm")

  // One long wait is quicker than reading the clock at every frame.
  if pace(tab) == "Playing at Normal" { wait(1s * (seconds - clock(tab) - 1.0).to_int_clamped(0)) }
  run_until(tab, seconds, into: into)
}

// Says "Paused" or "Playing", and the speed that's chosen.
pub fn pace(tab: BrowserTab) -> Text {
  is_paused = tab.texts(css("#stage #paused")) == ["Paused"]
  expect tab.texts(css("button.toggle")) == [if is_paused { "Play" } else { "Pause" }]
  speed = tab.texts(css("[aria-label=Speed] [aria-pressed=true]")).join(" ")
  if is_paused { "Paused at {speed}" } else { "Playing at {speed}" }
}

pub fn caption(tab: BrowserTab) -> Text { tab.texts(css("#caption"))[0] }
pub fn so_far(tab: BrowserTab) -> Text { tab.texts(css("#sleepers"))[0] }

// What the four sliders read: the chosen chain, the steady sway, her own chain and the cord.
pub fn readings(tab: BrowserTab) -> List<Text> { tab.texts(css(".reading")) }

pub fn sleepers(tab: BrowserTab) -> List<Volunteer> {
  Volunteer.all.filter(who => tab.count(css("#sitter-{who.name}.asleep")) == 1)
}

pub fn is_looking_back(tab: BrowserTab) -> Bool {
  tab.is_visible("Looking back. A change here replaces what came after.")
}

// The seconds at the slider's two ends.
pub fn ends(tab: BrowserTab) -> List<F64> {
  ["min", "max"].map(end => tab.attribute("Time", end)?.to_float() else panic("it has no {end}"))
}

pub fn marks(tab: BrowserTab) -> List<Text> { tab.texts(css(".nod")) }

// All that the page says and draws of a moment.
pub fn moment(tab: BrowserTab) -> List<Text> {
  var seen = tab.texts(css("#caption, #stage, #clock, #prediction, .peak, aside"))
  seen += tab.texts(css(".experiments [aria-pressed=true]"))
  for control in ["Aim for", "Steady sway", "Her own chain", "Tightness"] {
    seen.push(tab.value(control))
  }

  for (selector, attribute) in [
    ("#watch-own", "transform"), ("#watch-edith", "transform"), ("#watch-ada .links", "y2"),
    ("#sparks-5", "stroke-dashoffset"), (".trace", "points"), (".strengths", "points"),
    ("#history-own", "points"), ("#history-edith", "points"),
  ] {
    seen.push(tab.attribute(css(selector), attribute) else panic("{selector} is missing"))
  }

  seen
}

// A frame at Fast lasts 0.4 s on the clock, so the pause may come a little after `seconds`.
pub fn open_paused_at_fast(seconds: F64) -> BrowserTab {
  tab = open_page()
  tab.click("Fast")
  sway_until(tab, seconds)
  tab.click("Pause")
  tab
}

// Leaves her looking back at 5.0 s, with 25 seconds and Edith's nod to lose.
pub fn run_trial(tab: BrowserTab) {
  sway_until(tab, 30.0)
  tab.type("Time", "5.0")
}

pub fn expect_trial_kept(tab: BrowserTab) {
  expect pace(tab) == "Paused at Normal" and clock(tab) == 5.0
  expect ends(tab) == [0.0, 30.0] and marks(tab) == ["E"] and tab.value("Aim for") == "edith"
}

// Puts Leon to sleep, and then sways at Edith's rhythm until she has counted five wide swings.
pub fn open_busy_page() -> BrowserTab {
  tab = open_page()
  tab.type("Steady sway", "86")
  expect becomes_true(25s, () => tab.count(css("#sitter-leon.asleep")) == 1)
  tab.click("Sway at Edith’s rhythm")
  expect becomes_true(25s, () => tab.count(css("#plate-edith .lit")) == 5)
  tab
}

// Each watch's length and lean, every count, the sleepers, the steady sway, the tension, the hand's
// trace and the chart. Unlike `moment`, it has nothing that follows her aim. A test that changes a
// chain leaves out that one watch.
pub fn swings_and_counts(tab: BrowserTab, but_watch: Str? = none) -> List<Text> {
  var seen = tab.texts(css(".sitter, #tally, #sleepers"))
  names: List<Text> = Volunteer.all.map(who => "{who.name}") + ["own"]
  for name in names.filter(name => but_watch != name) {
    seen.push("{name} hangs {drop(tab, name)} at {lean(tab, name)}")
  }

  seen.push(readings(tab)[1])
  seen.push(tab.value("Tightness"))
  for line in [".trace", "#history-leon"] {
    seen.push(tab.attribute(css(line), "points") else panic("there's no line"))
  }

  seen
}
