// Steps and readings that the page's tests share.
import test_tabs { BrowserTab, css, open_tab, wait }
import ./cast { Volunteer }

// Fewer frames make a long sway quicker to test, and the motion is the same.
pub fn open_page() -> BrowserTab {
  tab = open_tab("/")
  tab.set_frame_rate(10)
  tab
}

pub fn point(tab: BrowserTab, x: F64, y: F64) { tab.point_at(css("#stage"), x, y) }

pub fn grab(tab: BrowserTab) {
  point(tab, 600.0, 190.0)
  tab.pointer_down()
}

// Sways the watch by hand, with an arrow key for each swing.
pub fn sway(tab: BrowserTab, rhythm: Int, seconds: Int) {
  tab.focus(css("#stage"))
  for swing in 0..seconds * rhythm / 60 {
    tab.press(if swing % 2 == 0 { "left" } else { "right" })
    wait(1m / rhythm)
  }
}

// The numbers in an attribute such as a transform or a list of points.
pub fn numbers(tab: BrowserTab, selector: Str, attribute: Str) -> List<F64> {
  text = tab.attribute(css(selector), attribute) else panic("the attribute is missing")
  text.replace("(", " ").replace(")", " ").words().list().filter_map(word => word.to_float())
}

// How many degrees to the right a watch is drawn.
pub fn lean(tab: BrowserTab, name: Str) -> F64 { -numbers(tab, "#watch-{name}", "transform")[2] }

// The farthest that a watch leans in the next second.
pub fn widest_lean(tab: BrowserTab, name: Str) -> F64 {
  var widest = 0.0
  for _ in 0..10 {
    wait(100ms)
    widest = max(widest, lean(tab, name).abs())
  }

  widest
}

// What the four sliders read: the chosen chain, the steady sway, her own chain and the cord.
pub fn readings(tab: BrowserTab) -> List<Text> { tab.texts(css(".reading")) }

pub fn sleepers(tab: BrowserTab) -> List<Volunteer> {
  Volunteer.all.filter(who => tab.count(css("#sitter-{who.name}.asleep")) == 1)
}
