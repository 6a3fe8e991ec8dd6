// How the page's tests press the stage. A spot is in the units of the stage's picture, and is read
// from what's drawn, so that it follows anyone who moves.
import test_tabs { BoundingBox, BrowserTab, css }
import ./cast { Volunteer }
import ./helpers { numbers }
import ./layout { Point }

pub type Pointer = mouse | finger | second_finger | third_finger

pub fn press_down(tab: BrowserTab, spot: Point, pointer: Pointer = :mouse) {
  if pointer == :mouse {
    move_to(tab, spot)
    tab.pointer_down()
  } else {
    tab.finger_down(css("#stage"), spot.x, spot.y, finger: Int(pointer))
  }
}

pub fn move_to(tab: BrowserTab, spot: Point, pointer: Pointer = :mouse) {
  if pointer == :mouse {
    tab.point_at(css("#stage"), spot.x, spot.y)
  } else {
    tab.finger_move(css("#stage"), spot.x, spot.y, finger: Int(pointer))
  }
}

pub fn lift(tab: BrowserTab, pointer: Pointer = :mouse) {
  if pointer == :mouse { tab.pointer_up() } else { tab.finger_up(finger: Int(pointer)) }
}

// A whole press, or with `to` a whole drag.
pub fn press_at(tab: BrowserTab, spot: Point, pointer: Pointer = :mouse, to: Point? = none) {
  press_down(tab, spot, pointer)
  if to is some(end) { move_to(tab, end, pointer) }
  lift(tab, pointer)
}

// A spot on the gold watch as it hangs at rest, or one that leads it this many centimeters to the
// right.
pub fn gold_watch(tab: BrowserTab, right: F64 = 0.0) -> Point {
  Point { x: numbers(tab, "#student", "transform")[0] + 3.1 * right, y: 190.0 }
}

pub fn face_of(tab: BrowserTab, who: Volunteer) -> Point {
  place = numbers(tab, "#sitter-{who.name}", "transform")
  Point { x: place[0], y: place[1] }
}

// These three are on nobody, so in the present they go to the nearest column.
pub fn books(tab: BrowserTab) -> Point { Point { ..gold_watch(tab), y: 500.0 } }
pub fn pole_of(tab: BrowserTab, who: Volunteer) -> Point { Point { ..face_of(tab, who), y: 500.0 } }

// The wide stage's columns are 74 apart.
pub fn curtain_by(tab: BrowserTab, who: Volunteer) -> Point {
  pole = pole_of(tab, who)
  pole.moved(if pole.x < books(tab).x { -32.0 } else { 32.0 }, 0.0)
}

// Where the browser has drawn these things.
pub fn drawn(tab: BrowserTab, selector: Str) -> List<BoundingBox> {
  stage = tab.bounding_box(css("#stage"))
  scale = 620.0 / stage.height
  tab.bounding_boxes(css(selector)).map(box => BoundingBox {
    x: (box.x - stage.x) * scale,
    y: (box.y - stage.y) * scale,
    width: box.width * scale,
    height: box.height * scale,
  })
}

// `across` and `down` are shares of the box's width and height.
pub fn spot_in(box: BoundingBox, across: F64, down: F64) -> Point {
  Point { x: box.x + box.width * across, y: box.y + box.height * down }
}
