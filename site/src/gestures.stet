// What the pointer and the keys do on the stage.
import ./hand { steady_width }
import ./layout { Layout, Point, units_a_centimeter }
import ./theater

// Only the pointer that began a drag can move it or end it.
var pointer: Int? = none

fn on_stage(event: PointerEvent, plan: Layout) -> Point {
  scale = plan.width / event.width
  Point { x: event.x * scale, y: event.y * scale }
}

pub fn press(event: PointerEvent, plan: Layout) {
  if event.button != 0 or @pointer is not none { return }
  if (on_stage(event, plan).x - plan.width / 2.0).abs() < plan.aisle - plan.spacing / 2.0 {
    @pointer = event.id
    move(event, plan)
  }
}

pub fn move(event: PointerEvent, plan: Layout) {
  if @pointer != event.id { return }
  theater.set_grip(:led((on_stage(event, plan).x - plan.width / 2.0) / units_a_centimeter))
}

pub fn release(event: PointerEvent) {
  if @pointer != event.id { return }
  @pointer = none
  theater.set_grip(:open)
}

pub fn press_key(event: KeyEvent) {
  if event.alt or event.ctrl or event.meta { return }
  match event.key {
    "ArrowLeft" => theater.set_grip(:led(-steady_width))
    "ArrowRight" => theater.set_grip(:led(steady_width))
    " " | "Escape" => theater.set_grip(:open)
    else => return
  }

  event.prevent_default()
}
