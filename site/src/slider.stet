// The browser's own slider, made safe to scroll from.

// A browser has made up its mind whether to scroll before a finger has gone this many pixels.
const slop = 15.0

// `level`, and what a slide gives, are counted in steps.
pub view Slider(level: Int, on.slide: Int, steps_a_unit: F64 = 1.0, ...input) {
  // A browser sets a slider as soon as a finger lands on it, before it knows whether that finger
  // will scroll. So what a touch sets is ignored until it has gone sideways.
  var may_scroll = false
  var landing = (0.0, 0.0)

  fn follow(event: PointerEvent) {
    across = (event.client_x - @landing.0).abs()
    if across > max(slop, (event.client_y - @landing.1).abs()) { @may_scroll = false }
  }

  <input
    type="range"
    step={1.0 / steps_a_unit}
    value={F64(level) / steps_a_unit}
    on.pointerdown={@landing = (event.client_x, event.client_y)}
    on.pointermove={follow(event)}
    on.touchstart={@may_scroll = true}
    on.touchend={@may_scroll = false}
    on.touchcancel={@may_scroll = false}
    on.input={if not @may_scroll { on.slide((value * steps_a_unit).round().to_int_clamped()) }}
    ...
  />
}
