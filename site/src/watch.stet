// One watch on its chain, as a pendulum whose pull is in proportion to its offset.
import ./chain { Length }

// Everything moves in ticks of the same length, so the screen's frame rate makes no difference.
pub const ticks_a_second = 240
pub const tick = 1.0 / F64(ticks_a_second)

// The hand reaches this many centimeters each way.
pub const reach = 22.0

// Drag is slight until a swing is wider than the hand's reach, or steeper than this many radians.
// Then it rises sharply, which keeps a short chain from going over the cord.
const steepest = 0.8
const drag = 0.03
const drag_past_limit = 1.5

// `offset` is in centimeters along the arc, to the right of where the watch would rest.
pub data Watch { length: Length, offset: F64 = 0.0, speed: F64 = 0.0 }

// How far this watch would swing to each side if it were left alone.
pub fn Watch.width(self) -> F64 {
  coasting = @speed / chain.pace(@length)
  (@offset * @offset + coasting * coasting).sqrt()
}

// How hard it pulls the cord sideways, for its weight.
pub fn Watch.pull(self) -> F64 { chain.pace(@length) * @offset }

// This watch a tick later, while the cord passes it a `tug` from the others.
pub fn Watch.swung(self, tug: F64) -> Watch {
  limit = min(reach, steepest * F64(@length))
  friction = drag + drag_past_limit * max(@width() - limit, 0.0)
  speed = @speed + (chain.pace(@length) * (tug - @pull()) - friction * @speed) * tick
  Watch { ..self, offset: @offset + speed * tick, speed }
}

// This watch a tick later, in a hand that has taken it to `offset`. Its speed is limited, so that
// letting go in mid-flick can't throw it over the cord.
pub fn Watch.carried(self, offset: F64) -> Watch {
  limit = chain.pace(@length) * max(reach * reach - offset * offset, 0.0).sqrt()
  Watch { ..self, offset, speed: ((offset - @offset) / tick).clamp(-limit, limit) }
}
