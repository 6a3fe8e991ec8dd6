// Where things are on the stage, in the units of its picture.
import ./cast { Volunteer }
import ./cord { Cord, Knot, Tension, knots, middle, tightest }
import ./chain
import ./watch { Watch }

pub const height = 620.0
pub const floor = 552.0
pub const cord_top = 40.0
pub const units_a_centimeter = 3.1

// The cord really moves by a few millimeters, so it's drawn as moving this many times as far.
const sway_boost = 4.0
const widest_sway = 14.0

// The gold watch is drawn `gold_size` times as large as the others.
pub const case_radius = 15.0
pub const gold_size = 1.45

// The names stand on this line, or a row lower.
pub const name_line = floor + 37.0
pub const name_row = 23.0

pub data Point { x: F64, y: F64 }

pub fn Point.text(self) -> Text { "{@x.to_fixed(1)} {@y.to_fixed(1)}" }
pub fn Point.moved(self, right: F64, down: F64) -> Point { Point { x: @x + right, y: @y + down } }
pub fn Point.distance_to(self, other: Point) -> F64 { (@x - other.x).hypot(@y - other.y) }

// `aisle` is the room on each side of the student, and `spacing` is between the volunteers. Both
// layouts leave 110 beyond the last knot, for the widest swing, the cord's sway and a watch's case.
pub table Layout | width: F64 | aisle: F64 | spacing: F64 {
  wide           | 1200.0     | 120.0      | 74.0
  narrow         | 840.0      | 80.0       | 46.0
}

// A press this near the middle takes hold of the student's watch.
pub fn Layout.grip_margin(self) -> F64 { @aisle - @spacing / 2.0 }

// Where a knot is when nothing moves.
pub fn Layout.knot_at(self, knot: Knot, tension: Tension) -> Point {
  places = F64(knot - middle)
  out = if knot == middle {
    0.0
  } else {
    (@aisle + (places.abs() - 1.0) * @spacing).copysign(places)
  }

  sag = 4.0 + 5.0 * F64(tightest - tension)
  half = @width / 2.0
  Point { x: half + out, y: cord_top + sag * (1.0 - (out / half).powi(2)) }
}

// On a phone the names are wider than their columns, so they take two rows.
pub fn Layout.is_in_second_row(self, who: Volunteer) -> Bool {
  self == :narrow and Int(who) % 2 == 1
}

// The middle of the line that a name stands on.
pub fn Layout.name_at(self, who: Volunteer) -> Point {
  Point {
    x: @knot_at(who.knot, tightest).x,
    y: if @is_in_second_row(who) { name_line + name_row } else { name_line },
  }
}

// A watch as it's drawn. Its knot has swayed from `rest` to `pivot`, and `angle` is in radians.
pub data Hanging { rest: Point, pivot: Point, drop: F64, angle: F64 }

pub fn Layout.hang(self, cord: Cord) -> List<Hanging> {
  tugs = cord.drawn_tugs()
  List.filled_by(
    knots,
    knot => hang_one(cord.watches[knot], @knot_at(knot, cord.tension), tugs[knot]),
  )
}

fn hang_one(watch: Watch, rest: Point, tug: F64) -> Hanging {
  sway = tug / chain.pace(watch.length) * units_a_centimeter * sway_boost
  Hanging {
    rest,
    pivot: Point { ..rest, x: rest.x + widest_sway * (sway / widest_sway).tanh() },
    drop: F64(watch.length) * units_a_centimeter,
    angle: watch.offset / F64(watch.length),
  }
}

pub fn Hanging.center(self) -> Point {
  Point { x: @pivot.x + @drop * @angle.sin(), y: @pivot.y + @drop * @angle.cos() }
}

// Where the watch is when nothing moves.
pub fn Hanging.home(self) -> Point { Point { ..@rest, y: @rest.y + @drop } }
