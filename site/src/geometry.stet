import math { tau }

pub data Point { x: F64, y: F64 }

pub const origin = Point { x: 0.0, y: 0.0 }

// The number that's `amount` of the way from one to the other.
pub fn mix(from: F64, to: F64, amount: F64) -> F64 { from * (1.0 - amount) + to * amount }

pub fn Point.toward(self, other: Point, amount: F64) -> Point {
  Point { x: mix(@x, other.x, amount), y: mix(@y, other.y, amount) }
}

// The angle is in turns, clockwise from three o'clock.
pub fn Point.around(self, radius: F64, turns: F64) -> Point {
  Point { x: @x + radius * (turns * tau).cos(), y: @y + radius * (turns * tau).sin() }
}

pub fn Point.distance(self, other: Point) -> F64 { (other.x - @x).hypot(other.y - @y) }

// Like `toward`, but it eases in and out, and bows to the left by `lift`. So two things that trade
// places go round each other.
pub fn Point.arc_toward(self, other: Point, amount: F64, lift: F64) -> Point {
  heading = (other.y - @y).atan2(other.x - @x) / tau
  half_turn = amount * tau / 2.0
  @toward(other, (1.0 - half_turn.cos()) / 2.0).around(lift * half_turn.sin(), heading - 0.25)
}

pub fn Point.svg(self) -> Text { "{@x.to_fixed(1)} {@y.to_fixed(1)}" }
