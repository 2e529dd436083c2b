// Points, boxes and easing.

pub data Point { x: F64, y: F64 }

pub fn at(x: F64, y: F64) -> Point { Point { x, y } }

pub fn Point.plus(self, other: Point) -> Point { at(@x + other.x, @y + other.y) }

pub fn Point.minus(self, other: Point) -> Point { at(@x - other.x, @y - other.y) }

pub fn Point.times(self, factor: F64) -> Point { at(@x * factor, @y * factor) }

pub fn Point.length(self) -> F64 { (@x * @x + @y * @y).sqrt() }

pub fn Point.toward(self, other: Point, share: F64) -> Point {
  @plus(other.minus(self).times(share))
}

pub fn direction(angle: F64) -> Point { at(angle.cos(), angle.sin()) }

pub data Box { center: Point, width: F64, height: F64 }

pub fn Box.left(self) -> F64 { @center.x - @width / 2.0 }

pub fn Box.top(self) -> F64 { @center.y - @height / 2.0 }

pub fn Box.right(self) -> F64 { @center.x + @width / 2.0 }

pub fn Box.bottom(self) -> F64 { @center.y + @height / 2.0 }

pub fn box_between(corner: Point, opposite: Point) -> Box {
  size = opposite.minus(corner)
  Box { center: corner.toward(opposite, 0.5), width: size.x, height: size.y }
}

// How far `now` is through a span of time, from 0 before it to 1 after it.
pub fn progress(now: F64, from: F64, to: F64) -> F64 {
  ((now - from) / (to - from)).clamp(0.0, 1.0)
}

// Starts and stops gently.
pub fn ease(share: F64) -> F64 { share * share * (3.0 - 2.0 * share) }

// Rises from 0 to 1, and falls back again.
pub fn arch(share: F64) -> F64 { 4.0 * share * (1.0 - share) }

// A number from 0 to 1 that looks random, but is the same in every frame.
pub fn scatter(index: Int) -> F64 {
  wave = (F64(index) * 12.9898 + 4.1).sin() * 43758.5453
  wave - wave.floor()
}
