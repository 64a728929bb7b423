// Points and easing. y points down, and angles are in radians, clockwise from straight up.
import shading

pub data Point { x: F64, y: F64 }
pub Point is vector

pub fn xy(x: F64, y: F64) -> Point { Point { x, y } }

pub fn polar(angle: F64, radius: F64) -> Point { xy(angle.sin(), -angle.cos()) * radius }

pub fn Point.length(self) -> F64 { (@x * @x + @y * @y).sqrt() }

pub fn Point.angle(self) -> F64 { @x.atan2(-@y) }

pub fn Point.toward(self, other: Point, part: F64) -> Point { self + (other - self) * part }

pub fn Point.turned(self, angle: F64) -> Point { polar(@angle() + angle, @length()) }

// The point as it's written in an SVG path.
pub fn Point.svg(self) -> Text { "{@x} {@y}" }

pub fn mix(from: F64, to: F64, part: F64) -> F64 { from + (to - from) * part }

// Goes smoothly from 0 to 1 as `part` does, and stays there.
pub fn ease(part: F64) -> F64 {
  t = part.clamp(0.0, 1.0)
  t * t * (3.0 - 2.0 * t)
}

// How far along a movement is that began `age` milliseconds ago.
pub fn progress(age: Int, duration: Int) -> F64 { ease(F64(age) / F64(duration)) }

// A number from -1 to 1 that looks random, but is the same in every frame.
pub fn scatter(seed: Int) -> F64 { F64(shading.random(seed)) * 2.0 - 1.0 }
