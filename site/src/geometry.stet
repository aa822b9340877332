// Points, blends and repeatable scatter. As on a canvas, y grows downward.

pub data Point { x: F64, y: F64 }

pub fn Point.new(x: F64, y: F64) -> Point { Point { x, y } }

pub fn Point.distance_to(self, other: Point) -> F64 {
  (dx, dy) = (other.x - @x, other.y - @y)
  (dx * dx + dy * dy).sqrt()
}

// A line may be a single point.
pub fn Point.is_within(self, distance: F64, line: [Point]) -> Bool {
  for index, to in line {
    from = line[max(0, index - 1)]
    (dx, dy) = (to.x - from.x, to.y - from.y)
    along = (@x - from.x) * dx + (@y - from.y) * dy
    share = if along <= 0.0 { 0.0 } else { min(1.0, along / (dx * dx + dy * dy)) }
    if @distance_to(from.toward(to, share)) <= distance { return true }
  }

  false
}

pub fn Point.toward(self, other: Point, share: F64) -> Point {
  Point(mix(@x, other.x, share), mix(@y, other.y, share))
}

pub fn Point.scaled(self, by: F64) -> Point { Point(@x * by, @y * by) }

// An angle is in radians, clockwise from the right.
pub fn Point.moved(self, angle: F64, distance: F64) -> Point {
  Point(@x + angle.cos() * distance, @y + angle.sin() * distance)
}

pub fn mix(from: F64, to: F64, share: F64) -> F64 { from + (to - from) * share }

// Rises smoothly from 0 to 1 as `value` goes from `low` to `high`.
pub fn ease(value: F64, low: F64, high: F64) -> F64 {
  share = ((value - low) / (high - low)).clamp(0.0, 1.0)
  share * share * (3.0 - 2.0 * share)
}

// Rises from 0 to 1 and falls back as `share` goes from 0 to 1.
pub fn hump(share: F64) -> F64 { 4.0 * share * (1.0 - share) }

// A number from 0 up to 1 that looks random, but depends only on the arguments.
pub fn scatter(number: Int, salt: Int) -> F64 {
  var bits = u32.wrap(number) *% 0x9e3779b1 +% u32.wrap(salt) *% 0x7f4a7c15
  bits = (bits ^ (bits >> 16)) *% 0x85ebca6b
  bits = (bits ^ (bits >> 13)) *% 0xc2b2ae35
  F64(bits ^ (bits >> 16)) / 4294967296.0
}

// The same, from -1 up to 1.
pub fn jitter(number: Int, salt: Int) -> F64 { 2.0 * scatter(number, salt) - 1.0 }
