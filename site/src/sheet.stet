// A sheet of pixels to draw flecks on. There are tens of thousands in each frame, which is too many
// for a canvas to draw one at a time.
import ./geometry { Point }

type Coordinate = Int where -4096 <= it <= 4096
type Extent = Int where 1 <= it <= 4096

// Strands are mostly upright, so the pixels are kept a column at a time.
pub data Sheet {
  left: Coordinate,
  top: Coordinate,
  width: Extent,
  height: Extent,
  pixels: List<u32>,
} where pixels.size == width * height

// A clear sheet that covers the box between two corners.
pub fn Sheet.new(from: Point, to: Point) -> Sheet {
  width = (to.x - from.x).to_int_clamped(1, 4096)
  height = (to.y - from.y).to_int_clamped(1, 4096)
  Sheet {
    left: from.x.to_int_clamped(-4096, 4096),
    top: from.y.to_int_clamped(-4096, 4096),
    width,
    height,
    pixels: List.filled(width * height, u32(0)),
  }
}

pub fn Sheet.at(self, x: Int, y: Int) -> u32 { @pixels[(x - @left) * @height + y - @top] }

// Colors each pixel whose center is in a parallelogram. `along` and `across` lead from its middle
// to two of its sides.
pub fn Sheet.fill(edit self, middle: Point, along: Point, across: Point, pixel: u32) {
  (x, y) = (middle.x - F64(@left), middle.y - F64(@top))
  reach = along.x.abs() + across.x.abs()
  (from, to) = (pixel_from(x - reach, @width), pixel_from(x + reach, @width))
  if from == to { return }

  area = (along.x * across.y - along.y * across.x).abs()
  (first, second) = (Band(along, area), Band(across, area))
  for column in from..to {
    dx = F64(column) + 0.5 - x
    (one, other) = (y + first.slope * dx, y + second.slope * dx)
    top = pixel_from(larger(one - first.half_height, other - second.half_height), @height)
    bottom = pixel_from(smaller(one + first.half_height, other + second.half_height), @height)
    for row in top..bottom { @pixels[column * @height + row] = pixel }
  }
}

// These are quicker than `max` and `min`, which take care over NaN.
inline fn larger(a: F64, b: F64) -> F64 {
  if a > b { a } else { b }
}

inline fn smaller(a: F64, b: F64) -> F64 {
  if a < b { a } else { b }
}

// The first of `count` pixels whose center is past `edge`.
inline fn pixel_from(edge: F64, count: Extent) -> Coordinate {
  (edge + 0.5).to_int_clamped(0, count)
}

// The space between two opposite sides of a parallelogram.
data Band { slope: F64, half_height: F64 }

fn Band.new(side: Point, area: F64) -> Band {
  is_upright = side.x.abs() < 0.000001
  if is_upright { return Band { slope: 0.0, half_height: 4096.0 } }
  Band { slope: side.y / side.x, half_height: area / side.x.abs() }
}
