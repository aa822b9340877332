// The whole-numbered points that marks are made of, and that a link holds.
import ./geometry { Point }
import ./picture { width }

// A mark may run off the window and come back. This far out, even the broad brush leaves no mark.
pub const overshoot = 64

pub type Coordinate = Int where -overshoot <= it <= width + overshoot

// A point of a stroke or a shape, or the center of words, from the picture's top left corner.
pub data Dab { x: Coordinate, y: Coordinate }

pub fn Dab.near(point: Point) -> Dab { Dab { x: nearest(point.x), y: nearest(point.y) } }

fn nearest(value: F64) -> Coordinate { value.round().to_int_clamped(-overshoot, width + overshoot) }

pub fn Dab.point(self) -> Point { Point(F64(@x), F64(@y)) }

// Where a straight line crosses the limits of `Coordinate`, in order. It needs a dab at each, so
// that pulling in a far point doesn't turn the part that's on the glass.
pub fn limit_crossings(from: Point, to: Point) -> List<Point> {
  var shares = List<F64>()
  for (start, end) in [(from.x, to.x), (from.y, to.y)] {
    for limit in [F64(-overshoot), F64(width + overshoot)] {
      if (start < limit) != (end < limit) { shares.push((limit - start) / (end - start)) }
    }
  }

  shares.sorted().map(share => from.toward(to, share))
}

// The line through some dabs, and its mirror image if it has one.
pub fn lines_through(dabs: [Dab], is_mirrored: Bool) -> List<List<Point>> {
  var lines: List<List<Point>> = [dabs.map(dab => dab.point())]
  if is_mirrored {
    lines.push(lines[0].map(point => Point(F64(width) - point.x, point.y)))
  }

  lines
}
