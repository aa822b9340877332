// Where the glass is: all of the picture but its hems. These are measured from the picture's top
// left corner, so the glass's last column is just left of `right`, and its last row just above
// `bottom`.
import ./geometry { Point }
import ./picture { height, hem, width }

pub const left = 0
pub const right = width
pub const top = hem
pub const bottom = height - hem

pub const glass_width = right - left
pub const glass_height = bottom - top
pub const center = Point(F64(left + right) / 2.0, F64(top + bottom) / 2.0)

pub fn is_on_glass(point: Point) -> Bool { touches_glass(point, point) }

// Whether any part of a straight line is on the glass.
pub fn touches_glass(from: Point, to: Point) -> Bool {
  // The part that's between each pair of edges so far, as shares of the way along.
  var first = 0.0, last = 1.0
  for (start, end, low, high) in [
    (from.x, to.x, F64(left), F64(right)),
    (from.y, to.y, F64(top), F64(bottom)),
  ] {
    if max(start, end) < low or min(start, end) > high { return false }
    if start == end { continue }
    (at_low, at_high) = ((low - start) / (end - start), (high - start) / (end - start))
    first = max(first, min(at_low, at_high))
    last = min(last, max(at_low, at_high))
  }

  first <= last
}
