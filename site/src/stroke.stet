// A stroke of someone's brush, which becomes a ribbon of glass with its own leading.
import ./geometry { Point }
import ./glass { Hue }
import ./glazing { Tint, lead, lead_radius, ribbon }
import ./picture { Picture, width }

pub table Breadth | label: Str     | radius: F64 | letter_height: Int {
  fine            | "Fine brush"   | 6.0         | 48
  medium          | "Medium brush" | 15.0        | 80
  broad           | "Broad brush"  | 34.0        | 128
}

pub data Brush { hue: Hue, breadth: Breadth, is_mirrored: Bool }

// A stroke may run off the window and come back. This far out, even the broad brush leaves no mark.
pub const overshoot = 64

pub type Coordinate = Int where -overshoot <= it <= width + overshoot

// A point that the brush passed through, measured from the picture's top left corner.
pub data Dab { x: Coordinate, y: Coordinate }

pub fn Dab.near(point: Point) -> Dab { Dab { x: nearest(point.x), y: nearest(point.y) } }

fn nearest(value: F64) -> Coordinate { value.round().to_int_clamped(-overshoot, width + overshoot) }

pub fn Dab.point(self) -> Point { Point(F64(@x), F64(@y)) }

// Where a straight line crosses the limits of `Coordinate`, in order. It needs a dab at each, so
// that pulling in a far point doesn't turn the part that's on the glass.
pub fn limit_crossings(from: Point, to: Point) -> List<Point> {
  var shares = List<F64>()
  for (start, end) in [(from.x, to.x), (from.y, to.y)] {
    for limit in [F64(-overshoot), F64(width + overshoot)] {
      if (start < limit) != (end < limit) { shares.push((limit - start) / (end - start)) }
    }
  }

  shares.sorted().map(share => from.toward(to, share))
}

// A stroke has a dab where it was pressed, so the limit on dabs limits strokes too.
pub data Stroke { brush: Brush, dabs: List<Dab> } where dabs.size > 0

const dab_spacing = 8.0
const rim = 2.0 * lead_radius

pub fn Stroke.last_dab(self) -> Dab { @dabs[@dabs.size - 1] }

// A dab that's close to the last one is skipped.
pub fn Stroke.would_add(self, dab: Dab) -> Bool {
  @last_dab().point().distance_to(dab.point()) >= dab_spacing
}

pub fn Stroke.extend(edit self, dab: Dab) {
  if @would_add(dab) { @dabs.push(dab) }
}

// The line through some dabs, and its mirror image if it has one.
pub fn lines_through(dabs: [Dab], is_mirrored: Bool) -> List<List<Point>> {
  var lines: List<List<Point>> = [dabs.map(dab => dab.point())]
  if is_mirrored {
    lines.push(lines[0].map(point => Point(F64(width) - point.x, point.y)))
  }

  lines
}

pub fn Stroke.paint(self, edit picture: Picture) {
  lines = lines_through(@dabs, @brush.is_mirrored)
  radius = @brush.breadth.radius
  for line in lines { lead(edit picture, line, radius: radius + rim) }
  for line in lines { ribbon(edit picture, line, radius, Tint(@brush.hue)) }
}

pub fn Stroke.covers(self, point: Point) -> Bool {
  reach = @brush.breadth.radius + rim
  lines_through(@dabs, @brush.is_mirrored).any(line => point.is_within(reach, line))
}
