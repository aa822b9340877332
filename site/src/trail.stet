// The path of a drag from its press, which may be far off the glass, and the dabs that follow it.
import ./bundle { drop, rail }
import ./geometry { Point }
import ./glazing { winds_round }
import ./picture { height, width }
import ./shape { Shape }
import ./stroke { Brush, Dab, Stroke, limit_crossings }

const middle = Point(F64(width / 2), F64(height / 2))

pub type Trail {
  // Where the pointer really was, since a dab can't be as far out as that.
  start: Point,
  tip: Point,
  pub readonly line: Stroke,
  // An outline has a closing line, and a stroke doesn't.
  is_outline: Bool,
  // The dabs that keep the closing line straight, where it crosses the glass from a far end.
  closing: List<Dab> = [],
  room: Int,
  pub readonly has_touched_glass: Bool,
  pub readonly has_run_out: Bool = false,
}
  // However the drag ends, its mark fits in the points that were left.
  claim @line.dabs.size + @closing.size <= max(1, @room)

pub fn Trail.new(brush: Brush, start: Point, room: Int, is_outline: Bool = false) -> Trail {
  line = Stroke { brush, dabs: [Dab.near(start)] }
  Trail { start, tip: start, line, is_outline, room, has_touched_glass: is_on_glass(start) }
}

// Once its points have run out, a trail stays where it stopped.
pub fn Trail.extend(edit self, to: Point) {
  claim @room == old @room

  for stop in limit_crossings(@tip, to) + [to] {
    if not @has_run_out { @step(stop) }
  }
}

fn Trail.step(edit self, to: Point) {
  var line = copy @line
  line.extend(Dab.near(to))
  ends = [line.dabs[0], line.dabs[line.dabs.size - 1]]
  crossings: List<Point> = if @is_outline { limit_crossings(to, @start) } else { [] }
  closing = crossings.map(Dab.near).filter(dab => not ends.has(dab))
  if line.dabs.size + closing.size > @room {
    @has_run_out = true
    return
  }

  if touches_glass(@tip, to) { @has_touched_glass = true }
  (@tip, @line, @closing) = (to, line, closing)
}

// The shape that it makes if the drag ends now.
pub fn Trail.shape(self) -> Shape? {
  require @is_outline
  claim if result is some(shape) { shape.dabs.size <= @room }

  // An outline that's clear of the glass winds round either all of it or none.
  dabs = @line.dabs + @closing
  meets_glass = @has_touched_glass
    or touches_glass(@tip, @start)
    or winds_round(dabs.map(dab => dab.point()), middle)
  if meets_glass { Shape.inside(Stroke { ..@line, dabs }) } else { none }
}

pub fn is_on_glass(point: Point) -> Bool { touches_glass(point, point) }

// Whether any part of a straight line is on the glass.
fn touches_glass(from: Point, to: Point) -> Bool {
  // The part that's between each pair of edges so far, as shares of the way along.
  var first = 0.0, last = 1.0
  for (start, end, low, high) in [
    (from.x, to.x, 0.0, F64(width)),
    (from.y, to.y, rail, rail + drop),
  ] {
    if max(start, end) < low or min(start, end) > high { return false }
    if start == end { continue }
    (at_low, at_high) = ((low - start) / (end - start), (high - start) / (end - start))
    first = max(first, min(at_low, at_high))
    last = min(last, max(at_low, at_high))
  }

  first <= last
}
