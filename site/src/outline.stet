// A drag with Shape: its trail, and the straight line that would close it.
import ./brush { Brush }
import ./dab { Dab, limit_crossings }
import ./edges { center, touches_glass }
import ./geometry { Point }
import ./glazing { winds_round }
import ./shape { Shape }
import ./stroke { Stroke }
import ./trail { Trail }

pub type Outline {
  // Where the pointer really was at the press.
  start: Point,
  pub readonly trail: Trail,
  // The dabs that keep the closing line straight, where it crosses the glass from a far end.
  closing: List<Dab> = [],
}
  // However the drag ends, its mark fits in the points that were left.
  claim @trail.line.dabs.size + @closing.size <= max(1, @trail.room)

// It shows as a fine stroke until its drag ends.
pub fn Outline.new(brush: Brush, start: Point, room: Int) -> Outline {
  claim result.trail.room == room

  Outline { start, trail: Trail(Brush { ..brush, breadth: :fine }, start, room) }
}

pub fn Outline.extend(edit self, to: Point) {
  claim @trail.room == old @trail.room

  for stop in @trail.stops_toward(to) {
    closing = @closing_from(stop)
    @trail.step(stop, reserved: closing.size)
    if not @trail.has_run_out { @closing = closing }
  }
}

// What `closing` would be after a step to `stop`.
fn Outline.closing_from(self, stop: Point) -> List<Dab> {
  (line, next) = (@trail.line, Dab.near(stop))
  ends = [line.dabs[0], if line.would_add(next) { next } else { line.last_dab() }]
  limit_crossings(stop, @start).map(Dab.near).filter(dab => not ends.has(dab))
}

// The shape that it makes if the drag ends now.
pub fn Outline.shape(self) -> Shape? {
  claim if result is some(shape) { shape.dabs.size <= @trail.room }

  // An outline that's clear of the glass winds round either all of it or none.
  dabs = @trail.line.dabs + @closing
  meets_glass = @trail.has_touched_glass
    or touches_glass(@trail.tip, @start)
    or winds_round(dabs.map(dab => dab.point()), center)
  if meets_glass { Shape.inside(Stroke { ..@trail.line, dabs }) } else { none }
}
