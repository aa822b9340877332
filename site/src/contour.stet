// The parts of a pose that the canvas needs, to draw a noodle's clear casing and its caps.
import ./geometry { Point, ease }
import ./pose { Pose }

// An end of a noodle, and the way that it points.
pub data End { at: Point, angle: F64 }

// The casing thins away by the seventh fold, and `middle` is empty from then on.
pub data Contour { middle: List<Point>, casing: F64, thickness: F64, ends: List<End> }

pub fn Contour.new(pose: Pose, progress: F64) -> Contour {
  (points, last) = (pose.points, pose.points.size - 1)
  casing = pose.thickness * (1.0 - ease(progress, 5.0, 7.0))
  stride = if progress < 3.0 { 1 } else { 2 }
  Contour {
    middle: List.filled_by(
      if casing > 0.0 { last / stride + 1 } else { 0 },
      i => points[i * stride],
    ),
    casing,
    thickness: pose.thickness,
    ends: [end(points[0], points[1]), end(points[last], points[last - 1])],
  }
}

fn end(at: Point, before: Point) -> End {
  End { at, angle: (at.y - before.y).atan2(at.x - before.x) }
}
