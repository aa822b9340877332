// The line that a noodle follows at any moment of its folding.
import math { pi }
import ./bundle { Leg, Proportions, drop, rail, proportions_after }
import ./dough { Sway }
import ./folding { Folds, last_fold, noodle_length, strand_count }
import ./geometry { Point, ease, mix }
import ./picture { Side, width }
import ./progress { folds_made, settling }

// Each bundle hangs in the middle of its own half of the window.
const home = F64(width / 4)
const spine_steps = 192

// A noodle is one line of points, so it can't come apart. There are equally many grains from each
// point to the next. x is measured from the middle of the window, and y from its top.
pub data Pose { points: List<Point>, thickness: F64 }

// `reach` is 1 where there's room for a full swing, and less on a narrow screen.
pub fn Pose.new(side: Side, progress: F64, reach: F64, sway: Sway = Sway {}) -> Pose {
  folds = folds_made(progress)
  var pose = if folds == last_fold {
    hanging(folds, proportions_after(folds).settled(settling(progress)), steps_in_leg(folds))
  } else {
    pulled(folds, progress - F64(folds), reach)
  }

  // A thick noodle never hangs quite straight.
  curl = Sway { ..sway, bow: sway.bow + 24.0 * (1.0 - ease(progress, 0.0, 4.0)) }
  outward = if side == :left { -1.0 } else { 1.0 }
  for edit point in pose.points { point.x = (home + curl.applied(point).x) * outward }
  pose
}

// Where the noodle is after `place` grains, from 0 to its whole length.
pub fn Pose.point_at(self, place: F64) -> Point {
  last = @points.size - 1
  steps = place * (F64(last) / F64(noodle_length))
  index = steps.to_int_clamped(0, last - 1)
  @points[index].toward(@points[index + 1], steps - F64(index))
}

// Thick strands need more points to look round. Both numbers put a point on the edge of the hem.
fn steps_in_leg(folds: Folds) -> Int {
  if folds <= 6 { 96 } else { 48 }
}

fn hanging(folds: Folds, proportions: Proportions, steps: Int) -> Pose {
  var points = List.filled(1, Leg(0, folds).point_at(0.0, proportions))
  for number in 0..strand_count(folds) {
    leg = Leg(number, folds)
    for step in 1..=steps {
      points.push(leg.point_at(F64(step) / F64(steps), proportions))
    }
  }

  Pose { points, thickness: proportions.thickness }
}

// A pull swings the bundle's lower end out and up, stretching it into a wide U. Then the two arms
// of the U close up to make the next bundle.
fn pulled(folds: Folds, share: F64, reach: F64) -> Pose {
  (lift, closing) = (ease(share, 0.0, 0.68), ease(share, 0.52, 1.0))
  (before, after) = (proportions_after(folds), proportions_after(folds + 1))
  steps = steps_in_leg(folds + 1)
  tension = ease(share, 0.0, 0.4)
  var taut = hanging(folds, before.tightened(tension * 0.72), 2 * steps)
  if 2 * steps > steps_in_leg(folds) { ease_in_new_points(edit taut.points, tension) }
  spine = swung_spine(lift, reach)
  slimming = mix(1.0, 0.6 * after.belly / before.belly, lift)

  var pose = hanging(folds + 1, after.tightened(0.72 * (1.0 - ease(share, 0.65, 1.0))), steps)
  for index, edit point in pose.points {
    straight = taut.points[index]
    point = bent(spine, straight.x * slimming, straight.y).toward(point, closing)
  }

  pose.thickness = mix(before.thickness, after.thickness, lift)
  pose
}

// Most pulls need twice the points that the last one ended with. Each new point starts midway
// between its neighbors, or the turns would jump to a rounder shape.
fn ease_in_new_points(edit points: [Point], share: F64) {
  for i in 1..points.size by 2 {
    points[i] = points[i - 1].toward(points[i + 1], 0.5).toward(points[i], share)
  }
}

// A point on the line down the middle of a bundle, and the unit step that leads on from it.
data Joint { at: Point, heading: Point }

fn swung_spine(lift: F64, reach: F64) -> List<Joint> {
  stride = drop * mix(1.0, 2.15, lift * lift) / F64(spine_steps)
  var spine = List<Joint>(), at = Point(-110.0 * lift, rail)
  for step in 0..=spine_steps {
    angle = lift * mix(0.1, pi - 0.1, ease(F64(step) / F64(spine_steps), 0.1 * lift, 0.9))
    (dx, dy) = (angle.sin() * reach, angle.cos())
    spine.push(Joint { at, heading: Point(dx / dx.hypot(dy), dy / dx.hypot(dy)) })
    at = Point(at.x + dx * stride, at.y + dy * stride)
  }

  spine
}

// Where a point of a straight bundle goes when the bundle follows `spine`.
fn bent(spine: [Joint], across: F64, y: F64) -> Point {
  down = (y - rail).clamp(0.0, drop)
  beyond = y - rail - down
  steps = down / drop * F64(spine_steps)
  index = steps.to_int_clamped(0, spine_steps - 1)
  at = spine[index].at.toward(spine[index + 1].at, steps - F64(index))
  heading = spine[index].heading.toward(spine[index + 1].heading, steps - F64(index))
  Point(
    at.x + heading.y * across + heading.x * beyond,
    at.y - heading.x * across + heading.y * beyond,
  )
}
