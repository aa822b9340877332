import ./folding { spot_of, strand_length }
import ./picture { column_of, height, hem }
import ./progress { finished }

test "in the finished window each grain lies where the folding rule puts it" {
  side = each(Side.left, Side.right)
  pose = Pose(side, finished, 1.0)
  for place in 0..noodle_length by 37 {
    spot = spot_of(place, last_fold)
    if not (hem <= spot.row < height - hem) { continue }
    pixel = Point(F64(column_of(side, spot.strand) - 512) + 0.5, F64(spot.row) + 0.5)
    expect pose.point_at(F64(place) + 0.5).distance_to(pixel) < 0.001
  }
}

// Where a grain is, with x measured outward from the middle of the window.
fn grain_in(pose: Pose, side: Side, place: Int) -> Point {
  point = pose.point_at(F64(place) + 0.5)
  Point(if side == :left { -point.x } else { point.x }, point.y)
}

// A strand may be slack in its middle, but not at the rail or the sill. So there it has to be in
// exactly its own lane.
test "after each fold, each grain hangs in the strand and the row that the folding rule gives" {
  (side, folds) = (each(Side.left, Side.right), each(0..=last_fold))
  (pose, proportions) = (Pose(side, F64(folds), each(0.45, 1.0)), proportions_after(folds))
  curl = if folds < 4 { 32.0 } else { 0.0 }
  for place in 0..noodle_length by 7 {
    (spot, grain) = (spot_of(place, folds), grain_in(pose, side, place))
    lane = (F64(spot.strand) + 0.5) / F64(strand_count(folds)) - 0.5

    // A twelfth of each strand is above the rail, and a twelfth is below the sill.
    down = 1.2 * (F64(spot.row) + 0.5) / F64(strand_length(folds)) - 0.1
    expect (grain.y < 32.0) == (down < 0.0) and (grain.y > 736.0) == (down > 1.0)
    if not (0.0 <= down <= 1.0) { continue }

    slack = 4.0 * down * (1.0 - down)
    x = 256.0 + lane * (proportions.neck + (proportions.belly - proportions.neck) * slack)
    expect grain.x.is_near(x, 0.05 + (proportions.stray + curl) * slack)
    expect grain.y.is_near(32.0 + 704.0 * down, 0.05 + proportions.sag * slack)
  }
}

test "a pull makes a U, whose outer arm is what was the bundle's lower half" {
  (side, folds) = (each(Side.left, Side.right), each(0..last_fold))
  pose = Pose(side, F64(folds) + 0.65, each(0.45, 1.0))
  var fifths = List.filled(5, List<Point>())
  for place in 0..noodle_length by 37 {
    fifths[5 * spot_of(place, folds).row / strand_length(folds)].push(grain_in(pose, side, place))
  }

  middles = fifths.map(middle_of)
  for i in 1..5 { expect middles[i - 1].x < middles[i].x }
  for (upper, lower) in [(0, 1), (1, 2), (3, 2), (4, 3)] {
    expect middles[upper].y + 50.0 < middles[lower].y
  }
}

fn middle_of(points: [Point]) -> Point {
  var total = Point(0.0, 0.0)
  for point in points { total = Point(total.x + point.x, total.y + point.y) }
  total.scaled(1.0 / F64(points.size))
}

// Each noodle on a wide screen and on the narrowest, from no sway to the most that dough can have.
table Setting  | side: Side | reach: F64 | sway: Sway {
  still        | :right     | 1.0        | Sway {}
  swung_out    | :left      | 1.0        | Sway { swing: 70.0, bow: -70.0 }
  narrow_right | :right     | 0.45       | Sway { swing: -70.0, bow: 70.0 }
  narrow_left  | :left      | 0.45       | Sway { swing: 30.0, bow: 50.0 }
}

fn any_setting() -> Setting { Setting.all[each(0..Setting.all.size)] }

fn Setting.pose_at(self, progress: F64) -> Pose { Pose(@side, progress, @reach, sway: @sway) }

test "no grain jumps as one fold gives way to the next" {
  (setting, fold) = (any_setting(), F64(each(1..=10)))
  (before, after) = (setting.pose_at(fold - 0.0001), setting.pose_at(fold))
  expect before.thickness.is_near(after.thickness, 0.01)

  // The curve of the hardest sway is 0.3 units rounder once a pull has added points.
  limit = if setting == :still { 0.01 } else { 0.35 }
  for place in 0..=noodle_length by 16 {
    expect before.point_at(F64(place)).distance_to(after.point_at(F64(place))) < limit
  }
}

// A grain may move 15 units in one of these steps, so it's compared with where it was heading.
test "no grain jumps in the middle of a pull, or while the strands settle" {
  set_time_limit(120s)
  (setting, fold) = (any_setting(), F64(each(0..=last_fold)))
  var earlier = setting.pose_at(fold), latest = setting.pose_at(fold)
  for step in 1..=200 {
    pose = setting.pose_at(fold + F64(step) / 200.0)
    expect pose.thickness.is_near(mix(earlier.thickness, latest.thickness, 2.0), 0.02)
    for sample in 0..=noodle_length by 112 {
      place = F64(sample)
      heading_for = earlier.point_at(place).toward(latest.point_at(place), 2.0)
      expect pose.point_at(place).distance_to(heading_for) < 1.5
    }

    earlier = latest
    latest = pose
  }
}

// A pose is one line, so a break would show as one step of it that's stretched or out of line.
test "no part of the line is torn from the next in the middle of a pull" {
  set_time_limit(120s)
  (setting, folds) = (any_setting(), each(0..=last_fold))
  rests = [setting.pose_at(F64(folds)), setting.pose_at(F64(folds + 1))]
  leg = strand_length(min(folds + 1, last_fold))
  for moment in 0..20 {
    points = setting.pose_at(F64(folds) + F64(moment) / 20.0).points
    grains = noodle_length / (points.size - 1)
    for i in 1..points.size {
      (from, to) = (F64(grains * (i - 1)), F64(grains * i))
      at_rest = rests.map(rest => rest.point_at(from).distance_to(rest.point_at(to)))

      // On the outside of the widest U, a step is 17 units longer than at rest.
      expect points[i - 1].distance_to(points[i]) < max(at_rest[0], at_rest[1]) + 19.0

      is_clear_of_turns = leg / 6 < grains * i % leg < leg - leg / 6
      if is_clear_of_turns {
        expect points[i - 1].toward(points[i], 2.0).distance_to(points[i + 1]) < 3.0
      }
    }
  }
}

test "a leg has no gap where it curves into a turn" {
  folds = each(0..=last_fold)
  proportions = proportions_after(folds).settled(each(0.0, 0.5, 1.0))
  for number in 0..strand_count(folds) by 17 {
    leg = Leg(number, folds)
    points = List.filled_by(10_001, step => leg.point_at(F64(step) / 10_000.0, proportions))
    for i in 1..points.size { expect points[i - 1].distance_to(points[i]) < 1.0 }
  }
}

test "each leg ends where the next begins" {
  folds = each(1..=last_fold)
  proportions = proportions_after(folds).settled(each(0.0, 0.5, 1.0))
  for leg in 1..strand_count(folds) {
    end = Leg(leg - 1, folds).point_at(1.0, proportions)
    expect end.distance_to(Leg(leg, folds).point_at(0.0, proportions)) < 0.001
  }
}

fn length_at(progress: F64) -> F64 {
  points = Pose(:right, progress, 1.0).points
  var length = 0.0
  for i in 1..points.size { length += points[i - 1].distance_to(points[i]) }
  length
}

test "each pull makes the noodle about twice as long" {
  fold = F64(each(1..=last_fold))
  expect 1.85 < length_at(fold) / length_at(fold - 1.0) < 2.15
}

test "each noodle keeps to its own side" {
  pose = Pose(:right, F64(each(0..=50)) / 5.0, each(0.45, 1.0))
  expect pose.points.all(point => point.x >= pose.thickness / 2.0 - 0.001)
}
