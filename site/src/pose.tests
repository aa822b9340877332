import ./folding { spot_of, strand_length }
import ./picture { column_of, height, hem }
import ./progress { finished }

test "in the finished window each grain lies where the folding rule puts it" {
  side = each(Side.left, Side.right)
  pose = Pose(side, finished, 1.0)
  for place in 0..noodle_length by 37 {
    spot = spot_of(place, last_fold)
    if not (hem <= spot.row < height - hem) { continue }
    pixel = Point(F64(column_of(side, spot.strand) - 512) + 0.5, F64(spot.row) + 0.5)
    expect pose.point_at(F64(place) + 0.5).distance_to(pixel) < 0.001
  }
}

// Where a grain is, with x measured outward from the middle of the window.
fn grain_in(pose: Pose, side: Side, place: Int) -> Point {
  point = pose.point_at(F64(place) + 0.5)
  Point(if side == :left { -point.x } else { point.x }, point.y)
}

// A strand may be slack in its middle, but not at the rail or the sill. So there it has to be in
// exactly its own lane.
test "after each fold, each grain hangs in the strand and the row that the folding rule gives" {
  (side, folds) = (each(Side.left, Side.right), each(0..=last_fold))
  (pose, shape) = (Pose(side, F64(folds), each(0.45, 1.0)), shape_after(folds))
  curl = if folds < 4 { 32.0 } else { 0.0 }
  for place in 0..noodle_length by 7 {
    (spot, grain) = (spot_of(place, folds), grain_in(pose, side, place))
    lane = (F64(spot.strand) + 0.5) / F64(strand_count(folds)) - 0.5

    // A twelfth of each strand is above the rail, and a twelfth is below the sill.
    down = 1.2 * (F64(spot.row) + 0.5) / F64(strand_length(folds)) - 0.1
    expect (grain.y < 32.0) == (down < 0.0) and (grain.y > 736.0) == (down > 1.0)
    if not (0.0 <= down <= 1.0) { continue }

    slack = 4.0 * down * (1.0 - down)
    x = 256.0 + lane * (shape.neck + (shape.belly - shape.neck) * slack)
    expect grain.x.is_near(x, 0.05 + (shape.stray + curl) * slack)
    expect grain.y.is_near(32.0 + 704.0 * down, 0.05 + shape.sag * slack)
  }
}

test "a pull makes a U, whose outer arm is what was the bundle's lower half" {
  (side, folds) = (each(Side.left, Side.right), each(0..last_fold))
  pose = Pose(side, F64(folds) + 0.65, each(0.45, 1.0))
  var fifths = List.filled(5, List<Point>())
  for place in 0..noodle_length by 37 {
    fifths[5 * spot_of(place, folds).row / strand_length(folds)].push(grain_in(pose, side, place))
  }

  middles = fifths.map(middle_of)
  for i in 1..5 { expect middles[i - 1].x < middles[i].x }
  for (upper, lower) in [(0, 1), (1, 2), (3, 2), (4, 3)] {
    expect middles[upper].y + 50.0 < middles[lower].y
  }
}

fn middle_of(points: [Point]) -> Point {
  var total = Point(0.0, 0.0)
  for point in points { total = Point(total.x + point.x, total.y + point.y) }
  total.scaled(1.0 / F64(points.size))
}

test "no grain jumps as one fold gives way to the next" {
  fold = F64(each(1..=10))
  (before, after) = (Pose(:right, fold - 0.0001, 1.0), Pose(:right, fold, 1.0))
  for place in 0..=noodle_length by 96 {
    expect before.point_at(F64(place)).distance_to(after.point_at(F64(place))) < 3.0
  }
}

test "each leg ends where the next begins" {
  folds = each(1..=last_fold)
  shape = shape_after(folds).settled(each(0.0, 0.5, 1.0))
  for leg in 1..strand_count(folds) {
    end = Leg(leg - 1, folds).point_at(1.0, shape)
    expect end.distance_to(Leg(leg, folds).point_at(0.0, shape)) < 0.001
  }
}

fn length_at(progress: F64) -> F64 {
  points = Pose(:right, progress, 1.0).points
  var length = 0.0
  for i in 1..points.size { length += points[i - 1].distance_to(points[i]) }
  length
}

test "each pull makes the noodle about twice as long" {
  fold = F64(each(1..=last_fold))
  expect 1.85 < length_at(fold) / length_at(fold - 1.0) < 2.15
}

test "each noodle keeps to its own side" {
  pose = Pose(:right, F64(each(0..=50)) / 5.0, each(0.45, 1.0))
  expect pose.points.all(point => point.x >= pose.thickness / 2.0 - 0.001)
}
