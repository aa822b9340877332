import ./folding { spot_of }
import ./picture { column_of, height, hem }
import ./progress { finished }

test "in the finished window each grain lies where the folding rule puts it" {
  side = each(Side.left, Side.right)
  pose = Pose(side, finished, 1.0)
  for place in 0..noodle_length by 37 {
    spot = spot_of(place, last_fold)
    if not (hem <= spot.row < height - hem) { continue }
    pixel = Point(F64(column_of(side, spot.strand) - 512) + 0.5, F64(spot.row) + 0.5)
    expect pose.point_at(F64(place) + 0.5).distance_to(pixel) < 0.001
  }
}

test "no grain jumps as one fold gives way to the next" {
  fold = F64(each(1..=10))
  (before, after) = (Pose(:right, fold - 0.0001, 1.0), Pose(:right, fold, 1.0))
  for place in 0..=noodle_length by 96 {
    expect before.point_at(F64(place)).distance_to(after.point_at(F64(place))) < 3.0
  }
}

test "each leg ends where the next begins" {
  folds = each(1..=last_fold)
  shape = shape_after(folds).settled(each(0.0, 0.5, 1.0))
  for leg in 1..strand_count(folds) {
    end = Leg(leg - 1, folds).point_at(1.0, shape)
    expect end.distance_to(Leg(leg, folds).point_at(0.0, shape)) < 0.001
  }
}

fn length_at(progress: F64) -> F64 {
  points = Pose(:right, progress, 1.0).points
  var length = 0.0
  for i in 1..points.size { length += points[i - 1].distance_to(points[i]) }
  length
}

test "each pull makes the noodle about twice as long" {
  fold = F64(each(1..=last_fold))
  expect 1.85 < length_at(fold) / length_at(fold - 1.0) < 2.15
}

test "each noodle keeps to its own side" {
  pose = Pose(:right, F64(each(0..=50)) / 5.0, each(0.45, 1.0))
  expect pose.points.all(point => point.x >= pose.thickness / 2.0 - 0.001)
}
