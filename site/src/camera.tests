import ./dough { Sway }
import ./pose { Pose }

test "the noodles stay in view through the whole folding, on a screen of any shape" {
  (width, height) = each((1280.0, 600.0), (800.0, 800.0), (390.0, 480.0), (2400.0, 700.0))
  progress = F64(each(0..=100)) / 10.0
  camera = Camera(width, height, progress)
  (first, last) = (camera.to_room(Point(0.0, 0.0)), camera.to_room(Point(width, height)))
  pose = Pose(:right, progress, camera.reach, sway: Sway { swing: 50.0, bow: 40.0 })
  half = pose.thickness / 2.0
  expect pose.points.all(it => it.x + half < last.x and first.y + half < it.y < last.y - half)
}
