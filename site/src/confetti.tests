import ./picture { Picture }

fn middle_of_drawn(piece: Piece, progress: F64) -> Point {
  pose = Pose(:right, progress, 1.0)
  var sheet = Sheet(Point(0.0, -100.0), Point(1100.0, 900.0))
  piece.draw(edit sheet, pose, Cut(:flake, progress, pose.thickness), 1.0)

  var x = 0, y = 0, count = 0
  for index, pixel in sheet.pixels {
    if pixel == 0 { continue }
    x += sheet.left + index / sheet.height
    y += sheet.top + index % sheet.height
    count += 1
  }

  Point(F64(x) / F64(count) + 0.5, F64(y) / F64(count) + 0.5)
}

test "a fleck is drawn at its own place along the noodle, all the way through the folding" {
  progress = F64(each(0..=25)) * 0.4
  piece = Piece { ..Piece(Fleck { start: 250_000, end: 250_040, glass: 12 }, :flake), offset: 0.0 }
  expected = Pose(:right, progress, 1.0).point_at(250_020.0)
  expect middle_of_drawn(piece, progress).distance_to(expected) < 4.0
}

fn length_after(grade: Grade, folds: Int) -> F64 {
  F64(folds - last_fold).exp2() + Cut(grade, F64(folds), 1.0).overhang
}

test "flecks get longer with each pull" {
  (grade, folds) = (each(Grade.dust, Grade.speck, Grade.chip, Grade.flake), each(1..=9))
  expect length_after(grade, folds) > length_after(grade, folds - 1)
}

test "every fleck is drawn once, and lies inside the noodle" {
  noodle = Noodle(Picture(12), :left)
  pieces = Confetti(noodle).grades.flat_map(grade => grade)
  expect pieces.all(piece => piece.offset.abs() < 1.0)
  places = pieces.map(piece => (2.0 * piece.place).to_int_clamped()).sorted()
  expect places == noodle.flecks.map(fleck => fleck.start + fleck.end)
}
