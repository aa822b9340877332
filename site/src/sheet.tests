fn rows_after_fill(middle: Point, along: Point, across: Point) -> List<Text> {
  var sheet = Sheet(Point(-2.0, 10.0), Point(3.0, 15.0))
  sheet.fill(middle, along, across, 1)
  List.filled_by(
    5,
    y => List.filled_by(5, x => if sheet.at(x - 2, y + 10) == 1 { "#" } else { "." }).join(""),
  )
}

test "an upright fleck fills just its own pixels" {
  rows = rows_after_fill(Point(-0.5, 12.0), Point(0.0, 1.0), Point(0.5, 0.0))
  expect rows == [".....", ".#...", ".#...", ".....", "....."]
}

test "a tilted fleck makes a diamond" {
  rows = rows_after_fill(Point(0.5, 12.5), Point(1.1, 1.1), Point(1.1, -1.1))
  expect rows == ["..#..", ".###.", "#####", ".###.", "..#.."]
}

test "a fleck that's over the edge doesn't wrap round" {
  rows = rows_after_fill(Point(-2.0, 15.0), Point(0.0, 2.0), Point(1.0, 0.0))
  expect rows == [".....", ".....", ".....", "#....", "#...."]
}
