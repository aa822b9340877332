const rose_brush = Brush { hue: :rose, breadth: :medium, is_mirrored: false }

// Goes to and fro along a row.
fn scribble(row: F64, stride: Int, moves: Int, room: Int) -> Trail {
  var trail = Trail(rose_brush, Point(0.0, row), room)
  for i in 1..=moves { trail.extend(Point(F64(i % 2 * stride), row)) }
  trail
}

test "a trail touches the glass from row 32 to row 736" {
  touches = [31.0, 32.0, 736.0, 737.0].map(row => scribble(row, 50, 3, 4000).has_touched_glass)
  expect touches == [false, true, true, false]
}

test "a trail skips a dab that's within 8 units, and runs out only when one won't fit" {
  for (stride, moves, dabs, has_run_out) in [(7, 9, 1, false), (8, 4, 5, false), (8, 5, 5, true)] {
    trail = scribble(100.0, stride, moves, 5)
    expect (trail.line.dabs.size, trail.has_run_out) == (dabs, has_run_out)
  }
}
