const rose_brush = Brush { hue: :rose, breadth: :medium, is_mirrored: false }
const blank = Recipe { design: :fish, seed: 3, is_plain: true }

// Goes to and fro along a row, by 50 units a move.
fn scribbled_on(under: Recipe, row: F64, moves: Int) -> Recipe? {
  var brushing = Brushing(rose_brush, Point(0.0, row), under)
  for i in 1..=moves { brushing.extend(Point(F64(i % 2 * 50), row)) }
  brushing.painted()
}

test "a scribble paints only if it touches the glass" {
  expect scribbled_on(blank, 31.0, 5) is none
  expect scribbled_on(blank, 32.0, 5)?.point_count() == 6
}

test "a full window takes no more paint" {
  full = scribbled_on(blank, 100.0, 5000) else panic("nothing was painted")
  expect full.point_count() == 4000 and full.marks.size == 1
  expect scribbled_on(full, 200.0, each(0, 5)) == full
}
