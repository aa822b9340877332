import ./breadth { Breadth }
import ./brush { Brush }
import ./dab { Dab }
import ./geometry { jitter }
import ./glass { hue_of }
import ./glazing { empty_window }

test "a stroke or a shape is hit just where it has glass or lead" {
  seed = each(0..12)
  dabs = List.filled_by(1 + seed, i => {
    Dab.near(Point(512.0 + 570.0 * jitter(i, seed + 1), 384.0 + 440.0 * jitter(i, -seed - 1)))
  })

  brush = Brush { hue: :ruby, breadth: Breadth.all[seed % 3], is_mirrored: seed % 2 == 0 }
  stroke = Stroke { brush, dabs }
  mark = if each(false, true) {
    Mark.shape(Shape.inside(stroke) else return)
  } else {
    :stroke(stroke)
  }

  var picture = empty_window()
  mark.paint(edit picture)
  for column in 0..1024 by 7 {
    for row in 32..736 by 7 {
      is_hit = mark.covers(Point(F64(column) + 0.5, F64(row) + 0.5))
      expect (column, row, is_hit) == (column, row, hue_of(picture.at(column, row)) != :amber)
    }
  }
}
