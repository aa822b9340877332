// A quiet window of diamond panes, to paint on.
import random { Rng }
import ../edges { top }
import ../geometry { Point }
import ../glazing { Tint, pane }
import ../picture { Picture }
import ./motifs { between, border }

pub fn draw(edit picture: Picture, edit rng: Rng) {
  (half_width, half_height) = (64.0, 88.0)
  for row in 0..=8 {
    for column in row % 2..=16 by 2 {
      (x, y) = (F64(column) * half_width, F64(top) + F64(row) * half_height)
      diamond = [
        Point(x, y - half_height),
        Point(x + half_width, y),
        Point(x, y + half_height),
        Point(x - half_width, y),
      ]
      pane(edit picture, diamond, Tint(:cobalt, between(edit rng, 0.5, 3.0)))
    }
  }

  border(edit picture, [:teal, :sky], :pearl)
}
