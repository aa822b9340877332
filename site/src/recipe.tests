import ./brush { Brush }
import ./dab { Dab }
import ./glass { Hue, hue_of }
import ./stroke { Stroke }

const rose_brush = Brush { hue: :rose, breadth: :medium, is_mirrored: false }
const blank = Recipe { design: :fish, seed: 3, is_plain: true }

test "a stroke is a ribbon of its color between two lines of lead" {
  is_mirrored = each(false, true)
  dabs: List<Dab> = [Dab { x: 100, y: 300 }, Dab { x: 200, y: 300 }]
  stroke = Stroke { brush: Brush { ..rose_brush, is_mirrored }, dabs }
  picture = blank.plus(:stroke(stroke)).picture()
  hues = [278, 283, 286, 313, 317, 322].map(row => hue_of(picture.at(192, row)))
  expect hues == [Hue.cobalt, :lead, :rose, :rose, :lead, :cobalt]
  expect (hue_of(picture.at(832, 300)) == :rose) == is_mirrored
}

test "an easel never shows a stale picture" {
  var easel = Easel(), recipe = blank
  for step in 0..12 {
    match step % 6 {
      0 | 2 =>
        recipe.add(:stroke(Stroke { brush: rose_brush, dabs: [Dab { x: 70 * step, y: 100 }] }))
      1 | 3 => {
        if edit recipe.marks[recipe.marks.size - 1] is :stroke(stroke) {
          stroke.extend(Dab { x: 70 * step, y: 500 })
        }
      }
      4 => recipe.is_plain = not recipe.is_plain
      else => _ = recipe.marks.pop()
    }

    expect easel.picture_of(recipe) == recipe.picture()
  }
}
