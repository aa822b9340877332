import ./brush { Brush }
import ./glass { Hue, hue_of }
import ./stroke { Stroke }

const rose_brush = Brush { hue: :rose, breadth: :medium, is_mirrored: false }
const blank = Recipe { design: :fish, seed: 3, is_plain: true }

fn dot(brush: Brush, dab: Dab) -> Mark { :stroke(Stroke { brush, dabs: [dab] }) }

test "a stroke is a ribbon of its color between two lines of lead" {
  is_mirrored = each(false, true)
  var recipe = blank
  recipe.add(dot(Brush { ..rose_brush, is_mirrored }, Dab { x: 100, y: 300 }))
  recipe.extend_stroke([Dab { x: 200, y: 300 }])
  picture = recipe.picture()
  hues = [278, 283, 286, 313, 317, 322].map(row => hue_of(picture.at(192, row)))
  expect hues == [Hue.cobalt, :lead, :rose, :rose, :lead, :cobalt]
  expect (hue_of(picture.at(832, 300)) == :rose) == is_mirrored
}

test "a full window takes no more paint" {
  var recipe = blank
  recipe.add(dot(rose_brush, Dab { x: 0, y: 0 }))
  for i in 1..5000 { recipe.extend_stroke([Dab { x: i % 2 * 50, y: 0 }]) }
  recipe.add(dot(rose_brush, Dab { x: 0, y: 0 }))
  expect recipe.point_count() == 4000 and recipe.marks.size == 1
}

test "an easel never shows a stale picture" {
  var easel = Easel(), recipe = blank
  for step in 0..12 {
    match step % 6 {
      0 | 2 => recipe.add(dot(rose_brush, Dab { x: 70 * step, y: 100 }))
      1 | 3 => recipe.extend_stroke([Dab { x: 70 * step, y: 500 }])
      4 => recipe.is_plain = not recipe.is_plain
      else => _ = recipe.marks.pop()
    }

    expect easel.picture_of(recipe) == recipe.picture()
  }
}
