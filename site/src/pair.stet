// The two noodles of one window, ready to draw. They hold flecks and nothing else, so whatever
// picture appears has to come from where the folding puts them. This module runs as Wasm.
import ./confetti { Confetti }
import ./contour { Contour }
import ./dough { Sway }
import ./geometry { Point }
import ./noodle { Noodle }
import ./picture { Picture }
import ./pose { Pose }
import ./recipe { Easel, Recipe }
import ./sheet { Sheet }

pub unique type Pair { left: Confetti, right: Confetti }

fn Pair.new(picture: Picture) -> Pair {
  Pair { left: Confetti(Noodle(picture, :left)), right: Confetti(Noodle(picture, :right)) }
}

// Makes pairs. It keeps its easel inside the Wasm, so that no picture has to be copied out.
pub unique type Kiln { easel: Easel }

export fn light_kiln() -> Kiln { Kiln { easel: Easel() } }

export fn Kiln.fire(edit self, recipe: Recipe) -> Pair { Pair(@easel.picture_of(recipe)) }

// One frame's flecks, and the contour of each noodle.
pub data Layout { sheet: Sheet, contours: List<Contour> }

export fn Pair.drawn(self, progress: F64, reach: F64, detail: F64, sways: (Sway, Sway)) -> Layout {
  left = Pose(:left, progress, reach, sway: sways.0)
  right = Pose(:right, progress, reach, sway: sways.1)
  var sheet = sheet_around(left, right, detail)
  @left.draw(edit sheet, left, progress, detail)
  @right.draw(edit sheet, right, progress, detail)
  Layout { sheet, contours: [Contour(left, progress), Contour(right, progress)] }
}

fn sheet_around(left: Pose, right: Pose, detail: F64) -> Sheet {
  var reach = 0.0, top = 0.0, bottom = 0.0
  for points in [left.points[..], right.points[..]] {
    for point in points {
      reach = max(reach, point.x.abs())
      top = min(top, point.y)
      bottom = max(bottom, point.y)
    }
  }

  margin = left.thickness / 2.0 + 32.0
  Sheet(
    Point(-reach - margin, top - margin).scaled(detail),
    Point(reach + margin, bottom + margin).scaled(detail),
  )
}
