// The two noodles of one window, ready to draw. They hold flecks and nothing else, so whatever
// picture appears has to come from where the folding puts them.
import ./confetti { Confetti }
import ./geometry { Point }
import ./noodle { Noodle }
import ./picture { Picture }
import ./pose { Pose }
import ./sheet { Sheet }

pub type Pair { left: Confetti, right: Confetti }

pub fn Pair.new(picture: Picture) -> Pair {
  Pair { left: Confetti(Noodle(picture, :left)), right: Confetti(Noodle(picture, :right)) }
}

pub fn Pair.drawn(self, left: Pose, right: Pose, progress: F64) -> Sheet {
  var sheet = sheet_around(left, right)
  @left.draw(edit sheet, left, progress)
  @right.draw(edit sheet, right, progress)
  sheet
}

fn sheet_around(left: Pose, right: Pose) -> Sheet {
  var reach = 0.0, top = 0.0, bottom = 0.0
  for points in [left.points[..], right.points[..]] {
    for point in points {
      reach = max(reach, point.x.abs())
      top = min(top, point.y)
      bottom = max(bottom, point.y)
    }
  }

  margin = left.thickness / 2.0 + 32.0
  Sheet(Point(-reach - margin, top - margin), Point(reach + margin, bottom + margin))
}
