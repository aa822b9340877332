// One thing that someone has put on the glass.
import ./geometry { Point }
import ./picture { Picture }
import ./shape { Shape }
import ./stroke { Stroke }
import ./words { Words, points_per_letter }

pub type Mark = stroke(Stroke) | shape(Shape) | words(Words)

// How many of a drawing's points it uses.
pub fn Mark.point_count(self) -> Int {
  // So the limit on points limits marks too.
  claim result > 0

  match self {
    :stroke(stroke) => stroke.dabs.size
    :shape(shape) => shape.dabs.size
    :words(words) => points_per_letter * words.letters.size
  }
}

pub fn Mark.is_sound(self) -> Bool {
  if self is :words(words) { words.is_sound() } else { true }
}

pub fn Mark.paint(self, edit picture: Picture) {
  match self {
    :stroke(stroke) => stroke.paint(edit picture)
    :shape(shape) => shape.paint(edit picture)
    :words(words) => words.paint(edit picture)
  }
}

// Whether a press here would hit it, if nothing lay on top.
pub fn Mark.covers(self, point: Point) -> Bool {
  match self {
    :stroke(stroke) => stroke.covers(point)
    :shape(shape) => shape.covers(point)
    :words(words) => words.covers(point)
  }
}
