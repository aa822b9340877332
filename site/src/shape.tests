import math { pi }
import ./geometry { Point, jitter }
import ./glass { hue_of }
import ./glazing { empty_window }
import ./helpers { angle_turned }

const square: List<(Int, Int)> = [(200, 200), (400, 200), (400, 400), (200, 400)]

fn ruby_shape(corners: [(Int, Int)], is_mirrored: Bool = false) -> Shape {
  Shape { hue: :ruby, is_mirrored, dabs: corners.map(((x, y)) => Dab { x, y }) }
}

fn on_amber(shape: Shape) -> Picture {
  var picture = empty_window()
  shape.paint(edit picture)
  picture
}

test "a square is solid, and closed with lead, whichever way round it goes and however often" {
  picture = on_amber(ruby_shape(each(square, square.reversed(), square + square)))
  hues = [190, 200, 210, 300, 390, 400, 410, 724].map(column => hue_of(picture.at(column, 300)))
  expect hues == [Hue.amber, :lead, :ruby, :ruby, :ruby, :lead, :amber, :amber]
}

test "where a shape overlaps its mirror image, there's no hole and neither loses its lead" {
  picture = on_amber(ruby_shape(square.map(((x, y)) => (x + 200, y)), is_mirrored: true))
  hues = [400, 412, 424, 512, 600, 612, 624].map(column => hue_of(picture.at(column, 300)))
  expect hues == [Hue.lead, :ruby, :lead, :ruby, :lead, :ruby, :lead]
}

test "a tangle is glass just where it winds round, and has lead all along it" {
  seed = each(1..=12)
  dabs = List.filled_by(2 + seed, i => {
    Dab.near(Point(512.0 + 570.0 * jitter(i, seed), 384.0 + 440.0 * jitter(i, -seed)))
  })

  outline = dabs.map(dab => dab.point())
  picture = on_amber(Shape { hue: :ruby, is_mirrored: false, dabs })
  for column in 0..1024 by 8 {
    for row in 32..736 by 8 {
      is_wound = angle_turned(outline, Point(F64(column) + 0.5, F64(row) + 0.5)).abs() > pi
      hue = hue_of(picture.at(column, row))
      expect hue == :lead or hue == if is_wound { Hue.ruby } else { :amber }
    }
  }

  for i, from in outline {
    for step in 0..20 {
      dab = Dab.near(from.toward(outline[(i + 1) % outline.size], F64(step) / 20.0))
      if 0 <= dab.x < 1024 and 32 <= dab.y < 736 {
        expect hue_of(picture.at(dab.x, dab.y)) == :lead
      }
    }
  }
}
