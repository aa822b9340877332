import math { pi }
import ./geometry { jitter }
import ./helpers { angle_turned }

const ruby_brush = Brush { hue: :ruby, breadth: :fine, is_mirrored: false }

fn outline_through(path: [Point], room: Int = 4000) -> Outline {
  var outline = Outline(ruby_brush, path[0], room)
  for point in path[1..] { outline.extend(point) }
  outline
}

fn points_in_shape(path: [(Int, Int)], room: Int = 4000) -> Int? {
  outline_through(path.map(((x, y)) => Point(F64(x), F64(y))), room: room).shape()?.dabs.size
}

test points_in_shape {
  // Only the closing line touches the glass, and then not even that does.
  [(-20, 300), (-20, 0), (300, 0)], 4000              => 3
  [(-20, 40), (-20, 0), (10, 0)], 4000                => none

  // A far end costs a point where the drag passes the dabs' limit, and one where the closing does.
  [(600, 100), (600, 700), (-400, 700)], 4000         => 4
  [(600, 100), (600, 700), (-400, 700)], 3            => 3
  [(500, 300), (-400, 300)], 4000                     => none
  [(-400, 300), (500, 300)], 4000                     => none

  // Its points run out before it reaches the glass.
  [(-20, 100), (-20, 200), (-20, 300), (500, 300)], 3 => none
}

test "however far off its ends are, and wherever its points run out, a shape is true to its drag" {
  reach = each(700.0, 3000.0, 1000000.0)
  for seed in 1..=60 {
    path = List.filled_by(3 + seed % 5, i => {
      Point(512.0 + reach * jitter(i, seed), 384.0 + reach * jitter(i, -seed))
    })

    // The drag counts up to where its trail stopped.
    room = if seed % 2 == 0 { 4000 } else { 3 + seed % 13 }
    outline = outline_through(path, room: room)
    reached = List
      .filled_by(path.size, i => outline_through(path[..=i], room: room))
      .count(it => not it.trail.has_run_out)
    closed = path[..reached] + [outline.trail.tip, path[0]]
    shape = outline.shape()
    for column in 0..=1024 by 64 {
      for row in 32..=736 by 64 {
        grain = Point(F64(column), F64(row))
        if grain.is_within(12.3, closed) { continue }
        is_wound = angle_turned(closed, grain).abs() > pi
        expect (seed, grain, shape?.covers(grain) == true) == (seed, grain, is_wound)
      }
    }
  }
}
