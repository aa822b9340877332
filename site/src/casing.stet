// Draws the clear glass that the flecks are set in, and the brass caps on its ends. The clear glass
// thins with each pull, until the strands are all color.
import browser
import ./contour { Contour, End }
import ./geometry { ease }

// Behind the flecks, the glass glows most where it's deepest.
pub fn draw_body(pen: CanvasRenderingContext2D, contour: Contour) {
  width = contour.casing
  if width == 0.0 { return }
  line = line_beside(contour, 0.0)
  layers = (width / 12.0).to_int_clamped(1, 9)
  opacity = 1.0 - 0.3.pow(1.0 / F64(layers))
  for layer in 0..layers {
    depth = F64(layer) / F64(layers)
    stroke(pen, line, width * (1.0 - depth), "rgb(255 222 170 / {opacity})")
  }
}

// In front of them, it has a bright rim and a streak of reflected light.
pub fn draw_shine(pen: CanvasRenderingContext2D, contour: Contour, progress: F64) {
  (width, strength) = (contour.thickness, 1.0 - ease(progress, 2.5, 4.3))
  if strength == 0.0 { return }
  for side in [-0.5, 0.5] {
    rim = line_beside(contour, side * width)
    stroke(pen, rim, 1.2 + 0.02 * width, "rgb(255 236 205 / {0.85 * strength})")
  }

  line = line_beside(contour, 0.0)
  pen.save()
  pen.translate(-0.26 * width, -0.14 * width)
  stroke(pen, line, 0.22 * width, "rgb(255 255 255 / {0.2 * strength})")
  stroke(pen, line, 0.06 * width, "rgb(255 255 255 / {0.7 * strength})")
  pen.restore()
}

// Each end has a brass cap, on a cord from somewhere above. One cord holds, and the other pulls.
pub fn draw_caps(pen: CanvasRenderingContext2D, contour: Contour, progress: F64) {
  size = (contour.thickness + 8.0) * (1.0 - ease(progress, 9.0, 9.8))
  for end in contour.ends { draw_cap(pen, end, size) }
}

pub fn draw_cords(pen: CanvasRenderingContext2D, contour: Contour) {
  cords = Path2D()
  for end in contour.ends {
    cords.move_to(contour.ends[0].at.x, -1500)
    cords.line_to(end.at.x, end.at.y)
  }

  stroke(pen, cords, 2.0, "rgb(214 160 84 / 0.55)")
}

fn draw_cap(pen: CanvasRenderingContext2D, end: End, size: F64) {
  pen.save()
  pen.translate(end.at.x, end.at.y)
  pen.rotate(end.angle)
  brass = pen.create_linear_gradient(0, -size / 2.0, 0, size / 2.0)
  for (at, color) in [(0.0, "#6b4114"), (0.28, "#ffe6a3"), (0.55, "#c48a2e"), (1.0, "#4d2c0e")] {
    brass.add_color_stop(at, color)
  }

  pen.fill_style = brass
  pen.begin_path()
  pen.round_rect(0, -size * 0.47, size * 0.26, size * 0.94, [0.0, size, size, 0.0])
  pen.round_rect(-size * 0.16, -size / 2.0, size * 0.18, size, [size * 0.04])
  pen.fill()
  pen.restore()
}

// A line that runs along the noodle, `offset` from its middle.
fn line_beside(contour: Contour, offset: F64) -> Path2D {
  (line, points) = (Path2D(), contour.middle)
  for index, point in points {
    (from, to) = (points[max(0, index - 1)], points[min(index + 1, points.size - 1)])
    scale = offset / max(from.distance_to(to), 0.000001)
    line.line_to(point.x + (to.y - from.y) * scale, point.y - (to.x - from.x) * scale)
  }

  line
}

fn stroke(pen: CanvasRenderingContext2D, line: Path2D, width: F64, color: Str) {
  pen.line_join = :bevel
  pen.line_width = width
  pen.stroke_style = color
  pen.stroke(line)
}
