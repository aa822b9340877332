// Draws the clear glass that the flecks are set in. It thins with each pull, until the strands are
// all color.
import browser
import ./geometry { ease }
import ./pose { Pose }

// Behind the flecks, the glass is bright at its rim and again at its core.
pub fn draw_body(pen: CanvasRenderingContext2D, pose: Pose, progress: F64) {
  width = pose.thickness * (1.0 - ease(progress, 4.0, 6.0))
  if width == 0.0 { return }
  line = line_of(pose)
  layers = if width > 20.0 { 14 } else { 2 }
  for layer in 0..layers {
    depth = F64(layer) / F64(layers)
    lightness = 50.0 + 44.0 * ease(depth, -0.5, 0.8)
    stroke(
      pen,
      line,
      width * (1.0 - depth * depth.sqrt()),
      "hsl({30.0 + 14.0 * depth} 80% {lightness}%)",
    )
  }
}

// In front of them, it has a streak of reflected light.
pub fn draw_shine(pen: CanvasRenderingContext2D, pose: Pose, progress: F64) {
  width = pose.thickness * (1.0 - ease(progress, 3.0, 5.0))
  if width == 0.0 { return }
  line = line_of(pose)
  pen.save()
  pen.translate(-0.24 * width, -0.14 * width)
  stroke(pen, line, 0.24 * width, "rgb(255 255 255 / 0.2)")
  stroke(pen, line, 0.07 * width, "rgb(255 255 255 / 0.75)")
  pen.translate(0.62 * width, 0.26 * width)
  stroke(pen, line, 0.04 * width, "rgb(255 255 255 / 0.4)")
  pen.restore()
}

fn line_of(pose: Pose) -> Path2D {
  line = Path2D()
  for point in pose.points { line.line_to(point.x, point.y) }
  line
}

fn stroke(pen: CanvasRenderingContext2D, line: Path2D, width: F64, color: Str) {
  pen.line_cap = :round
  pen.line_join = :round
  pen.line_width = width
  pen.stroke_style = color
  pen.stroke(line)
}
