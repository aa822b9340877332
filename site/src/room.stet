// Draws the room that the noodles hang in: a dark wall, a plank floor and an empty window frame.
// The pen has to be set to the room's units.
import browser
import ./edges { glass_height, glass_width }

pub const floor_line = 850.0
const half_width = F64(glass_width / 2)
const far_away = 20000.0

pub fn draw_room(pen: CanvasRenderingContext2D) {
  draw_wall(pen)
  draw_floor(pen)
  draw_frame(pen)
  draw_opening(pen)
}

fn draw_wall(pen: CanvasRenderingContext2D) {
  plaster = pen.create_radial_gradient(0, 400, 450, 0, 400, 1350)
  plaster.add_color_stop(0, "#2b1b22")
  plaster.add_color_stop(1, "#0e0a11")
  pen.fill_style = plaster
  pen.fill_rect(-far_away, -far_away, 2.0 * far_away, 2.0 * far_away)
}

fn draw_floor(pen: CanvasRenderingContext2D) {
  planks = pen.create_linear_gradient(0, floor_line, 0, floor_line + 260.0)
  planks.add_color_stop(0, "#070508")
  planks.add_color_stop(0.06, "#1e1417")
  planks.add_color_stop(1, "#0e0a11")
  pen.fill_style = planks
  pen.fill_rect(-far_away, floor_line, 2.0 * far_away, far_away)

  pen.begin_path()
  for plank in -24..=24 {
    pen.move_to(plank * 110, floor_line)
    pen.line_to(plank * 220, floor_line + 260.0)
  }

  pen.stroke_style = "#0e0a11"
  pen.line_width = 3
  pen.stroke()
}

// The frame is red lacquer with a gilt line, and has a beam above and below.
fn draw_frame(pen: CanvasRenderingContext2D) {
  for (margin, color) in [
    (40.0, "#12080b"), (36.0, "#561519"), (13.0, "#b3813a"), (10.0, "#220c0f"),
  ] {
    pen.fill_style = color
    pen.fill_rect(
      -half_width - margin,
      F64(edges.top) - margin,
      2.0 * (half_width + margin),
      F64(glass_height) + 2.0 * margin,
    )
  }

  for y in [F64(edges.top) - 56.0, F64(edges.bottom) + 38.0] {
    pen.fill_style = "#3c1014"
    pen.fill_rect(-half_width - 64.0, y, 2.0 * (half_width + 64.0), 18)
    pen.fill_style = "#84552a"
    pen.fill_rect(-half_width - 64.0, y, 2.0 * (half_width + 64.0), 2.5)
  }
}

// Until the strands fill it, the window is open to a lamplit haze.
fn draw_opening(pen: CanvasRenderingContext2D) {
  haze = pen.create_radial_gradient(0, 250, 0, 0, 300, 720)
  haze.add_color_stop(0, "#6b4838")
  haze.add_color_stop(0.35, "#38212a")
  haze.add_color_stop(1, "#130c18")
  pen.fill_style = haze
  pen.fill_rect(-half_width, F64(edges.top), 2.0 * half_width, F64(glass_height))
}
