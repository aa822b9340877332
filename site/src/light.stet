// The light that comes through the glass: a glow round it, and colored patches on the floor. Both
// are blurred copies of the flecks as they lie in this frame.
import browser
import ./geometry { mix }
import ./room { floor_line }

// The part of the room that the noodles can reach, and how many units of it make one blurred pixel.
const left = -1200.0
const top = -160.0
const width = 2400.0
const height = 1120.0
const coarseness = 10.0
const columns = width / coarseness
const rows = height / coarseness

const floor_depth = 250.0

// How much wider the patches are at the front of the floor than at the wall.
const floor_spread = 1.7

pub type Light {
  colors: OffscreenCanvasRenderingContext2D,
  glow: OffscreenCanvasRenderingContext2D,
  patches: OffscreenCanvasRenderingContext2D,
}

pub fn Light.make() -> Light? {
  Light {
    colors: try OffscreenCanvas(columns, rows).get_context("2d"),
    glow: try OffscreenCanvas(columns, rows).get_context("2d"),
    patches: try OffscreenCanvas(columns * floor_spread, rows).get_context("2d"),
  }
}

pub fn Light.canvases(self) -> List<OffscreenCanvas> {
  [@colors.canvas, @glow.canvas, @patches.canvas]
}

// `draw_glass` is given a pen that's set to the room's units.
pub fn Light.shine_through(self, draw_glass: fn(OffscreenCanvasRenderingContext2D)) {
  @colors.reset()
  @colors.image_smoothing_quality = :medium
  @colors.scale(1.0 / coarseness, 1.0 / coarseness)
  @colors.translate(-left, -top)
  draw_glass(@colors)

  @blur("blur(0.6px) saturate(2.4) brightness(1.3)")
  @lay_on_floor()
  @blur("blur(3.5px) saturate(1.6)")
}

fn Light.blur(self, filter: Str) {
  @glow.reset()
  @glow.filter = filter
  @glow.draw_image(@colors.canvas, 0, 0)
}

// The light comes from behind and above, so the lowest glass falls nearest to the wall.
fn Light.lay_on_floor(self) {
  @patches.reset()
  for row in 0..rows.to_int_clamped() {
    nearness = F64(row) / rows
    spread = columns * mix(1.0, floor_spread, nearness)
    from = (columns * floor_spread - spread) / 2.0
    @patches.global_alpha = 1.0 - 0.8 * nearness
    @patches.draw_image(@glow.canvas, 0, rows - 1.0 - F64(row), columns, 1, from, row, spread, 1)
  }
}

pub fn Light.draw_patches(self, pen: CanvasRenderingContext2D, strength: F64) {
  (from, across) = (left * floor_spread, width * floor_spread)
  add_light(pen, strength, () => {
    pen.draw_image(@patches.canvas, from, floor_line - 26.0, across, floor_depth)
  })
}

pub fn Light.draw_glow(self, pen: CanvasRenderingContext2D, strength: F64) {
  add_light(pen, strength, () => pen.draw_image(@glow.canvas, left, top, width, height))
}

// A strength above 1 takes more than one coat.
fn add_light(pen: CanvasRenderingContext2D, strength: F64, draw: fn()) {
  pen.save()
  pen.global_composite_operation = :lighter
  for coat in 0..strength.ceil().to_int_clamped() {
    pen.global_alpha = min(1.0, strength - F64(coat))
    draw()
  }

  pen.restore()
}
