// Puts one frame on the canvas.
import browser
import ./camera { Camera }
import ./casing { draw_body, draw_caps, draw_cords, draw_shine }
import ./dough { Sway }
import ./geometry { ease, mix }
import ./light { Light }
import ./pair { Layout, Pair }
import ./progress { finished, settling }
import ./room { draw_room, floor_line }
import ./sheet { Sheet }

// Apart from the noodles themselves, this is all that a frame depends on.
pub data Frame {
  width: F64,
  height: F64,
  pixel_ratio: F64,
  progress: F64,
  hoist: F64,
  sways: (Sway, Sway),
}

pub type Scene {
  pen: CanvasRenderingContext2D,
  flecks: OffscreenCanvasRenderingContext2D,
  light: Light,
}

pub fn Scene.of(canvas: HTMLCanvasElement) -> Scene? {
  Scene {
    pen: try canvas.get_context("2d"),
    flecks: try OffscreenCanvas(1, 1).get_context("2d"),
    light: try Light.make(),
  }
}

pub fn Scene.offscreen_canvases(self) -> List<OffscreenCanvas> {
  @light.canvases() + [@flecks.canvas]
}

pub fn Scene.draw(self, pair: Pair, frame: Frame) {
  // The only flecks that are laid out, or loaded, are the flecks as they lie in this frame.
  claim before Pair.drawn(_, at, _, _, sways) {
    identical(at, frame.progress) and identical(sways, frame.sways)
  }

  claim before Scene.load(_, sheet) {
    last Pair.drawn returned laid and identical(sheet, laid.sheet)
  }

  claim Pair.drawn.calls.size == 1

  // The light is made just once, when those have been loaded, and none is kept from another frame.
  claim before Light.shine_through { Scene.load returned _ and Light.shine_through never called }
  claim before Light.draw_patches { Light.shine_through returned _ }
  claim before Light.draw_glow { Light.shine_through returned _ }

  progress = frame.progress
  camera = Camera(frame.width, frame.height, progress)
  detail = detail_for(progress, camera.scale * frame.pixel_ratio)
  layout = pair.drawn(progress, camera.reach, detail, frame.sways)
  rise = frame.hoist.powi(3) * (camera.origin.y / camera.scale + floor_line)
  @load(layout.sheet)
  @light.shine_through(pen => {
    pen.transform(1.0 / detail, 0, 0, 1.0 / detail, 0, -rise)
    pen.transform(0, 1, 1, 0, layout.sheet.left, layout.sheet.top)
    pen.draw_image(@flecks.canvas, 0, 0)
  })

  @aim(camera, frame)
  draw_room(@pen)

  // Thick noodles catch little of the light, so their patches need the most help.
  @light.draw_patches(@pen, mix(1.9, 0.55, progress / finished))
  @pen.translate(0, -rise)
  @draw_noodles(layout, progress, detail)
  @pen.translate(0, rise)
  @light.draw_glow(@pen, mix(0.45, 0.15, settling(progress)))
}

// The thick noodles and the window get a pixel for each unit. The busy folds in between cost the
// most to draw, and make do with no more pixels than the screen has.
fn detail_for(progress: F64, screen_detail: F64) -> F64 {
  busyness = ease(progress, 0.0, 3.0) - ease(progress, 9.0, 9.5)
  mix(1.0, min(1.0, screen_detail), busyness)
}

fn Scene.draw_noodles(self, layout: Layout, progress: F64, detail: F64) {
  for contour in layout.contours {
    draw_cords(@pen, contour)
    draw_body(@pen, contour)
  }

  @draw_flecks(layout.sheet, detail)
  for contour in layout.contours {
    draw_shine(@pen, contour, progress)
    draw_caps(@pen, contour, progress)
  }
}

// Sizes the canvas, and sets the pen to the room's units.
fn Scene.aim(self, camera: Camera, frame: Frame) {
  (canvas, ratio) = (@pen.canvas, frame.pixel_ratio)
  (width, height) =
    ((frame.width * ratio).to_int_clamped(), (frame.height * ratio).to_int_clamped())
  if canvas.width != width { canvas.width = width }
  if canvas.height != height { canvas.height = height }
  scale = camera.scale * ratio
  @pen.set_transform(scale, 0, 0, scale, camera.origin.x * ratio, camera.origin.y * ratio)
}

// A sheet's columns become the image's rows, so the image has to be drawn with x and y swapped.
fn Scene.load(self, sheet: Sheet) {
  bytes = Uint8ClampedArray(Uint32Array(sheet.pixels).buffer)

  // The size goes up in steps, so that the browser can usually reuse the canvas's memory.
  @flecks.canvas.width = sheet.height.ceil_div(128) * 128
  @flecks.canvas.height = sheet.width.ceil_div(128) * 128
  @flecks.put_image_data(ImageData(bytes, sheet.height, sheet.width), 0, 0)
}

fn Scene.draw_flecks(self, sheet: Sheet, detail: F64) {
  @pen.save()
  @pen.scale(1.0 / detail, 1.0 / detail)
  @pen.transform(0, 1, 1, 0, sheet.left, sheet.top)
  @pen.draw_image(@flecks.canvas, 0, 0)
  @pen.restore()
}
