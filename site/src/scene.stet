// Puts one frame on the canvas.
import browser
import ./camera { Camera }
import ./casing { draw_body, draw_shine }
import ./pair { Pair }
import ./pose { Pose }
import ./room { draw_room }
import ./sheet { Sheet }

// Apart from the noodles themselves, this is all that a frame depends on.
pub data Frame { width: F64, height: F64, pixel_ratio: F64, progress: F64 }

pub type Scene { pen: CanvasRenderingContext2D, flecks: OffscreenCanvasRenderingContext2D }

pub fn Scene.of(canvas: HTMLCanvasElement) -> Scene? {
  Scene {
    pen: try canvas.get_context("2d"),
    flecks: try OffscreenCanvas(1200, 2400).get_context("2d"),
  }
}

pub fn Scene.draw(self, pair: Pair, frame: Frame) {
  camera = Camera(frame.width, frame.height, frame.progress)
  left = Pose(:left, frame.progress, camera.reach)
  right = Pose(:right, frame.progress, camera.reach)
  @aim(camera, frame)
  draw_room(@pen)
  draw_body(@pen, left, frame.progress)
  draw_body(@pen, right, frame.progress)
  @draw_sheet(pair.drawn(left, right, frame.progress))
  draw_shine(@pen, left, frame.progress)
  draw_shine(@pen, right, frame.progress)
}

// Sizes the canvas, and sets the pen to the room's units.
fn Scene.aim(self, camera: Camera, frame: Frame) {
  (canvas, ratio) = (@pen.canvas, frame.pixel_ratio)
  (width, height) =
    ((frame.width * ratio).to_int_clamped(), (frame.height * ratio).to_int_clamped())
  if canvas.width != width { canvas.width = width }
  if canvas.height != height { canvas.height = height }
  scale = camera.scale * ratio
  @pen.set_transform(scale, 0, 0, scale, camera.origin.x * ratio, camera.origin.y * ratio)
}

// A sheet's columns become an image's rows, so the image is drawn with x and y swapped.
fn Scene.draw_sheet(self, sheet: Sheet) {
  (across, down) = (sheet.height, sheet.width)
  bytes = Uint8ClampedArray(Uint32Array(sheet.pixels).buffer)
  @flecks.reset()
  @flecks.put_image_data(ImageData(bytes, across, down), 0, 0)
  @pen.save()
  @pen.transform(0, 1, 1, 0, 0, 0)
  @pen.draw_image(@flecks.canvas, 0, 0, across, down, sheet.top, sheet.left, across, down)
  @pen.restore()
}
