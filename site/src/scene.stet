// Puts one frame on the canvas.
import browser
import ./camera { Camera }
import ./casing { draw_body, draw_caps, draw_cords, draw_shine }
import ./geometry { mix }
import ./light { Light }
import ./pair { Pair }
import ./picture { Side }
import ./pose { Pose }
import ./progress { finished, settling }
import ./room { draw_room, floor_line }
import ./sheet { Sheet }

// Apart from the noodles themselves, this is all that a frame depends on.
pub data Frame { width: F64, height: F64, pixel_ratio: F64, progress: F64, hoist: F64 }

pub type Scene {
  pen: CanvasRenderingContext2D,
  flecks: OffscreenCanvasRenderingContext2D,
  light: Light,
}

pub fn Scene.of(canvas: HTMLCanvasElement) -> Scene? {
  Scene {
    pen: try canvas.get_context("2d"),
    flecks: try OffscreenCanvas(1200, 2400).get_context("2d"),
    light: try Light.make(),
  }
}

pub fn Scene.draw(self, pair: Pair, frame: Frame) {
  progress = frame.progress
  camera = Camera(frame.width, frame.height, progress)
  poses = Side.all.map(side => Pose(side, progress, camera.reach))
  sheet = pair.drawn(poses[0], poses[1], progress)
  rise = frame.hoist.powi(3) * (camera.origin.y / camera.scale + floor_line)
  @load(sheet)
  @light.shine_through(pen => {
    pen.transform(0, 1, 1, 0, sheet.left, F64(sheet.top) - rise)
    pen.draw_image(@flecks.canvas, 0, 0)
  })

  @aim(camera, frame)
  draw_room(@pen)

  // Thick noodles catch little of the light, so their patches need the most help.
  @light.draw_patches(@pen, mix(1.9, 0.55, progress / finished))
  @light.draw_glow(@pen, 0.7)
  @pen.translate(0, -rise)
  @draw_noodles(poses, sheet, progress)
  @pen.translate(0, rise)
  @light.draw_glow(@pen, mix(0.3, 0.14, settling(progress)))
}

fn Scene.draw_noodles(self, poses: [Pose], sheet: Sheet, progress: F64) {
  for pose in poses {
    draw_cords(@pen, pose)
    draw_body(@pen, pose, progress)
  }

  @draw_flecks(sheet)
  for pose in poses {
    draw_shine(@pen, pose, progress)
    draw_caps(@pen, pose, progress)
  }
}

// Sizes the canvas, and sets the pen to the room's units.
fn Scene.aim(self, camera: Camera, frame: Frame) {
  (canvas, ratio) = (@pen.canvas, frame.pixel_ratio)
  (width, height) =
    ((frame.width * ratio).to_int_clamped(), (frame.height * ratio).to_int_clamped())
  if canvas.width != width { canvas.width = width }
  if canvas.height != height { canvas.height = height }
  scale = camera.scale * ratio
  @pen.set_transform(scale, 0, 0, scale, camera.origin.x * ratio, camera.origin.y * ratio)
}

// A sheet's columns become the image's rows, so the image has to be drawn with x and y swapped.
fn Scene.load(self, sheet: Sheet) {
  bytes = Uint8ClampedArray(Uint32Array(sheet.pixels).buffer)
  @flecks.reset()
  @flecks.put_image_data(ImageData(bytes, sheet.height, sheet.width), 0, 0)
}

fn Scene.draw_flecks(self, sheet: Sheet) {
  @pen.save()
  @pen.transform(0, 1, 1, 0, sheet.left, sheet.top)
  @pen.draw_image(@flecks.canvas, 0, 0)
  @pen.restore()
}
