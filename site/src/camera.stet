// Fits the room to the canvas. It stands back for the swings, and steps closer for the window.
import ./geometry { Point, mix }
import ./progress { settling }

// `origin` is where the top middle of the window is on the canvas, in CSS pixels. `reach` says how
// far there's room to swing the noodles.
pub data Camera { origin: Point, scale: F64, reach: F64 }

pub fn Camera.new(width: F64, height: F64, progress: F64) -> Camera {
  reach = (width / height * 0.6).clamp(0.45, 1.0)
  far = min(width / (820.0 + 1380.0 * reach), height / 1160.0)
  near = min(width / 1140.0, height / 1040.0)
  closeness = settling(progress)
  scale = mix(far, near, closeness)
  Camera { origin: Point(width / 2.0, height / 2.0 - 480.0 * scale), scale, reach }
}

pub fn Camera.to_room(self, on_canvas: Point) -> Point {
  Point((on_canvas.x - @origin.x) / @scale, (on_canvas.y - @origin.y) / @scale)
}
