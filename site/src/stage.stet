// The canvas, and the loop that keeps it up to date.
import browser
import ./design { Design }
import ./pair { Pair }
import ./scene { Frame, Scene }

pub var progress = 0.0

pub fn move_to(to: F64) { @progress = to }

fn animate(canvas: HTMLCanvasElement) {
  scene = Scene.of(canvas) else return
  pair = Pair(Design.fireworks.picture(1))
  var drawn: Frame? = none
  loop {
    _ = await Window.next_frame()
    frame = frame_for(canvas)
    if drawn != frame { scene.draw(pair, frame) }
    drawn = frame
  }
}

fn frame_for(canvas: HTMLCanvasElement) -> Frame {
  Frame {
    width: F64(max(1, canvas.client_width)),
    height: F64(max(1, canvas.client_height)),
    pixel_ratio: min(window.device_pixel_ratio, 2.0),
    progress: @progress,
  }
}

pub view Stage() {
  <canvas role="img" aria-label="Two noodles of glass" on.mount={await animate(element)}></canvas>
}
