// The canvas, and the loop that keeps it up to date.
import browser
import ./caption { caption, description, hint }
import ./dragging
import ./hand
import ./pair { light_kiln }
import ./placing
import ./preview
import ./scene { Frame, Scene }
import ./studio
import ./workshop

// A hidden tab gets no frames, and the show shouldn't leap ahead when it comes back.
const longest_frame_ms = 500.0

// What's on the canvas, unless it has to be drawn again.
var drawn: Frame? = none

fn animate(canvas: HTMLCanvasElement) {
  scene = Scene.of(canvas) else return

  // A browser may take a canvas's memory away, and then gives it back blank.
  canvas.on_contextrestored(_ => @drawn = none)
  for layer in scene.offscreen_canvases() { layer.on_contextrestored(_ => @drawn = none) }

  var kiln = light_kiln()
  var recipe = preview.on_canvas
  var pair = kiln.fire(recipe)
  var last_time = await Window.next_frame()
  loop {
    if recipe != preview.on_canvas {
      recipe = preview.on_canvas
      pair = kiln.fire(recipe)
      @drawn = none
    }

    frame = frame_for(canvas)
    if @drawn != frame { scene.draw(pair, frame) }
    @drawn = frame

    time = await Window.next_frame()
    workshop.advance(min(time - last_time, longest_frame_ms) / 1000.0)
    last_time = time
  }
}

fn frame_for(canvas: HTMLCanvasElement) -> Frame {
  Frame {
    width: F64(max(1, canvas.client_width)),
    height: F64(max(1, canvas.client_height)),
    pixel_ratio: min(window.device_pixel_ratio, 2.0),
    progress: workshop.show.progress,
    hoist: workshop.show.hoist,
    sways: workshop.sways,
  }
}

pub view Stage() {
  live words = caption(workshop.show.progress, workshop.recipe.title())
  live tool = if studio.is_open { some(studio.tool) } else { none }

  // Left to the browser, a press would go on to take the focus from the words' field or from
  // Remove's question, and a tap would answer that.
  live keeps_press = @tool is some(:words | :remove)

  <figure class="stage">
    <canvas
      role="img"
      aria-label={description(workshop.show.progress, workshop.recipe)}
      class.painting={studio.is_open}
      class.gripped={hand.is_gripping}
      on.mount={await animate(element)}
      on.pointerdown={hand.press(event)}
      on.pointermove={hand.drag(event)}
      on.pointerup={hand.release(event)}
      on.pointercancel={hand.release(event)}
      on.lostpointercapture={hand.release(event)}
      on.mousedown={if @keeps_press { event.prevent_default() }}
      on.touchend={if @keeps_press { event.prevent_default() }}
    ></canvas>
    <figcaption>
      <strong>{@words}</strong>
      if placing.draft.refusal is some(refusal) {
        <span id="hint" role="alert">{refusal.message()}</span>
      } else {
        <span id="hint">
          {hint(preview.if_drag_ended, workshop.show, @tool, has_run_out: dragging.has_run_out)}
        </span>
      }
    </figcaption>
  </figure>
}
