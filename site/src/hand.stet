// What a mouse, a pen or a finger does on the canvas. Only the first one down counts.
import browser
import ./camera { Camera }
import ./dragging
import ./edges { center }
import ./geometry { Point }
import ./progress { finished }
import ./studio
import ./workshop

// A drag right across the canvas makes this many folds.
const folds_per_width = 5.0

// A click that wobbles by fewer pixels than this doesn't stop the show.
const slop = 4.0

data Grip { pointer: Int, x: F64, is_in_paintbox: Bool, has_moved: Bool = false }

var grip: Grip? = none

pub live is_gripping = @grip is not none

pub fn press(event: PointerEvent) {
  if @is_gripping or event.button != 0 { return }
  @grip = Grip { pointer: event.id, x: event.x, is_in_paintbox: studio.is_open }
  studio.press_on(in_picture(Point(event.x, event.y), event))
}

pub fn drag(event: PointerEvent) {
  held = @grip else return
  if held.pointer != event.id { return }
  if held.is_in_paintbox { use_tool(event) } else { pull(held, event) }
}

pub fn release(event: PointerEvent) {
  if @grip?.pointer != event.id { return }
  @grip = none
  dragging.end()
}

fn pull(held: Grip, event: PointerEvent) {
  distance = event.x - held.x
  if studio.is_open or (not held.has_moved and distance.abs() < slop) { return }
  workshop.hold_at(workshop.show.progress + folds_per_width * distance / event.width)
  @grip = Grip { ..held, x: event.x, has_moved: true }
}

fn use_tool(event: PointerEvent) {
  for on_canvas in merged_moves(event) + [Point(event.x, event.y)] {
    studio.drag_over(in_picture(on_canvas, event))
  }
}

fn in_picture(on_canvas: Point, event: PointerEvent) -> Point {
  point = Camera(event.width, event.height, finished).to_room(on_canvas)
  Point(point.x + center.x, point.y)
}

// A frame of painting is slow, and the moves that come during it are merged into one event. Not
// every browser will say where they were.
fn merged_moves(event: PointerEvent) -> List<Point> {
  merged = browser.event_of(event.handle)?.as<browser.PointerEvent>() else return []
  if not merged.supports("getCoalescedEvents") { return [] }
  (left, top) = (event.client_x - event.x, event.client_y - event.y)
  merged.get_coalesced_events().map(move => Point(move.client_x - left, move.client_y - top))
}
