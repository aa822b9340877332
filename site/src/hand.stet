// What a mouse, a pen or a finger does on the canvas. Only the first one down counts.
import ./workshop

// A drag right across the canvas makes this many folds.
const folds_per_width = 5.0

// A click that wobbles by fewer pixels than this doesn't stop the show.
const slop = 4.0

data Grip { pointer: Int, x: F64, has_moved: Bool = false }

var grip: Grip? = none

pub live is_gripping = @grip is not none

pub fn press(event: PointerEvent) {
  if @is_gripping or event.button != 0 { return }
  @grip = Grip { pointer: event.id, x: event.x }
}

pub fn drag(event: PointerEvent) {
  held = @grip else return
  if held.pointer != event.id { return }
  distance = event.x - held.x
  if not held.has_moved and distance.abs() < slop { return }
  workshop.hold_at(workshop.show.progress + folds_per_width * distance / event.width)
  @grip = Grip { pointer: event.id, x: event.x, has_moved: true }
}

pub fn release(event: PointerEvent) {
  if @grip?.pointer == event.id { @grip = none }
}
