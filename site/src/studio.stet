// Whether the paintbox is open, which tool is in hand, and what its controls do.
import ./dragging
import ./edges { is_on_glass }
import ./geometry { Point }
import ./history
import ./placing
import ./progress { finished }
import ./question { may }
import ./tool { Tool }
import ./typing
import ./workshop

pub var is_open = false
pub var tool = Tool.brush

pub live is_changing_fast = dragging.is_under_way or history.is_repeating

live is_ready = @is_open and workshop.show.progress == finished

pub fn open() {
  history.forget_other_windows()
  @is_open = true
  @tool = :brush
  workshop.glide_to(finished)
}

pub fn close() {
  dragging.end()
  typing.start_over()
  history.stop_repeating()
  @is_open = false
}

pub fn fold_away() {
  if not placing.place_words() { return }
  close()
  workshop.gather()
}

pub fn take_up(chosen: Tool) {
  if chosen == @tool or not placing.place_words() { return }
  dragging.end()
  @tool = chosen
}

// `point` is measured from the picture's top left corner.
pub fn press_on(point: Point) {
  if @tool != :remove {
    drag_over(point)
  } else if @is_ready and is_on_glass(point) {
    remove_at(point)
  }
}

pub fn drag_over(point: Point) {
  if @is_ready { dragging.follow(@tool, point) }
}

action remove_at(point: Point) {
  skip if running

  is_only_mark = workshop.recipe.marks is [only] and only.covers(point)
  if not is_only_mark or await may(:remove_only_mark) {
    dragging.end_and_add_step(it => it.remove_at(point))
  }
}

pub fn toggle_plain() {
  dragging.end_and_add_step(it => it.is_plain = not it.is_plain)
}

pub action wipe() {
  skip if running

  if await may(:wipe) { dragging.end_and_add_step(it => it.marks.clear()) }
}

pub fn undo(is_repeat: Bool = false) {
  dragging.end()
  history.undo(is_repeat)
}

pub fn redo(is_repeat: Bool = false) {
  if not history.can_redo { return }
  dragging.end()
  history.redo(is_repeat)
}
