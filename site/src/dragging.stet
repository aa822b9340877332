// The drag that's under way in the paintbox. Its points are measured from the picture's top left
// corner.
import ./dab { Dab }
import ./edges { is_on_glass }
import ./geometry { Point }
import ./history
import ./outline { Outline }
import ./palette
import ./recipe { Recipe }
import ./tool { Tool }
import ./trail { Trail }
import ./typing
import ./workshop

type Drag =
  // This is in the recipe from the moment that it touches the glass.
  | stroke(Trail)
  // This goes into the recipe only when it ends.
  | shape(Outline)
  // This moves the words that are in the field, and leaves the recipe alone.
  | words

var drag: Drag? = none

pub live is_under_way = @drag is not none

pub live has_run_out = match @drag {
  some(:stroke(trail)) => trail.has_run_out
  some(:shape(outline)) => outline.trail.has_run_out
  some(:words) | none => false
}

pub live outline = if @drag is some(:shape(outline)) { some(outline) } else { none }

// This asks the var, since `is_under_way` would be worked out again after every move.
pub fn follow(tool: Tool, point: Point) {
  if @drag is none { begin(tool, point) } else { extend(point) }
}

// A stroke or an outline may begin anywhere. Words wait for the pointer to be on the glass.
fn begin(tool: Tool, point: Point) {
  room = workshop.recipe.points_left()
  match tool {
    :brush => {
      trail = Trail(palette.brush, point, room)
      add_if_on_glass(trail)
      @drag = :stroke(trail)
    }
    :shape => @drag = :shape(Outline(palette.brush, point, room))
    :words if is_on_glass(point) => {
      typing.move_to(Dab.near(point))
      @drag = :words
    }
    :words | :remove => {}
  }
}

// This runs for every move of the pointer, so it edits the drag and the recipe in place. To copy
// either and store it again would take longer as the drag grew.
fn extend(to: Point) {
  match edit @drag {
    some(:stroke(trail)) => extend_stroke(edit trail, to)
    some(:shape(outline)) => outline.extend(to)
    some(:words) => typing.move_to(Dab.near(to))
    none => {}
  }
}

fn extend_stroke(edit trail: Trail, to: Point) {
  was_in_recipe = trail.has_touched_glass
  added = trail.extend(to)
  if not was_in_recipe {
    add_if_on_glass(trail)
  } else if not added.is_empty() {
    history.amend_step(it => it.extend_stroke(added))
  }
}

fn add_if_on_glass(trail: Trail) {
  if trail.has_touched_glass { history.add_step(it => it.add(:stroke(trail.line))) }
}

pub fn end() {
  closed = @outline?.shape()
  @drag = none
  if closed is some(shape) { history.add_step(it => it.add(:shape(shape))) }
}

// A drag that's under way began earlier, so its mark has to come first.
pub fn end_and_add_step(change: fn(edit Recipe)) {
  end()
  history.add_step(change)
}
