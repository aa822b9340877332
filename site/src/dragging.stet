// The drag that's under way in the paintbox. Its points are measured from the picture's top left
// corner.
import ./brushing { Brushing }
import ./dab { Dab }
import ./edges { is_on_glass }
import ./geometry { Point }
import ./history
import ./outline { Outline }
import ./palette
import ./recipe { Recipe }
import ./tool { Tool }
import ./typing
import ./workshop

type Drag =
  // This is in the recipe from the moment that it touches the glass.
  | stroke(Brushing)
  // This goes into the recipe only when it ends.
  | shape(Outline)
  // This moves the words that are in the field, and leaves the recipe alone.
  | words

var drag: Drag? = none

pub live is_under_way = @drag is not none

pub live has_run_out = match @drag {
  some(:stroke(brushing)) => brushing.trail.has_run_out
  some(:shape(outline)) => outline.trail.has_run_out
  some(:words) | none => false
}

pub live outline = if @drag is some(:shape(outline)) { some(outline) } else { none }

// A stroke or an outline may begin anywhere. Words wait for the pointer to be on the glass.
pub fn begin(tool: Tool, point: Point) {
  match tool {
    :brush => {
      brushing = Brushing(palette.brush, point, workshop.recipe)
      paint(brushing)
      @drag = :stroke(brushing)
    }
    :shape => @drag = :shape(Outline(palette.brush, point, workshop.recipe.points_left()))
    :words if is_on_glass(point) => {
      typing.move_to(Dab.near(point))
      @drag = :words
    }
    :words | :remove => {}
  }
}

pub fn extend(to: Point) {
  match edit @drag {
    some(:stroke(brushing)) => {
      brushing.extend(to)
      paint(brushing)
    }
    some(:shape(outline)) => outline.extend(to)
    some(:words) => typing.move_to(Dab.near(to))
    none => {}
  }
}

// A stroke keeps its own copy of the recipe that's under it, so call this before any other change
// to the recipe.
pub fn end() {
  closed = @outline?.shape()
  @drag = none
  if closed is some(shape) { history.add_step(it => it.add(:shape(shape))) }
}

pub fn end_and_add_step(change: fn(edit Recipe)) {
  end()
  history.add_step(change)
}

// A stroke is one step, however long it grows.
fn paint(brushing: Brushing) {
  painted = brushing.painted() else return
  if workshop.recipe == brushing.under {
    history.add_step(it => it = painted)
  } else {
    history.amend_step(painted)
  }
}
