// The recipe, together with a mark that's being made but isn't in it yet.
import ./dragging
import ./placing
import ./recipe { Recipe }
import ./workshop

// What the address and the caption go by, so that a reload doesn't lose an outline.
pub live if_drag_ended = if dragging.outline?.shape() is some(shape) {
  workshop.recipe.plus(:shape(shape))
} else {
  workshop.recipe
}

// What the canvas shows: an outline that's still open, or words that aren't placed.
pub live on_canvas = if dragging.outline is some(outline) {
  workshop.recipe.plus(:stroke(outline.trail.line))
} else if placing.draft.words is some(words) {
  // `Recipe.plus` would leave out words that there's no room for, and those have to show too.
  Recipe { ..workshop.recipe, marks: workshop.recipe.marks + [:words(words)] }
} else {
  workshop.recipe
}
