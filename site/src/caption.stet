// Says in words what the canvas shows.
import ./folding { Folds, strand_count }
import ./progress { finished, folds_made }
import ./recipe { Recipe }
import ./show { Show }

pub fn strands_in_all(folds: Folds) -> Text { (2 * strand_count(folds)).with_commas() }

// The title is kept back until the window is finished.
pub fn caption(progress: F64, title: Str) -> Text {
  folds = folds_made(progress)
  strands = "{strands_in_all(folds)} strands"
  if folds == 0 { return "Two noodles of glass" }
  if progress == finished { return "{title}, in {strands}" }
  "{folds.with_noun("fold", "folds")}, {strands}"
}

pub fn hint(recipe: Recipe, show: Show, is_painting: Bool) -> Text {
  if is_painting {
    if show.progress < finished { return "Lining up the strands…" }
    if recipe.is_full() {
      return "The glass can't hold any more paint. Undo or wipe to make room."
    }

    return "Paint on the glass, and then fold it away."
  }

  if recipe.is_painted() and show.upcoming() is not none {
    return "This drawing is being melted down. Drag to the right to keep it."
  }

  if recipe.is_painted() and show.progress == 0.0 {
    return "A drawing is hidden in these. Press play, or drag to the right, to pull it out."
  }

  "Drag right to fold, and left to unfold."
}
