// Says in words what the canvas shows.
import ./folding { Folds, strand_count }
import ./progress { finished, folds_made }

pub fn strands_in_all(folds: Folds) -> Text { (2 * strand_count(folds)).with_commas() }

// The title is kept back until the window is finished.
pub fn caption(progress: F64, title: Str) -> Text {
  folds = folds_made(progress)
  strands = "{strands_in_all(folds)} strands"
  if folds == 0 { return "Two noodles of glass" }
  if progress == finished { return "{title}, in {strands}" }
  "{folds.with_noun("fold", "folds")}, {strands}"
}
