// How far the folding has got, from 0 for two noodles to `finished` for the window. Each fold takes
// one unit, and the ninth takes a second one for its strands to settle.
import ./folding { Folds, last_fold }
import ./geometry { ease }

pub const finished = F64(last_fold + 1)

pub fn folds_made(progress: F64) -> Folds { progress.floor().to_int_clamped(0, last_fold) }

// Rises from 0 to 1 as the strands settle into the window.
pub fn settling(progress: F64) -> F64 { ease(progress, F64(last_fold), finished) }
