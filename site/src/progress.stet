// How far the folding has got, from 0 for two noodles to `finished` for the window. Each fold takes
// one unit, and the ninth takes a second one for its strands to settle.
import ./folding { Folds, last_fold }
import ./geometry { ease }

pub const finished = F64(last_fold + 1)

pub fn folds_made(progress: F64) -> Folds { progress.floor().to_int_clamped(0, last_fold) }

// Rises from 0 to 1 as the strands settle into the window.
pub fn settling(progress: F64) -> F64 { ease(progress, F64(last_fold), finished) }

// Where the noodles rest after this many folds.
pub fn rest_after(folds: Folds) -> F64 {
  if folds == last_fold { finished } else { F64(folds) }
}

pub fn next_rest(progress: F64) -> F64 { rest_after(min(folds_made(progress) + 1, last_fold)) }

pub fn previous_rest(progress: F64) -> F64 {
  rest_after((progress.ceil() - 1.0).to_int_clamped(0, last_fold - 1))
}

// A step forward makes one fold, and a step back returns to exactly where it began.
claim every folds in 0..last_fold {
  next_rest(rest_after(folds)) == rest_after(folds + 1)
    and previous_rest(rest_after(folds + 1)) == rest_after(folds)
}

expect [0.0, 2.5, 3.0, 8.0, 9.5, 10.0].map(next_rest) == [1.0, 3.0, 4.0, 10.0, 10.0, 10.0]
expect [0.0, 2.5, 3.0, 8.0, 9.5, 10.0].map(previous_rest) == [0.0, 2.0, 2.0, 7.0, 8.0, 8.0]
