fn strands_in_order(folds: Folds) -> List<Int> {
  List.filled_by(strand_count(folds), leg => strand_of(leg, folds))
}

// These were worked out by hand.
expect strands_in_order(1) == [0, 1]
expect strands_in_order(2) == [0, 3, 2, 1]
expect strands_in_order(3) == [0, 7, 4, 3, 2, 5, 6, 1]

test "spot_of agrees with really folding a list of numbered grains" {
  var bundle: List<List<Int>> = [List.filled_by(noodle_length, place => place)]
  for folds in 1..=last_fold {
    half = bundle[0].size / 2
    upper = bundle.map(strand => strand[..half].list())
    lower = bundle.map(strand => strand[half..].reversed())
    bundle = upper + lower.reversed()
    for strand, places in bundle {
      for row in 0..places.size by 59 { expect spot_of(places[row], folds) == Spot { strand, row } }
    }
  }
}
