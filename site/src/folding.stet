// Says where each part of a noodle lies after each fold.
//
// A noodle is a line of grains of glass, and a grain's *place* is how far along that line it is.
// The noodle hangs as a bundle of strands. A fold brings the bundle's lower half up beside its
// upper half, as in the letter U, which leaves twice as many strands with half as many grains.

pub const last_fold = 9
pub const noodle_length = 512 * 768

pub type Folds = Int where 0 <= it <= last_fold
pub type Place = Int where 0 <= it < noodle_length

// A position in a bundle. Strands are counted from the inner edge, and rows from the top.
pub data Spot { strand: Int, row: Int }

// How many strands one noodle makes.
pub table strand_count(folds: Folds) -> Int {
  0 => 1
  1 => 2
  2 => 4
  3 => 8
  4 => 16
  5 => 32
  6 => 64
  7 => 128
  8 => 256
  9 => 512
}

claim every folds in 0..last_fold { strand_count(folds + 1) == 2 * strand_count(folds) }
claim 2 * strand_count(last_fold) == 1024

pub fn strand_length(folds: Folds) -> Int { noodle_length / strand_count(folds) }

// The noodle runs down one strand, up another, and so on, and each of those runs is a *leg*.
// Returns the strand that a leg lies in.
pub fn strand_of(leg: Int, folds: Folds) -> Int {
  require 0 <= leg < strand_count(folds)
  decreases folds
  claim 0 <= result < strand_count(folds)

  if folds == 0 { return 0 }
  before = strand_of(leg / 2, folds - 1)
  was_upper_half = leg % 4 == 0 or leg % 4 == 3
  if was_upper_half { before } else { strand_count(folds) - 1 - before }
}

pub fn runs_down(leg: Int) -> Bool { leg % 2 == 0 }

pub fn spot_of(place: Place, folds: Folds) -> Spot {
  claim is_in_bundle(result, folds)
  claim terminates
  claim never panics except ["deep recursion"]

  length = strand_length(folds)
  (leg, along) = (place / length, place % length)
  Spot {
    strand: strand_of(leg, folds),
    row: if runs_down(leg) { along } else { length - 1 - along },
  }
}

// The rest of this file says what folding means, and proves that `spot_of` does just that.

fn is_in_bundle(spot: Spot, folds: Folds) -> Bool {
  0 <= spot.strand < strand_count(folds) and 0 <= spot.row < strand_length(folds)
}

// Where the next fold takes a spot. The upper half stays, and the lower half turns over.
fn folded(spot: Spot, folds: Folds) -> Spot {
  require is_in_bundle(spot, folds)

  (strands, length) = (strand_count(folds), strand_length(folds))
  if spot.row < length / 2 { return spot }
  Spot { strand: 2 * strands - 1 - spot.strand, row: length - 1 - spot.row }
}

// Where undoing the latest fold takes a spot. The outer strands drop below the inner ones.
fn unfolded(spot: Spot, folds: Folds) -> Spot {
  require is_in_bundle(spot, folds)

  (strands, length) = (strand_count(folds), strand_length(folds))
  if spot.strand < strands / 2 { return spot }
  Spot { strand: strands - 1 - spot.strand, row: 2 * length - 1 - spot.row }
}

pub proof fn starts_as_one_strand(place: Place) {
  claim spot_of(place, 0) == Spot { strand: 0, row: place }
}

pub proof fn moves_only_by_folding(place: Place, folds: Folds) {
  require folds < last_fold
  claim spot_of(place, folds + 1) == folded(spot_of(place, folds), folds)
}

pub proof fn unfolding_restores(place: Place, folds: Folds) {
  require folds < last_fold
  claim unfolded(spot_of(place, folds + 1), folds + 1) == spot_of(place, folds)

  moves_only_by_folding(place, folds)
}

// Neighboring grains are next to each other in a strand, or else meet at an end of the bundle,
// where the noodle turns.
pub proof fn never_breaks(place: Place, folds: Folds) {
  require place + 1 < noodle_length

  spec here = spot_of(place, folds)
  spec next = spot_of(place + 1, folds)
  claim (here.strand == next.strand and (here.row - next.row).abs() == 1)
    or (here.row == next.row and (here.row == 0 or here.row == strand_length(folds) - 1))
}

pub proof fn no_grain_hides_another(a: Place, b: Place, folds: Folds) {
  require a != b
  claim spot_of(a, folds) != spot_of(b, folds)

  if folds > 0 {
    no_grain_hides_another(a, b, folds - 1)
    unfolding_restores(a, folds - 1)
    unfolding_restores(b, folds - 1)
  }
}

// The grain that lies at a spot, found by undoing every fold.
pub spec fn place_at(spot: Spot, folds: Folds) -> Place {
  require is_in_bundle(spot, folds)

  if folds == 0 { spot.row } else { place_at(unfolded(spot, folds), folds - 1) }
}

pub proof fn leaves_no_spot_empty(spot: Spot, folds: Folds) {
  require is_in_bundle(spot, folds)
  claim spot_of(place_at(spot, folds), folds) == spot

  if folds > 0 {
    leaves_no_spot_empty(unfolded(spot, folds), folds - 1)
    moves_only_by_folding(place_at(spot, folds), folds - 1)
  }
}
