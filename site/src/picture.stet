// The plan of a window, from which its two noodles are made. A picture is never drawn on screen.
import ./folding {
  Place, Spot, last_fold, leaves_no_spot_empty, noodle_length, place_at, runs_down, spot_of,
  strand_of,
}
import ./glass { Glass }

pub const width = 1024
pub const height = 768

// This many rows at the top and at the bottom make the turns from one strand to the next.
pub const hem = 32

pub type Column = Int where 0 <= it < width
pub type Row = Int where 0 <= it < height

// Each noodle folds outward from the middle, and makes one half of the window.
pub type Side = left | right

// The grains are kept a column at a time.
pub type Picture { grains: List<Glass> } where grains.size == width * height

pub fn Picture.new(glass: Glass) -> Picture {
  Picture { grains: List.filled(width * height, glass) }
}

pub fn Picture.at(self, column: Column, row: Row) -> Glass { @grains[column * height + row] }

pub fn Picture.set(edit self, column: Column, row: Row, glass: Glass) {
  @grains[column * height + row] = glass
}

pub fn column_of(side: Side, strand: Int) -> Column {
  require 0 <= strand < width / 2

  match side {
    :left => width / 2 - 1 - strand
    :right => width / 2 + strand
  }
}

// The glass that the picture has where the ninth fold leaves this place of a noodle.
pub fn Picture.wanted_at(self, side: Side, place: Place) -> Glass {
  spot = spot_of(place, last_fold)
  @at(column_of(side, spot.strand), spot.row)
}

// Returns the grains of one noodle, from its start to its end.
pub fn Picture.unwind(self, side: Side) -> List<Glass> {
  claim result.size == noodle_length
  claim every place in 0..noodle_length { result[place] == @wanted_at(side, place) }

  var noodle = List<Glass>()
  for leg in 0..width / 2 {
    column = column_of(side, strand_of(leg, last_fold))
    for along in 0..height {
      noodle.push(@at(column, if runs_down(leg) { along } else { height - 1 - along }))
    }
  }

  noodle
}

// No part of the picture is left out of the noodles, and each half is in its own side's noodle.
pub proof fn every_grain_is_in_a_noodle(column: Column, row: Row) {
  spec side = if column < 512 { Side.left } else { Side.right }
  claim any place: Place {
    column_of(side, spot_of(place, last_fold).strand) == column
      and spot_of(place, last_fold).row == row
  }

  spec spot = Spot { strand: if column < 512 { 511 - column } else { column - 512 }, row }
  leaves_no_spot_empty(spot, last_fold)
}
