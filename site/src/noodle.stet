// A noodle, as the flecks along it. Nothing can change one once it's made, so a fleck keeps its
// place and its color however the noodle is folded.
import ./folding { Place, noodle_length }
import ./glass { Glass }
import ./picture { Picture, Side, height, hem }

// A fleck is drawn straight, so it has to be short enough to follow a bend.
const longest_fleck = 48

// The turns are the tightest bends.
const longest_in_hem = 16

type End = Int where 0 < it <= noodle_length

// A run of grains of one glass, from `start` up to but not including `end`.
pub data Fleck { start: Place, end: End, glass: Glass }

pub type Noodle { pub readonly flecks: List<Fleck> }
  // The flecks run from one end to the other, with no gap and no overlap.
  claim @flecks.size > 0
    and @flecks[0].start == 0
    and @flecks[@flecks.size - 1].end == noodle_length
  claim every fleck in @flecks { fleck.start < fleck.end }
  claim every i in 1..@flecks.size { @flecks[i].start == @flecks[i - 1].end }

pub fn Noodle.new(picture: Picture, side: Side) -> Noodle {
  // Nine folds take every grain of every fleck to a spot where the picture has its color.
  claim every fleck in result.flecks {
    every place in fleck.start..fleck.end { fleck.glass == picture.wanted_at(side, place) }
  }

  claim terminates
  claim never panics except ["deep recursion"]

  grains = picture.unwind(side)
  var flecks = List<Fleck>(), start = 0
  while start < noodle_length {
    end = end_of_fleck(grains, start)
    flecks.push(Fleck { start, end, glass: grains[start] })
    start = end
  }

  Noodle { flecks }
}

fn end_of_fleck(grains: [Glass], start: Place) -> End {
  require grains.size == noodle_length
  claim start < result
  claim every place in start..result { grains[place] == grains[start] }

  limit = start + room_for_fleck(start % height)
  for place in start + 1..limit {
    if grains[place] != grains[start] { return place }
  }

  limit
}

// No fleck goes round the corner between a strand and its turn.
fn room_for_fleck(along: Int) -> Int {
  if hem <= along < height - hem {
    min(longest_fleck, height - hem - along)
  } else {
    longest_in_hem - along % longest_in_hem
  }
}
