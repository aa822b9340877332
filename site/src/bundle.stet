// The proportions of a bundle that hangs at rest between two folds. Lengths are in the window's
// units, where a finished strand is 1 wide.
import math { pi }
import ./edges { glass_height }
import ./folding { Folds, runs_down, strand_count, strand_of }
import ./geometry { Point, hump, jitter, mix }
import ./picture { height, hem, width }

// Strands hang straight from the rail to the sill, and their turns stick out beyond those.
pub const rail = F64(edges.top)
pub const drop = F64(glass_height)

pub data Proportions {
  thickness: F64,
  // The whole bundle's width, at its middle and at its two ends.
  belly: F64,
  neck: F64,
  // How far a strand may stray sideways, and how far its middle may sag or ride up.
  stray: F64,
  sag: F64,
  // How much of a strand goes into the turn at each end, and how far the widest turn sticks out.
  turn_share: F64 = 1.0 / 12.0,
  turn_depth: F64 = 64.0,
}

pub table proportions_after(folds: Folds) -> Proportions {
  0 => Proportions { thickness: 112.0, belly: 112.0, neck: 112.0, stray: 0.0, sag: 0.0 }
  1 => Proportions { thickness: 70.0, belly: 200.0, neck: 160.0, stray: 8.0, sag: 0.0 }
  2 => Proportions { thickness: 42.0, belly: 260.0, neck: 192.0, stray: 10.0, sag: 10.0 }
  3 => Proportions { thickness: 24.0, belly: 310.0, neck: 220.0, stray: 12.0, sag: 14.0 }
  4 => Proportions { thickness: 13.5, belly: 345.0, neck: 240.0, stray: 14.0, sag: 18.0 }
  5 => Proportions { thickness: 7.5, belly: 370.0, neck: 256.0, stray: 16.0, sag: 26.0 }
  6 => Proportions { thickness: 4.2, belly: 390.0, neck: 270.0, stray: 18.0, sag: 40.0 }
  7 => Proportions { thickness: 2.5, belly: 405.0, neck: 285.0, stray: 22.0, sag: 60.0 }
  8 => Proportions { thickness: 1.6, belly: 420.0, neck: 300.0, stray: 26.0, sag: 90.0 }
  9 => Proportions { thickness: 1.1, belly: 435.0, neck: 330.0, stray: 30.0, sag: 130.0 }
}

// As `share` reaches 1 the strands lose all their slack, and each grain lies on its own pixel.
pub fn Proportions.settled(self, share: F64) -> Proportions {
  Proportions {
    thickness: mix(@thickness, 1.0, share),
    belly: mix(@belly, F64(width / 2), share),
    neck: mix(@neck, F64(width / 2), share),
    stray: mix(@stray, 0.0, share),
    sag: mix(@sag, 0.0, share),
    turn_share: mix(@turn_share, F64(hem) / F64(height), share),
    turn_depth: mix(@turn_depth, 11.0, share),
  }
}

// Pulling on a bundle takes out its slack, which is when hints of the picture show.
pub fn Proportions.tightened(self, share: F64) -> Proportions {
  Proportions { ..self, stray: mix(@stray, 0.0, share), sag: mix(@sag, 0.0, share) }
}

// Where one leg hangs. A lane runs from -0.5 at the bundle's inner edge to 0.5 at its outer one.
pub type Leg {
  lane: F64,
  // The lanes of the legs that this one joins. There's none at either end of the noodle.
  joined_above: F64?,
  joined_below: F64?,
  stray: F64,
  sag: F64,
  runs_down: Bool,
}

pub fn Leg.new(leg: Int, folds: Folds) -> Leg {
  (previous, next) = (lane_of(leg - 1, folds), lane_of(leg + 1, folds))
  Leg {
    lane: lane_of(leg, folds) else panic("the noodle has no such leg"),
    joined_above: if runs_down(leg) { previous } else { next },
    joined_below: if runs_down(leg) { next } else { previous },
    stray: jitter(leg, folds + 10),
    sag: jitter(leg, folds + 20),
    runs_down: runs_down(leg),
  }
}

fn lane_of(leg: Int, folds: Folds) -> F64? {
  if not (0 <= leg < strand_count(folds)) { return none }
  (F64(strand_of(leg, folds)) + 0.5) / F64(strand_count(folds)) - 0.5
}

// The point that's `share` of the way along the leg, with x measured from the bundle's middle.
pub fn Leg.point_at(self, share: F64, proportions: Proportions) -> Point {
  from_top = if @runs_down { share } else { 1.0 - share }
  turn = proportions.turn_share
  if from_top < turn {
    point = @turning(@joined_above, 1.0 - from_top / turn, proportions)
    return Point(point.x, rail - point.y)
  }

  if from_top > 1.0 - turn {
    point = @turning(@joined_below, 1.0 - (1.0 - from_top) / turn, proportions)
    return Point(point.x, rail + drop + point.y)
  }

  down = (from_top - turn) / (1.0 - 2.0 * turn)
  slack = hump(down)
  Point(
    @lane * mix(proportions.neck, proportions.belly, slack) + @stray * proportions.stray * slack,
    rail + down * drop + @sag * proportions.sag * slack,
  )
}

// Two legs that join each curve through a quarter of an ellipse, and meet midway between their
// lanes. The result's y is how far it sticks out.
fn Leg.turning(self, joined: F64?, share: F64, proportions: Proportions) -> Point {
  other = joined else return Point(@lane * proportions.neck, share * proportions.turn_depth * 0.7)
  radius = (other - @lane) / 2.0 * proportions.neck
  roundness = min(1.0, 2.0 * proportions.turn_depth / proportions.neck)
  angle = share * pi / 2.0
  Point(
    @lane * proportions.neck + radius * (1.0 - angle.cos()),
    radius.abs() * roundness * angle.sin(),
  )
}
