// A drag with Brush: its trail, and the recipe that it's painting on.
import ./brush { Brush }
import ./geometry { Point }
import ./recipe { Recipe }
import ./trail { Trail }

pub type Brushing { pub readonly under: Recipe, pub readonly trail: Trail }
  // The brush stops only when the drawing has no more room.
  claim @trail.room == 4000 - @under.point_count()
  claim if @trail.has_run_out { @trail.line.dabs.size >= @trail.room }

pub fn Brushing.new(brush: Brush, start: Point, under: Recipe) -> Brushing {
  Brushing { under, trail: Trail(brush, start, under.points_left()) }
}

pub fn Brushing.extend(edit self, to: Point) {
  // No paint is lost.
  claim @under == old @under and @trail.line.brush == old @trail.line.brush
  claim (old @trail.line.dabs).is_prefix_of(@trail.line.dabs)
  claim if old @trail.has_touched_glass { @trail.has_touched_glass }

  for stop in @trail.stops_toward(to) { @trail.step(stop) }
}

// The recipe with the stroke so far, or none until that has touched the glass.
pub fn Brushing.painted(self) -> Recipe? {
  claim (result is not none) == @trail.has_touched_glass

  // All of the stroke goes on top of the marks that were there, unless they left it no points.
  claim if result is some(recipe) {
    if @under.point_count() < 4000 {
      recipe.marks == @under.marks + [:stroke(@trail.line)] and recipe.point_count() <= 4000
    } else {
      recipe == @under
    }
  }

  if @trail.has_touched_glass { @under.plus(:stroke(@trail.line)) } else { none }
}
