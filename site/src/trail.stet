// The dabs that follow a pointer from its press, which may be far off the glass. Strokes and
// outlines both follow it this way.
import ./brush { Brush }
import ./dab { Dab, limit_crossings }
import ./edges { is_on_glass, touches_glass }
import ./geometry { Point }
import ./stroke { Stroke }

pub type Trail {
  // Where the pointer really was, since a dab can't be as far out as that.
  pub readonly tip: Point,
  pub readonly line: Stroke,
  // How many points the drawing had left at the press.
  pub readonly room: Int,
  pub readonly has_touched_glass: Bool,
  pub readonly has_run_out: Bool = false,
}
  claim @line.dabs.size <= max(1, @room)

pub fn Trail.new(brush: Brush, start: Point, room: Int) -> Trail {
  line = Stroke { brush, dabs: [Dab.near(start)] }
  Trail { tip: start, line, room, has_touched_glass: is_on_glass(start) }
}

// Follows a straight move of the pointer, and returns the dabs that it adds.
pub fn Trail.extend(edit self, to: Point) -> ignorable List<Dab> {
  // No paint is lost, and it runs out only when it has used all its room.
  claim @room == old @room and @line.dabs == old @line.dabs + result
  claim if @has_run_out { old @has_run_out or @line.dabs.size >= @room }

  known = @line.dabs.size
  for stop in @stops_toward(to) { @step(stop) }
  @line.dabs[known..]
}

// Where it has to step to, in order, to follow a straight move of the pointer.
pub fn Trail.stops_toward(self, to: Point) -> List<Point> { limit_crossings(@tip, to) + [to] }

// Leaves `reserved` points of its room unused. Once its points have run out, a trail stays where it
// stopped.
pub fn Trail.step(edit self, to: Point, reserved: Size = 0) {
  // No paint is lost.
  claim @room == old @room and @line.brush == old @line.brush
  claim (old @line.dabs).is_prefix_of(@line.dabs)
  claim if old @has_touched_glass { @has_touched_glass }

  // It runs out only for want of room. Until then, a dab that's far enough from the last one goes
  // on the end.
  spec last = old @line.dabs[@line.dabs.size - 1]
  claim if @has_run_out {
    @line == old @line and (old @has_run_out or @line.dabs.size + reserved >= @room)
  } else {
    not old @has_run_out
      and @line.dabs.size + reserved <= @room
      and (last.point().distance_to(Dab.near(to).point()) < 8.0
        or @line.dabs == old @line.dabs + [Dab.near(to)])
  }

  dab = Dab.near(to)
  needed = @line.dabs.size + Int(@line.would_add(dab)) + reserved
  if needed > @room { @has_run_out = true }
  if @has_run_out { return }

  if touches_glass(@tip, to) { @has_touched_glass = true }
  @tip = to
  @line.extend(dab)
}
