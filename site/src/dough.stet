// The springiness of the dough. It lags behind a pull, swings past, and comes to rest exactly where
// it would have been with no springiness at all.
import ./bundle { drop, rail }
import ./geometry { Point, hump }
import ./progress { settling }

// How far a noodle is bent from its pose, at its lower end and at its middle.
pub data Sway { swing: F64 = 0.0, bow: F64 = 0.0 }

// This depends only on where the point is, so neighbors stay neighbors.
pub fn Sway.applied(self, point: Point) -> Point {
  down = (point.y - rail) / drop
  Point(
    point.x + @swing * down * (0.4 + 0.6 * down) + @bow * hump(down) * (1.3 - 1.6 * down),
    point.y,
  )
}

type Spring { stiffness: F64, offset: F64 = 0.0, speed: F64 = 0.0 }

const friction = 3.0
const farthest = 70.0

fn Spring.advance(edit self, seconds: F64, toward: F64) {
  @speed += ((toward - @offset) * @stiffness - @speed * friction) * seconds
  @offset = (@offset + @speed * seconds).clamp(-farthest, farthest)
  if toward == 0.0 and @offset.abs() < 0.2 and @speed.abs() < 0.8 {
    @offset = 0.0
    @speed = 0.0
  }
}

pub type Dough { swing: Spring, bow: Spring, clock: F64 }

// Two noodles with different `firmness` don't swing in step.
pub fn Dough.new(firmness: F64) -> Dough {
  Dough {
    swing: Spring { stiffness: 16.0 * firmness },
    bow: Spring { stiffness: 52.0 * firmness },
    clock: 5.0 * firmness,
  }
}

// The springs would be unstable with longer steps.
const longest_step = 0.01

// Lets time pass, in which the folding went from `before` to `after`.
pub fn Dough.advance(edit self, seconds: F64, before: F64, after: F64, has_breeze: Bool) {
  if seconds <= 0.0 { return }
  outward_speed = (hump(after - after.floor()) - hump(before - before.floor())) / seconds
  lag = (-14.0 * outward_speed).clamp(-45.0, 45.0)
  breeze = if has_breeze { 26.0 } else { 0.0 }

  steps = (seconds / longest_step).ceil()
  for _ in 0..steps.to_int_clamped() {
    @clock += seconds / steps
    @swing.advance(seconds / steps, lag + breeze * (2.1 * @clock).sin())
    @bow.advance(seconds / steps, 0.7 * lag + 0.6 * breeze * (2.1 * @clock + 1.7).sin())
  }
}

// The finished window is rigid.
pub fn Dough.sway(self, progress: F64) -> Sway {
  softness = 1.0 - settling(progress)
  Sway { swing: @swing.offset * softness, bow: @bow.offset * softness }
}
