// The order of the performance: pull, admire, gather, and hoist the noodles away for the next pair.
import ./design { Design }
import ./progress { finished, next_rest, previous_rest }

// These are in folds a second, at the ordinary pace.
const pulling_speed = 0.4
const gathering_speed = 1.0
const slowest_glide = 1.3

const hoisting_seconds = 0.8
const waiting_seconds = 2.0
const admiring_seconds = 7.0

type Phase =
  // The two noodles hang for a moment before the first pull.
  | waiting(seconds_left: F64)
  | pulling
  | admiring(seconds_left: F64)
  | gathering
  | leaving(next: Design)
  // A move that someone asked for, which goes on while the show is paused.
  | gliding(to: F64)

pub type Show {
  pub readonly progress: F64 = 0.0,
  // This is 0 while the noodles hang in the window, and 1 when they're hoisted out of sight.
  pub readonly hoist: F64 = 0.0,
  pub readonly is_playing: Bool,
  phase: Phase = :waiting(waiting_seconds),
}

pub fn Show.new(is_playing: Bool) -> Show { Show { is_playing } }

// The design that these noodles are making way for, if they are.
pub fn Show.upcoming(self) -> Design? {
  if @phase is :leaving(next) { next } else { none }
}

pub fn Show.pause(edit self) {
  claim @upcoming() == old @upcoming()

  @is_playing = false
}

pub fn Show.play(edit self) {
  claim @upcoming() == old @upcoming()

  @is_playing = true
  if @phase is :leaving(_) or (@phase is :gathering and @progress > 0.0) { return }
  @phase = if @progress == finished { :gathering } else { :pulling }
}

// Puts the folding where a hand has dragged it.
pub fn Show.hold_at(edit self, progress: F64) {
  @progress = progress.clamp(0.0, finished)
  @glide_to(@progress)
}

pub fn Show.glide_to(edit self, progress: F64) {
  // Painting begins with a glide, which has to call off a swap that's under way.
  claim @upcoming() is none

  @is_playing = false
  @phase = :gliding(progress)
}

pub fn Show.step_forward(edit self) { @glide_to(next_rest(@destination())) }

pub fn Show.step_back(edit self) { @glide_to(previous_rest(@destination())) }

// Steps count from where a glide will end, so that two quick presses make two folds.
fn Show.destination(self) -> F64 {
  if @phase is :gliding(to) { to } else { @progress }
}

pub fn Show.gather(edit self) {
  claim @upcoming() is none

  @is_playing = true
  @phase = :gathering
}

pub fn Show.make_way_for(edit self, design: Design) {
  @is_playing = true
  @phase = :leaving(design)
}

// Lets time pass. Returns a design when it's time to swap the noodles for new ones. With no
// `successor`, the show stops at the finished window and again at the two noodles.
pub fn Show.advance(edit self, seconds: F64, pace: F64, successor: Design?) -> Design? {
  // Noodles are swapped only once they've been gathered into two and hoisted away.
  claim if result is not none { @progress == 0.0 and @hoist == 1.0 }

  // With no successor, only `make_way_for` sends them off.
  claim if successor is none and old @upcoming() is none { result is none and @upcoming() is none }

  if @phase is :leaving(next) {
    return if @is_playing and @leave(seconds) { next } else { none }
  }

  @hoist = max(0.0, @hoist - seconds / hoisting_seconds)
  if @phase is :gliding(to) {
    @progress = glided(@progress, to, seconds)
  } else if @is_playing and @hoist == 0.0 {
    @perform(seconds * pace, successor)
  }

  none
}

fn Show.perform(edit self, seconds: F64, successor: Design?) {
  match @phase {
    :waiting(left) => @phase = if left > seconds { :waiting(left - seconds) } else { :pulling }
    :admiring(left) => @phase = if left > seconds { :admiring(left - seconds) } else { :gathering }
    :pulling => {
      @progress = min(finished, @progress + pulling_speed * seconds)
      if @progress < finished { return }
      if successor is none { @hold_at(finished) } else { @phase = :admiring(admiring_seconds) }
    }
    :gathering => {
      @progress = max(0.0, @progress - gathering_speed * seconds)
      if @progress > 0.0 { return }
      if successor is some(design) { @make_way_for(design) } else { @hold_at(0.0) }
    }
    :leaving(_) | :gliding(_) => {}
  }
}

// Returns true once the noodles are out of sight.
fn Show.leave(edit self, seconds: F64) -> Bool {
  @progress = glided(@progress, 0.0, 1.5 * seconds)
  if @progress != 0.0 { return false }
  @hoist = min(1.0, @hoist + seconds / hoisting_seconds)
  if @hoist != 1.0 { return false }
  @phase = :waiting(waiting_seconds)
  true
}

// A glide is quick while it has far to go.
fn glided(from: F64, to: F64, seconds: F64) -> F64 {
  step = seconds * max(slowest_glide, 1.6 * (to - from).abs())
  if from < to { min(to, from + step) } else { max(to, from - step) }
}
