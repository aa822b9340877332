import ./dough { Dough }

// Returns the designs that the show asked for meanwhile.
fn run(
  edit show: Show,
  seconds: Int,
  successor: Design? = :fish,
  pace: F64 = 1.0,
) -> ignorable List<Design> {
  var swaps = List<Design>()
  for _ in 0..seconds * 16 {
    if show.advance(0.0625, pace, successor) is some(design) { swaps.push(design) }
  }

  swaps
}

test "it pulls, admires, gathers and begins again" {
  var show = Show(true)
  run(edit show, 12)
  expect show.progress.is_near(4.0, 0.01)
  run(edit show, 21)
  expect show.progress == finished
  expect run(edit show, 6).is_empty() and show.progress.is_near(5.0, 0.1)
  expect run(edit show, 8) == [Design.fish]
  expect show.progress == 0.0 and show.hoist == 0.0 and show.is_playing
}

test "twice the pace takes half the time" {
  var show = Show(true)
  run(edit show, 6, pace: 2.0)
  expect show.progress.is_near(4.0, 0.01)
}

test "with no successor, it waits at each end" {
  var show = Show(true)
  run(edit show, 100, successor: none)
  expect show.progress == finished and not show.is_playing
  show.play()
  run(edit show, 100, successor: none)
  expect show.progress == 0.0 and not show.is_playing
  show.play()
  run(edit show, 5, successor: none)
  expect show.progress.is_near(2.0, 0.01)
}

test "after a pause it goes on the way it was going" {
  var show = Show(true)
  run(edit show, 39)
  show.pause()
  run(edit show, 60)
  show.play()
  run(edit show, 2)
  expect show.progress.is_near(3.0, 0.1)
}

test "with nothing left to gather, playing pulls" {
  var show = Show(false)
  show.gather()
  show.pause()
  show.play()
  run(edit show, 5, successor: none)
  expect show.progress.is_near(2.0, 0.01)
}

test "quick steps add up" {
  var show = Show(true)
  for _ in 0..4 { show.step_forward() }
  show.step_back()
  run(edit show, 20)
  expect show.progress == 3.0
}

test "noodles that are caught on their way out come back down" {
  var show = Show(false)
  show.make_way_for(:fireworks)
  expect show.advance(0.4, 1.0, none) is none and show.hoist == 0.5
  show.hold_at(-3.0)
  expect run(edit show, 5).is_empty() and show.hoist == 0.0 and show.progress == 0.0
}

type Press = play | pause | forward | back | gather | order | paint

test "whatever is pressed, the noodles move smoothly from frame to frame" (
  presses: List<(Press, u8)>,
) {
  var show = Show(true), dough = Dough(1.1)
  for (press, frames) in presses {
    var before = copy show
    match press {
      :play => show.play()
      :pause => show.pause()
      :forward => show.step_forward()
      :back => show.step_back()
      :gather => show.gather()
      :order => show.make_way_for(:fish)
      :paint => show.glide_to(finished)
    }

    for _ in 0..=Int(frames) {
      swayed = dough.sway(0.0)
      _ = show.advance(1.0 / 60.0, 3.0, :fish)
      dough.advance(1.0 / 60.0, before.progress, show.progress, show.is_playing)
      sway = dough.sway(0.0)

      // The quickest move is the start of the rush from the window to make way for another.
      expect 0.0 <= show.progress <= 10.0 and show.progress.is_near(before.progress, 0.41)
      expect show.hoist.is_near(before.hoist, 0.021)
      expect sway.swing.is_near(swayed.swing, 12.0) and sway.bow.is_near(swayed.bow, 12.0)

      // The tests of the noodles' line go up to this much sway.
      expect sway.swing.abs() <= 70.0 and sway.bow.abs() <= 70.0
      before = show
    }
  }
}
