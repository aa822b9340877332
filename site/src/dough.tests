import ./progress { finished }

test "however it's shaken, the dough comes exactly to rest" (moves: List<(u8, u8, Bool)>) {
  var dough = Dough(1.0), progress = 0.0
  for (ms, to, has_breeze) in moves {
    dough.advance(F64(ms) / 1000.0, progress, F64(to) / 25.5, has_breeze)
    progress = F64(to) / 25.5
    expect dough.sway(finished) == Sway {}
  }

  dough.advance(6.0, progress, progress, false)
  expect dough.sway(0.0) == Sway {}
}

test "the lower end lags behind a pull, and then swings past" {
  var dough = Dough(1.0)
  dough.advance(0.3, 0.0, 0.4, false)
  expect dough.sway(0.4).swing < -10.0
  dough.advance(0.9, 0.4, 0.4, false)
  expect dough.sway(0.4).swing > 2.0
}

test "a sway dies away smoothly as the strands settle" {
  var dough = Dough(1.0)
  dough.advance(0.3, 0.0, 0.4, false)
  for step in 0..1000 {
    (before, after) = (dough.sway(F64(step) / 100.0), dough.sway(F64(step + 1) / 100.0))
    expect before.swing.is_near(after.swing, 1.1) and before.bow.is_near(after.bow, 1.1)
  }
}
