import ./brush { Brush }
import ./dab { Dab }
import ./stroke { Stroke }

const jade_brush = Brush { hue: :jade, breadth: :fine, is_mirrored: false }
const dot = Stroke { brush: jade_brush, dabs: [Dab { x: 100, y: 100 }] }
const painted = Recipe { design: :fish, seed: 3, marks: [:stroke(dot)] }

// Lets time pass with a drawing on show. Returns false if it's swapped for a new window.
fn survives(edit show: Show, frames: Int) -> Bool {
  for _ in 0..frames {
    if show.advance(0.1, 1.0, none) is not none { return false }
  }

  true
}

type Press = play | pause | forward | back | gather | melt

test "whatever has been pressed, a hint's advice about a drawing is true" (
  presses: List<(Press, u8)>,
) {
  var show = Show(false)
  for (press, frames) in presses {
    match press {
      :play => show.play()
      :pause => show.pause()
      :forward => show.step_forward()
      :back => show.step_back()
      :gather => show.gather()
      :melt => show.make_way_for(:fish)
    }

    if not survives(edit show, 1 + Int(frames) % 16) { return }
    advice = hint(painted, show, none).lower_ascii()
    if advice.contains("press play") {
      var played = copy show
      played.play()
      expect survives(edit played, 300) and played.progress == finished
    }

    if advice.contains("drag") {
      var dragged = copy show
      dragged.hold_at(finished)
      expect survives(edit dragged, 300) and dragged.hoist == 0.0
    }
  }
}

test "a tab's name is cut by characters, and only if it has more than 60" {
  expect shortened("♥Ë".repeat(30)) == "♥Ë".repeat(30)
  expect shortened("{"♥Ë".repeat(30)}A") == "{"♥Ë".repeat(29)}♥…"
}
