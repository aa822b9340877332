// The keyboard's shortcuts.
import widgets/shortcuts { Command, Listener }
import ./focus
import ./history
import ./placing
import ./progress { finished }
import ./studio
import ./typing
import ./workshop

pub type Shortcut = play | fold | unfold | noodles | window | undo | redo | put_brush_down

pub const show_commands: List<Command<Shortcut>> = [
  Command { id: Shortcut.play, label: "Play or pause", keys: "p" },
  Command { id: Shortcut.fold, label: "Make a fold", keys: "right" },
  Command { id: Shortcut.unfold, label: "Undo a fold", keys: "left" },
  Command { id: Shortcut.noodles, label: "Back to two noodles", keys: "home" },
  Command { id: Shortcut.window, label: "On to the window", keys: "end" },
]

pub const paint_commands: List<Command<Shortcut>> = [
  Command { id: Shortcut.undo, label: "Undo a stroke or other step", keys: "mod+z" },
  Command { id: Shortcut.redo, label: "Redo a stroke or other step", keys: "mod+shift+z" },
  Command {
    id: Shortcut.put_brush_down,
    label: "Drop unplaced words, or close the paintbox",
    keys: "escape",
  },
]

var listener = Listener()

// This is decided as a key goes down, so that holding Undo's keys stops when the field is empty.
var is_editing_text = false

// An empty field leaves Undo's keys to the drawing, and Redo's too if it has any use for them.
fn edits_text(event: KeyEvent) -> Bool {
  event.in_text_field and (not typing.text.is_empty() or (event.shift and not history.can_redo))
}

// This is decided as Enter goes down too, so that its repeats don't press a clicked button.
var is_placing_words = false

pub fn is_for_words(enter: KeyEvent) -> Bool {
  if enter.repeat { return @is_placing_words }
  not typing.text.is_empty() and not focus.is_on_button_reached_by_keys(enter)
}

fn press_enter(event: KeyEvent) {
  @is_placing_words = is_for_words(event)
  if not @is_placing_words { return }
  event.prevent_default()
  if not event.repeat { _ = placing.place_words() }
}

pub fn press(event: KeyEvent) {
  if event.key == "Tab" { focus.forget_click() }
  if event.key == "Enter" { press_enter(event) }
  if not event.repeat { @is_editing_text = edits_text(event) }
  key = KeyEvent { ..event, in_text_field: @is_editing_text }
  commands = if studio.is_open { paint_commands } else { show_commands }
  shortcut = @listener.press(key, commands) else return
  match shortcut {
    :play => workshop.play_or_pause()
    :fold => workshop.step_forward()
    :unfold => workshop.step_back()
    :noodles => workshop.glide_to(0.0)
    :window => workshop.glide_to(finished)
    :undo => studio.undo(event.repeat)
    :redo => studio.redo(event.repeat)
    :put_brush_down => if typing.text.is_empty() { studio.close() } else { typing.start_over() }
  }
}
