// The keyboard's shortcuts.
import widgets/shortcuts { Command, Listener }
import ./progress { finished }
import ./studio
import ./workshop

pub type Shortcut = play | fold | unfold | noodles | window | undo | redo | put_brush_down

pub const show_commands: List<Command<Shortcut>> = [
  Command { id: Shortcut.play, label: "Play or pause", keys: "p" },
  Command { id: Shortcut.fold, label: "Make a fold", keys: "right" },
  Command { id: Shortcut.unfold, label: "Undo a fold", keys: "left" },
  Command { id: Shortcut.noodles, label: "Back to two noodles", keys: "home" },
  Command { id: Shortcut.window, label: "On to the window", keys: "end" },
]

pub const paint_commands: List<Command<Shortcut>> = [
  Command { id: Shortcut.undo, label: "Undo a stroke", keys: "mod+z" },
  Command { id: Shortcut.redo, label: "Redo a stroke", keys: "mod+shift+z" },
  Command { id: Shortcut.put_brush_down, label: "Put the brush down", keys: "escape" },
]

var listener = Listener()

pub fn press(event: KeyEvent) {
  commands = if studio.is_open { paint_commands } else { show_commands }
  shortcut = @listener.press(event, commands) else return
  match shortcut {
    :play => workshop.play_or_pause()
    :fold => workshop.step_forward()
    :unfold => workshop.step_back()
    :noodles => workshop.glide_to(0.0)
    :window => workshop.glide_to(finished)
    :undo => studio.take_back(event.repeat)
    :redo => studio.put_back(event.repeat)
    :put_brush_down => studio.close()
  }
}
