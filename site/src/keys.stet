// Who gets each key, and why. Every key comes here, unless a dialog is open, which keeps them all.
import widgets/shortcuts { Command, Listener }
import ./focus
import ./history
import ./placing
import ./progress { finished }
import ./studio
import ./typing
import ./workshop

pub type KeyAction =
  | play
  | fold
  | unfold
  | noodles
  | window
  | undo
  | redo
  | drop_words_or_close
  | place_words
  | raise_words
  | lower_words
  // The key does nothing, and the browser doesn't get it either.
  | ignore

pub const show_commands: List<Command<KeyAction>> = [
  Command { id: KeyAction.play, label: "Play or pause", keys: "p" },
  Command { id: KeyAction.fold, label: "Make a fold", keys: "right" },
  Command { id: KeyAction.unfold, label: "Undo a fold", keys: "left" },
  Command { id: KeyAction.noodles, label: "Back to two noodles", keys: "home" },
  Command { id: KeyAction.window, label: "On to the window", keys: "end" },
]

pub const paint_commands: List<Command<KeyAction>> = [
  Command { id: KeyAction.undo, label: "Undo a stroke or other step", keys: "mod+z" },
  Command { id: KeyAction.redo, label: "Redo a stroke or other step", keys: "mod+shift+z" },
  Command {
    id: KeyAction.drop_words_or_close,
    label: "Drop unplaced words, or close the paintbox",
    keys: "escape",
  },
]

const arrow_step = 16.0

var listener = Listener()

// These are decided as a key goes down, and last while it's held. So a held Enter doesn't go on to
// press a clicked button, and Undo's keys don't go on from the field's text to the drawing.
var is_enter_for_words = false
var is_editing_text = false

pub fn press(event: KeyEvent) {
  if not event.repeat {
    if event.key == "Enter" { @is_enter_for_words = words_want_enter(event) }
    @is_editing_text = text_wants_keys(event)
  }

  chosen = action_for(event) else return
  event.prevent_default()
  perform(chosen, event.repeat)
}

// Someone who has typed words means Enter for them, unless they went to a button by keys.
fn words_want_enter(event: KeyEvent) -> Bool {
  not typing.text.is_empty() and not focus.is_on_button_reached_by_keys(event)
}

// An empty field leaves Undo's keys to the drawing, and Redo's too if it has any use for them.
fn text_wants_keys(event: KeyEvent) -> Bool {
  event.in_text_field and (not typing.text.is_empty() or (event.shift and not history.can_redo))
}

// A key goes to the first of these that wants it. None means that it's left to the browser.
fn action_for(event: KeyEvent) -> KeyAction? {
  // Words that have been typed.
  if event.key == "Enter" and @is_enter_for_words {
    return if event.repeat { :ignore } else { :place_words }
  }

  // The control that has the focus.
  match (focus.control_of(event), event.key) {
    (some(:words), "Enter") if not (event.ctrl or event.alt or event.meta) => return :place_words
    (some(:words), "ArrowUp") if not event.shift => return :raise_words
    (some(:words), "ArrowDown") if not event.shift => return :lower_words

    // The browser would make a click of these, which can't say that Enter is being held.
    (some(:undo), "Enter") if not event.shift => return :undo
    (some(:redo), "Enter") if not event.shift => return :redo
    (some(:pace), key) if moves_a_slider(key) => return none
    else => {}
  }

  // The text in the field, which leaves Escape free.
  if @is_editing_text and not @listener.is_free_in_field(event) { return none }

  // The shortcuts. The field has had its turn, so the listener needn't hold any keys back for it.
  commands = if studio.is_open { paint_commands } else { show_commands }
  @listener.press(KeyEvent { ..event, in_text_field: false }, commands)
}

fn moves_a_slider(key: Str) -> Bool { key.starts_with("Arrow") or key == "Home" or key == "End" }

fn perform(chosen: KeyAction, is_repeat: Bool) {
  match chosen {
    :play => workshop.play_or_pause()
    :fold => workshop.step_forward()
    :unfold => workshop.step_back()
    :noodles => workshop.glide_to(0.0)
    :window => workshop.glide_to(finished)
    :undo => studio.undo(is_repeat: is_repeat)
    :redo => studio.redo(is_repeat: is_repeat)
    :drop_words_or_close => if typing.text.is_empty() {
      studio.close()
    } else {
      typing.start_over()
    }
    :place_words => _ = placing.place_words()
    :raise_words => placing.lower_words(-arrow_step)
    :lower_words => placing.lower_words(arrow_step)
    :ignore => {}
  }
}
