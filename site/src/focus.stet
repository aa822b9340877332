// What has the focus when a key is pressed, and how it got there.
import browser

// The controls that have keys of their own. Each has its case's name as its id.
pub type Control = words | undo | redo | pace

// The control that was last clicked or tapped, until Tab is pressed or another one gets the focus.
var clicked: Element? = none

pub fn note_press(handle: EventHandle) {
  if control_at(handle) is some(control) { @clicked = control }
}

pub fn note_move(handle: EventHandle) {
  if control_at(handle) is some(control) and not control.is_same_node(@clicked) { @clicked = none }
}

pub fn note_key(event: KeyEvent) {
  if event.key == "Tab" { @clicked = none }
}

pub fn control_of(event: KeyEvent) -> Control? {
  Control.from_name(try target_of(event.handle)?.id)
}

// A button may have the focus only because it was clicked. `:focus-visible` can't tell, since a
// browser may turn that on at the first key after a click.
pub fn is_on_button_reached_by_keys(event: KeyEvent) -> Bool {
  target = target_of(event.handle) else return false
  target.matches("button") and not target.is_same_node(@clicked)
}

// A dialog or a toast only borrows the focus, so its controls don't count.
fn control_at(handle: EventHandle) -> Element? {
  target_of(handle)?.closest(":is(button, input):not(dialog *, .toasts *)")
}

fn target_of(handle: EventHandle) -> Element? { browser.event_of(handle)?.target?.as<Element>() }
