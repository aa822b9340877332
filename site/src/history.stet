// Every change that the paintbox makes to the recipe comes through here, so that it can be undone.
import extra/undo { History }
import ./recipe { Recipe }
import ./workshop

var steps = History<Recipe>.new(max_steps: 100)

// The steps are only good for the window that they led up to.
var last_painted: Recipe? = none

// Whether the latest change came from a key that was being held down.
pub var is_repeating = false

pub live can_undo = @steps.can_undo()
pub live can_redo = @steps.can_redo()

pub fn forget_other_windows() {
  if @last_painted != workshop.recipe { @steps.clear() }
}

pub fn stop_repeating() { @is_repeating = false }

// Makes a change that can be undone, and ends what could be redone. No change is no step.
pub fn add_step(change: fn(edit Recipe)) {
  before = workshop.recipe
  apply(change)
  if workshop.recipe != before { @steps.record(before) }
}

// Makes a change that will be undone together with the latest step.
pub fn amend_step(change: fn(edit Recipe)) { apply(change) }

pub fn undo(is_repeat: Bool) { apply(it => _ = @steps.undo(edit it), is_repeat: is_repeat) }

pub fn redo(is_repeat: Bool) { apply(it => _ = @steps.redo(edit it), is_repeat: is_repeat) }

fn apply(change: fn(edit Recipe), is_repeat: Bool = false) {
  workshop.repaint(change)
  @last_painted = workshop.recipe
  @is_repeating = is_repeat
}

// Whatever steps a history holds, redoing the one that was just undone gives back the same recipe.
pub proof fn redo_restores(history: History<Recipe>, recipe: Recipe) {
  require history.can_undo()
  claim undone_and_redone(history, recipe) == recipe
}

fn undone_and_redone(history: History<Recipe>, recipe: Recipe) -> Recipe {
  var stepped = copy history, shown = copy recipe
  stepped.undo(edit shown)
  stepped.redo(edit shown)
  shown
}
