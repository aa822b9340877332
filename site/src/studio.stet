// The state of painting: the brush, the stroke that's under way, and what can be undone or redone.
import extra/undo { History }
import widgets/dialog
import ./bundle { drop, rail }
import ./geometry { Point }
import ./picture { width }
import ./progress { finished }
import ./recipe { Recipe }
import ./stroke { Brush, Dab, dabs_along }
import ./workshop

pub var is_open = false
pub var brush = Brush { hue: :gold, breadth: :medium, is_mirrored: false }
var history = History<Recipe>.new(max_steps: 100)

// Where the brush last was, while a stroke is under way.
var tip: Point? = none

// The history is only good for the window that it led up to.
var last_painted: Recipe? = none

// Whether the latest change came from a key that was being held down.
var is_repeating = false

pub live is_changing_fast = @tip is not none or @is_repeating
pub live can_undo = @history.can_undo()
pub live can_redo = @history.can_redo()

pub fn open() {
  if @last_painted != workshop.recipe { @history.clear() }
  @is_open = true
  workshop.glide_to(finished)
}

pub fn close() {
  end_stroke()
  @is_repeating = false
  @is_open = false
}

pub fn fold_away() {
  close()
  workshop.gather()
}

pub fn pick(chosen: Brush) { @brush = chosen }

// `point` is measured from the picture's top left corner. A stroke begins once the brush is on the
// finished glass, and may then wander off it.
pub fn brush_over(point: Point) {
  if not @is_open or workshop.show.progress != finished { return }
  if @tip is some(from) {
    revise(it => {
      for dab in dabs_along(from, point) { it.extend_stroke(dab) }
    })

    @tip = point
  } else if 0.0 <= point.x <= F64(width) and rail <= point.y <= rail + drop {
    take_step(it => it.begin_stroke(@brush, Dab.near(point)))
    @tip = point
  }
}

pub fn end_stroke() { @tip = none }

pub fn toggle_plain() { take_step(it => it.is_plain = not it.is_plain) }

pub action wipe() {
  skip if running

  if await may_wipe_drawing() { take_step(it => it.marks.clear()) }
}

fn may_wipe_drawing() -> Bool {
  await dialog.confirm(
    "Wipe this drawing?",
    accept: "Wipe it",
    decline: "Keep it",
    is_destructive: true,
  )
}

pub fn take_back(is_repeat: Bool) {
  end_stroke()
  revise(it => _ = @history.undo(edit it), is_repeat: is_repeat)
}

pub fn put_back(is_repeat: Bool) {
  if not @can_redo { return }
  end_stroke()
  revise(it => _ = @history.redo(edit it), is_repeat: is_repeat)
}

// Makes a change that can be undone, and ends what could be redone.
fn take_step(change: fn(edit Recipe)) {
  end_stroke()
  before = workshop.recipe
  revise(change)
  if workshop.recipe != before { @history.record(before) }
}

fn revise(change: fn(edit Recipe), is_repeat: Bool = false) {
  var recipe = workshop.recipe
  change(edit recipe)
  workshop.repaint(recipe)
  @last_painted = recipe
  @is_repeating = is_repeat
}

// Whatever steps a history holds, redoing the one that was just undone gives back the same recipe.
pub proof fn redo_restores(history: History<Recipe>, recipe: Recipe) {
  require history.can_undo()
  claim undone_and_redone(history, recipe) == recipe
}

fn undone_and_redone(history: History<Recipe>, recipe: Recipe) -> Recipe {
  var steps = copy history, shown = copy recipe
  steps.undo(edit shown)
  steps.redo(edit shown)
  shown
}
