// The state of painting: the tool, and the mark that's under way.
import widgets/dialog
import ./draft { Draft }
import ./geometry { Point }
import ./history
import ./progress { finished }
import ./recipe { Recipe }
import ./stroke { Brush, Dab, dabs_along }
import ./tool { Tool }
import ./trail { Trail, is_on_glass }
import ./typing
import ./workshop

pub var is_open = false
pub var tool = Tool.brush
pub var brush = Brush { hue: :gold, breadth: :medium, is_mirrored: false }

// Where the pointer last was, while a drag is under way.
var tip: Point? = none

// A stroke is kept here until it touches the glass, and then all of it goes into the recipe.
var lead_in: Trail? = none

// A shape shows as a fine stroke until its drag ends.
var outline: Trail? = none

pub live is_changing_fast = @tip is not none or history.is_repeating
pub live has_run_out = @lead_in?.has_run_out == true or @outline?.has_run_out == true
pub live draft = Draft(typing.spelling, typing.wanted, @brush, workshop.recipe.points_left())

live is_ready = @is_open and workshop.show.progress == finished
live shape = @outline?.shape()

// The drawing as it would be if the drag ended now.
pub live drawing = if @shape is some(shape) {
  workshop.recipe.plus(:shape(shape))
} else {
  workshop.recipe
}

// The drawing as it looks now.
pub live on_show = if @outline is some(outline) {
  workshop.recipe.plus(:stroke(outline.line))
} else if @draft.words is some(words) {
  Recipe { ..workshop.recipe, marks: workshop.recipe.marks + [:words(words)] }
} else {
  workshop.recipe
}

pub fn open() {
  history.forget_other_windows()
  @is_open = true
  @tool = :brush
  workshop.glide_to(finished)
}

pub fn close() {
  end_drag()
  typing.start_over()
  history.stop_repeating()
  @is_open = false
}

pub fn fold_away() {
  if not place_words() { return }
  close()
  workshop.gather()
}

pub fn pick(chosen: Brush) { @brush = chosen }

pub fn take_up(chosen: Tool) {
  if chosen == @tool or not place_words() { return }
  end_drag()
  @tool = chosen
}

// Returns false, and does nothing, if the words in the field are refused.
pub fn place_words() -> Bool {
  if @draft.refusal is not none { return false }
  if @draft.words is some(words) { end_drag_and_add_step(it => it.add(:words(words))) }
  typing.start_over()
  true
}

// This counts from where the words are, which isn't where they were wanted if that's by an edge.
pub fn lower_words(distance: F64) {
  from = (@draft.words?.center else typing.wanted).point()
  typing.move_to(Dab.near(Point(F64(typing.wanted.x), from.y + distance)))
}

// `point` is measured from the picture's top left corner.
pub fn press_on(point: Point) {
  if @tool != :remove {
    drag_over(point)
  } else if @is_ready and is_on_glass(point) {
    remove_at(point)
  }
}

pub fn drag_over(point: Point) {
  if not @is_ready { return }
  if @tip is some(from) {
    extend_drag(from, point)
    @tip = point
  } else {
    begin_drag(point)
  }
}

// A stroke or an outline may begin anywhere. Words wait for the pointer to be on the glass.
fn begin_drag(point: Point) {
  room = workshop.recipe.points_left()
  match @tool {
    :brush => lead_in_with(Trail(@brush, point, room))
    :shape => @outline = Trail(Brush { ..@brush, breadth: :fine }, point, room, is_outline: true)
    :words if is_on_glass(point) => typing.move_to(Dab.near(point))
    :words | :remove => return
  }

  @tip = point
}

fn extend_drag(from: Point, to: Point) {
  match @tool {
    :brush => extend_stroke(from, to)
    :shape => if edit @outline is some(outline) { outline.extend(to) }
    :words => typing.move_to(Dab.near(to))
    :remove => {}
  }
}

fn extend_stroke(from: Point, to: Point) {
  if @lead_in is some(trail) {
    var longer = copy trail
    longer.extend(to)
    lead_in_with(longer)
  } else {
    history.amend_step(it => {
      for dab in dabs_along(from, to) { it.extend_stroke(dab) }
    })
  }
}

fn lead_in_with(trail: Trail) {
  @lead_in = if trail.has_touched_glass { none } else { some(trail) }
  if trail.has_touched_glass { history.add_step(it => it.add(:stroke(trail.line))) }
}

pub fn end_drag() {
  closed = @shape
  @tip = none
  @lead_in = none
  @outline = none
  if closed is some(made) { history.add_step(it => it.add(:shape(made))) }
}

action remove_at(point: Point) {
  skip if running

  is_only_mark = workshop.recipe.marks is [only] and only.covers(point)
  if not is_only_mark or await may_remove_only_mark() {
    end_drag_and_add_step(it => it.remove_at(point))
  }
}

fn may_remove_only_mark() -> Bool {
  await dialog.confirm(
    "Remove this drawing's only mark?",
    accept: "Remove it",
    decline: "Keep it",
    is_destructive: true,
  )
}

pub fn toggle_plain() { end_drag_and_add_step(it => it.is_plain = not it.is_plain) }

pub action wipe() {
  skip if running

  if await may_wipe_drawing() { end_drag_and_add_step(it => it.marks.clear()) }
}

fn may_wipe_drawing() -> Bool {
  await dialog.confirm(
    "Wipe this drawing?",
    accept: "Wipe it",
    decline: "Keep it",
    is_destructive: true,
  )
}

pub fn undo(is_repeat: Bool) {
  end_drag()
  history.undo(is_repeat)
}

pub fn redo(is_repeat: Bool) {
  if not history.can_redo { return }
  end_drag()
  history.redo(is_repeat)
}

// A drag that's under way began earlier, so its mark has to come first.
fn end_drag_and_add_step(change: fn(edit Recipe)) {
  end_drag()
  history.add_step(change)
}
