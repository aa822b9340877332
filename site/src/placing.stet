// Takes the words that are in the field to the glass, and then into the recipe.
import ./dab { Dab }
import ./draft { Draft }
import ./dragging
import ./geometry { Point }
import ./palette
import ./typing
import ./workshop

pub live draft = Draft(typing.spelling, typing.wanted, palette.brush, workshop.recipe.points_left())

// Returns false, and does nothing, if the words in the field are refused.
pub fn place_words() -> Bool {
  if @draft.refusal is not none { return false }
  if @draft.words is some(words) { dragging.end_and_add_step(it => it.add(:words(words))) }
  typing.start_over()
  true
}

// This counts from where the words are, which isn't where they were wanted if that's by an edge.
pub fn lower_words(distance: F64) {
  from = (@draft.words?.center else typing.wanted).point()
  typing.move_to(Dab.near(Point(F64(typing.wanted.x), from.y + distance)))
}
