// Says in words what the canvas shows.
import ./folding { Folds, strand_count }
import ./name { name_from }
import ./progress { finished, folds_made }
import ./recipe { Recipe }
import ./shape { fewest_corners }
import ./show { Show }
import ./tool { Tool }
import ./words { points_per_letter }

const page_name = "The Noodle Window"
const longest_tab_name = 60

pub fn strands_in_all(folds: Folds) -> Text { (2 * strand_count(folds)).with_commas() }

// The title is kept back until the window is finished.
pub fn caption(progress: F64, title: Str) -> Text {
  folds = folds_made(progress)
  strands = "{strands_in_all(folds)} strands"
  if folds == 0 { return "Two noodles of glass" }
  if progress == finished { return "{title}, in {strands}" }
  "{folds.with_noun("fold", "folds")}, {strands}"
}

// What a screen reader says of the canvas.
pub fn description(progress: F64, recipe: Recipe) -> Text {
  spec visible = caption(progress, recipe.title())
  claim if progress == finished and name_from(recipe.marks) is some(name) {
    result == "{visible}. It says: {name}"
  } else {
    result == visible
  }

  seen = caption(progress, recipe.title())
  name = name_on_show(progress, recipe) else return seen
  "{seen}. It says: {name}"
}

pub fn tab_title(progress: F64, recipe: Recipe) -> Text {
  claim if progress == finished and name_from(recipe.marks) is some(name) {
    if name.char_count() > 60 {
      result == "{name.first_chars(59)}… - The Noodle Window"
    } else {
      result == "{name} - The Noodle Window"
    }
  } else {
    result == "The Noodle Window"
  }

  name = name_on_show(progress, recipe) else return page_name
  "{shortened(name)} - {page_name}"
}

// Until the window is finished, neither text tells one drawing from another.
pub proof fn gives_nothing_away(progress: F64, one: Recipe, other: Recipe) {
  require progress != finished
  claim tab_title(progress, one) == tab_title(progress, other)
  claim description(progress, one) == description(progress, other)
}

// Placed words stay a surprise until the window is finished.
fn name_on_show(progress: F64, recipe: Recipe) -> Text? {
  if progress == finished { name_from(recipe.marks) } else { none }
}

fn shortened(name: Str) -> Text {
  if name.char_count() <= longest_tab_name { return name }
  "{name.first_chars(longest_tab_name - 1)}…"
}

// There's a tool in hand while the paintbox is open. A drag that's off the glass can run out of
// points before the recipe has any of them.
pub fn hint(recipe: Recipe, show: Show, in_hand: Tool?, has_run_out: Bool = false) -> Text {
  if in_hand is some(tool) {
    if show.progress < finished { return "Lining up the strands…" }
    if has_run_out or recipe.points_left() < points_needed(tool) {
      return "The glass can't hold any more paint. Undo, remove or wipe to make room."
    }

    return tool.advice
  }

  if recipe.is_painted() and show.upcoming() is not none {
    return "This drawing is being melted down. Drag to the right to keep it."
  }

  if recipe.is_painted() and show.progress == 0.0 {
    return "A drawing is hidden in these. Press play, or drag to the right, to pull it out."
  }

  "Drag right to fold, and left to unfold."
}

table points_needed(tool: Tool) -> Int {
  :brush  => 1
  :shape  => fewest_corners
  :words  => points_per_letter
  :remove => 0
}
