// The page's state: which window is on show, and how far its folding has got.
import ./design { Design, design_after }
import ./dough { Dough }
import ./question { may }
import ./recipe { Recipe }
import ./show { Show }

pub var recipe = fresh_recipe(:lanterns)
pub var show = Show(not Window.matches_media("(prefers-reduced-motion: reduce)"))
pub var pace = 1.0
var doughs = [Dough(0.9), Dough(1.1)]

pub live sways = (@doughs[0].sway(@show.progress), @doughs[1].sway(@show.progress))

fn fresh_recipe(design: Design) -> Recipe { Recipe { design, seed: u16(Random.below(65536)) } }

pub fn advance(seconds: F64) {
  // The show never moves on from someone's drawing by itself.
  claim before Show.advance(_, _, _, next) { next is none or Recipe.is_painted returned false }
  claim before fresh_recipe(design) { Show.advance returned some(design) }

  before = @show.progress
  successor = if @recipe.is_painted() { none } else { some(design_after(@recipe.design)) }
  if @show.advance(seconds, @pace, successor) is some(design) { @recipe = fresh_recipe(design) }

  for edit dough in @doughs {
    dough.advance(seconds, before, @show.progress, @show.is_playing)
  }
}

pub fn play_or_pause() {
  if @show.is_playing { @show.pause() } else { @show.play() }
}

pub fn hold_at(progress: F64) { @show.hold_at(progress) }

pub fn glide_to(progress: F64) { @show.glide_to(progress) }

pub fn step_forward() { @show.step_forward() }

pub fn step_back() { @show.step_back() }

pub fn set_pace(to: F64) { @pace = to }

pub fn gather() { @show.gather() }

pub fn repaint(change: fn(edit Recipe)) { change(edit @recipe) }

// A friend's drawing arrives as two noodles, and waits to be pulled.
pub fn receive(sent: Recipe) {
  @recipe = sent
  @show = Show(false)
}

pub action order(design: Design) {
  skip if running

  if not @recipe.is_painted() or await may(:melt) { @show.make_way_for(design) }
}
