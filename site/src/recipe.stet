// All that's needed to make a window again: its design, and whatever has been painted on it.
import ./design { Design }
import ./picture { Picture }
import ./stroke { Brush, Dab, Stroke }

// A drawing has to fit in a link.
pub const max_dabs = 4000
const dab_spacing = 8.0

pub data Recipe {
  design: Design,
  seed: u16,
  // Plain glass takes the design's place, under the strokes.
  is_plain: Bool = false,
  strokes: List<Stroke> = [],
}

pub fn Recipe.is_painted(self) -> Bool {
  claim result == (@dab_count() > 0)

  not @strokes.is_empty()
}

fn Recipe.background(self) -> Design {
  if @is_plain { :plain } else { @design }
}

pub fn Recipe.title(self) -> Text {
  if @is_painted() { "A hand-painted window" } else { @background().title }
}

pub fn Recipe.dab_count(self) -> Int { @strokes.sum(stroke => stroke.dabs.size) }

pub fn Recipe.is_full(self) -> Bool { @dab_count() >= max_dabs }

pub fn Recipe.begin_stroke(edit self, brush: Brush, dab: Dab) {
  claim @dab_count() <= max(max_dabs, old @dab_count())
  claim (old @strokes).is_prefix_of(@strokes)
  claim if old @dab_count() < 4000 {
    @strokes.size == old @strokes.size + 1 and @dab_count() == old @dab_count() + 1
  }

  claim if old @dab_count() < 4000 { @strokes.last() == Stroke { brush, dabs: [dab] } }

  if not @is_full() { @strokes.push(Stroke { brush, dabs: [dab] }) }
}

pub fn Recipe.extend_stroke(edit self, dab: Dab) {
  claim @dab_count() <= max(max_dabs, old @dab_count())

  // No paint is lost.
  claim @strokes.size == old @strokes.size
  claim every i, stroke in old @strokes {
    @strokes[i].brush == stroke.brush and stroke.dabs.is_prefix_of(@strokes[i].dabs)
  }

  // While there's room, a dab that's far enough from the last one goes on the end of its stroke.
  claim if (old @strokes).last() is some(stroke) and old @dab_count() < 4000 {
    stroke.dabs[stroke.dabs.size - 1].point().distance_to(dab.point()) < 8.0
      or @strokes[@strokes.size - 1].dabs == stroke.dabs + [dab]
  }

  latest = @strokes.last()?.dabs.last() else return
  if @is_full() or latest.point().distance_to(dab.point()) < dab_spacing { return }
  @strokes[@strokes.size - 1].dabs.push(dab)
}

pub fn Recipe.picture(self) -> Picture {
  var picture = @background().picture(@seed)
  for stroke in @strokes { stroke.paint(edit picture) }
  picture
}

// Makes the same pictures as `Recipe.picture`, but remembers what's under the last stroke, so that
// it can keep up with a brush.
pub type Easel { underneath: (Recipe, Picture)? = none }
  // What it remembers is never stale.
  claim if @underneath is some((known, kept)) { kept == known.picture() }

pub fn Easel.new() -> Easel { Easel {} }

pub fn Easel.picture_of(edit self, recipe: Recipe) -> Picture {
  var earlier = copy recipe
  last = earlier.strokes.pop() else return recipe.picture()
  var picture = match @underneath {
    some((known, kept)) if known == earlier => copy kept
    else => earlier.picture()
  }

  @underneath = (earlier, picture)
  last.paint(edit picture)
  picture
}
