// All that's needed to make a window again: its design, and whatever has been painted on it.
import ./dab { Dab }
import ./design { Design }
import ./geometry { Point }
import ./mark { Mark }
import ./picture { Picture }

// A drawing has to fit in a link.
pub const max_points = 4000

pub data Recipe {
  design: Design,
  seed: u16,
  // Plain glass takes the design's place, under the marks.
  is_plain: Bool = false,
  marks: List<Mark> = [],
}

pub fn Recipe.is_painted(self) -> Bool {
  claim result == (@point_count() > 0)

  not @marks.is_empty()
}

fn Recipe.background(self) -> Design {
  if @is_plain { :plain } else { @design }
}

pub fn Recipe.title(self) -> Text {
  if @is_painted() { "A hand-painted window" } else { @background().title }
}

pub fn Recipe.point_count(self) -> Int { @marks.sum(mark => mark.point_count()) }

pub fn Recipe.points_left(self) -> Int { max_points - @point_count() }

// Whether the paintbox could have made it.
pub fn Recipe.is_sound(self) -> Bool {
  @point_count() <= max_points and @marks.all(mark => mark.is_sound())
}

// Puts a mark on top of the others, if there's room for all of it.
pub fn Recipe.add(edit self, mark: Mark) {
  claim @point_count() <= max(max_points, old @point_count())
  claim if old @point_count() + mark.point_count() <= 4000 {
    @marks == old @marks + [mark] and @point_count() == old @point_count() + mark.point_count()
  } else {
    identical(self, old self)
  }

  if mark.point_count() <= @points_left() { @marks.push(mark) }
}

pub fn Recipe.plus(self, mark: Mark) -> Recipe {
  var recipe = copy self
  recipe.add(mark)
  recipe
}

// Puts dabs on the end of the topmost mark, if that's a stroke and there's room for them all.
pub fn Recipe.extend_stroke(edit self, dabs: [Dab]) {
  claim @point_count() <= max(max_points, old @point_count())

  // No paint is lost.
  claim @marks.size == old @marks.size
  claim every i, mark in old @marks {
    if mark is :stroke(before) and @marks[i] is :stroke(after) {
      after.brush == before.brush and before.dabs.is_prefix_of(after.dabs)
    } else {
      @marks[i] == mark
    }
  }

  claim if (old @marks).last() is some(:stroke(before)) and old @point_count() + dabs.size <= 4000 {
    @marks[@marks.size - 1] is :stroke(after) and after.dabs == before.dabs + dabs
  }

  if dabs.is_empty() or dabs.size > @points_left() or @marks.is_empty() { return }
  if edit @marks[@marks.size - 1] is :stroke(stroke) { stroke.dabs.extend(dabs) }
}

// Takes off the topmost mark that covers the point.
pub fn Recipe.remove_at(edit self, point: Point) {
  claim if every mark in old @marks { not mark.covers(point) } { identical(self, old self) }

  // What's left is the recipe that there would be had that mark never been made.
  claim every i, mark in old @marks {
    if mark.covers(point) and every above in (old @marks)[i + 1..] { not above.covers(point) } {
      self == Recipe { ..old self, marks: (old @marks).without(i) }
        and @point_count() == old @point_count() - mark.point_count()
    }
  }

  index = @marks.find_last_where(mark => mark.covers(point)) else return
  _ = @marks.remove(index)
}

pub fn Recipe.picture(self) -> Picture {
  var picture = @background().picture(@seed)
  for mark in @marks { mark.paint(edit picture) }
  picture
}

// Makes the same pictures as `Recipe.picture`, but remembers what's under the last mark, so that
// it can keep up with a drag.
pub type Easel { underneath: (Recipe, Picture)? = none }
  // What it remembers is never stale.
  claim if @underneath is some((known, kept)) { kept == known.picture() }

pub fn Easel.new() -> Easel { Easel {} }

pub fn Easel.picture_of(edit self, recipe: Recipe) -> Picture {
  var earlier = copy recipe
  last = earlier.marks.pop() else return recipe.picture()
  var picture = match @underneath {
    some((known, kept)) if known == earlier => copy kept
    else => earlier.picture()
  }

  @underneath = (earlier, picture)
  last.paint(edit picture)
  picture
}
