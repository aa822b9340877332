// An outline that someone has dragged, which becomes one solid pane.
import ./glass { Hue }
import ./glazing { Tint, fill_wound, lead, lead_radius }
import ./picture { Picture }
import ./stroke { Dab, lines_through }

const rim_radius = 1.5 * lead_radius

// A straight line joins the last dab to the first.
pub type Corners = List<Dab> where it.size >= 3

pub data Shape { hue: Hue, is_mirrored: Bool, dabs: Corners }

// The lead comes last, so that a mirror image doesn't hide any of it.
pub fn Shape.paint(self, edit picture: Picture) {
  outlines = lines_through(@dabs, @is_mirrored)
  for outline in outlines { fill_wound(edit picture, outline, Tint(@hue)) }
  for outline in outlines {
    lead(edit picture, outline + outline[..1], radius: rim_radius)
  }
}
