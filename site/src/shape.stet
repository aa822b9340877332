// An outline that someone has dragged, which becomes one solid pane.
import ./dab { Dab, lines_through }
import ./geometry { Point }
import ./glass { Hue }
import ./glazing { Tint, fill_wound, lead, lead_radius, winds_round }
import ./picture { Picture }
import ./stroke { Stroke }

pub const fewest_corners = 3
const rim_radius = 1.5 * lead_radius

// A straight line joins the last dab to the first.
pub type Corners = List<Dab> where it.size >= fewest_corners

pub data Shape { hue: Hue, is_mirrored: Bool, dabs: Corners }

pub fn Shape.inside(outline: Stroke) -> Shape? {
  // It has just the points that the stroke has, and fewer than three make nothing.
  claim (result is none) == (outline.dabs.size < 3)
  claim if result is some(shape) { shape.dabs == outline.dabs }

  brush = outline.brush
  Shape { hue: brush.hue, is_mirrored: brush.is_mirrored, dabs: try Corners.of(outline.dabs) }
}

// The lead comes last, so that a mirror image doesn't hide any of it.
pub fn Shape.paint(self, edit picture: Picture) {
  outlines = lines_through(@dabs, @is_mirrored)
  for outline in outlines { fill_wound(edit picture, outline, Tint(@hue)) }
  for outline in outlines {
    lead(edit picture, outline + outline[..1], radius: rim_radius)
  }
}

pub fn Shape.covers(self, point: Point) -> Bool {
  lines_through(@dabs, @is_mirrored).any(outline => {
    winds_round(outline, point) or point.is_within(rim_radius, outline + outline[..1])
  })
}
