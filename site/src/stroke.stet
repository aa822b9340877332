// A stroke of someone's brush, which becomes a ribbon of glass with its own leading.
import ./brush { Brush }
import ./dab { Dab, lines_through }
import ./geometry { Point }
import ./glazing { Tint, lead, lead_radius, ribbon }
import ./picture { Picture }

// A stroke has a dab where it was pressed, so the limit on dabs limits strokes too.
pub data Stroke { brush: Brush, dabs: List<Dab> } where dabs.size > 0

const dab_spacing = 8.0
const rim = 2.0 * lead_radius

pub fn Stroke.last_dab(self) -> Dab { @dabs[@dabs.size - 1] }

// A dab that's close to the last one is skipped.
pub fn Stroke.would_add(self, dab: Dab) -> Bool {
  @last_dab().point().distance_to(dab.point()) >= dab_spacing
}

pub fn Stroke.extend(edit self, dab: Dab) {
  if @would_add(dab) { @dabs.push(dab) }
}

pub fn Stroke.paint(self, edit picture: Picture) {
  lines = lines_through(@dabs, @brush.is_mirrored)
  radius = @brush.breadth.radius
  for line in lines { lead(edit picture, line, radius: radius + rim) }
  for line in lines { ribbon(edit picture, line, radius, Tint(@brush.hue)) }
}

pub fn Stroke.covers(self, point: Point) -> Bool {
  reach = @brush.breadth.radius + rim
  lines_through(@dabs, @brush.is_mirrored).any(line => point.is_within(reach, line))
}
