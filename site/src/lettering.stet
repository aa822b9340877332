// Cuts one letter in glass, with lead round it.
import ./geometry { Point }
import ./glass { Hue }
import ./glazing { Tint, fill_wound, ribbon }
import ./picture { Picture }
import ./typeface { Glyph, pen_radius, sweep }

// `corner` is the top left of a capital, and `rim` is the width of the lead, which lies outside it.
pub fn cut_letter(
  edit picture: Picture,
  glyph: Glyph,
  corner: Point,
  scale: F64,
  rim: F64,
  hue: Hue,
) {
  var lines = glyph.thin.map(line => placed(line, corner, scale))
  for share in [-1.0, -0.33, 0.33, 1.0] {
    beside = Point(corner.x + share * sweep * scale, corner.y)
    lines.append(glyph.thick.map(line => placed(line, beside, scale)))
  }

  // A letter of lead would be lost in a rim of lead.
  (tint, rim_tint) = (Tint(hue), Tint(if hue == :lead { :pearl } else { :lead }))
  radius = pen_radius * scale
  for line in lines { ribbon(edit picture, line, radius + rim, rim_tint) }
  for line in lines { ribbon(edit picture, line, radius, tint) }
  for line in lines[..glyph.thin.size] {
    if line.first() == line.last() { fill_wound(edit picture, line, tint) }
  }
}

fn placed(line: [Point], corner: Point, scale: F64) -> List<Point> {
  line.map(point => Point(corner.x + point.x * scale, corner.y + point.y * scale))
}
