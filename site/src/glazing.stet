// Cuts panes of glass into a picture, and runs lead between them.
import ./edges
import ./geometry { Point, jitter }
import ./glass { Glass, Hue, palest_tone, pure_tone }
import ./picture { Column, Picture }

pub const lead_radius = 2.2

// A tone that deepens by one step for each `falloff` units from `center`, which is how a lantern
// seems lit from inside.
data Glow { center: Point, falloff: F64 }

// A sheet of glass to cut panes from.
pub type Tint { hue: Hue, tone: F64, glow: Glow? = none }

pub fn Tint.new(hue: Hue, tone: F64 = F64(pure_tone)) -> Tint { Tint { hue, tone } }

pub fn glowing(hue: Hue, center: Point, radius: F64) -> Tint {
  Tint { hue, tone: F64(palest_tone), glow: Glow { center, falloff: radius / 4.5 } }
}

fn Tint.paler_by(self, steps: F64) -> Glass {
  @hue.toned((@tone + steps + 0.5).to_int_clamped(0, palest_tone))
}

// Nothing in this file reaches the hem, so the turns are always amber.
pub fn empty_window() -> Picture { Picture(Hue.amber.toned(pure_tone)) }

// A pane with lead all round it.
pub fn pane(edit picture: Picture, outline: [Point], tint: Tint) {
  fill(edit picture, outline, tint)
  lead(edit picture, outline + outline[..1])
}

pub fn lead(edit picture: Picture, line: [Point], radius: F64 = lead_radius) {
  ribbon(edit picture, line, radius, Tint(:lead))
}

// Colors all that's within `radius` of a line. A line of one point makes a dot.
pub fn ribbon(edit picture: Picture, line: [Point], radius: F64, tint: Tint) {
  for index, to in line {
    dot(edit picture, to, radius, tint)
    from = line[max(0, index - 1)]
    length = from.distance_to(to)
    if length == 0.0 { continue }
    (dx, dy) = ((to.y - from.y) * radius / length, (from.x - to.x) * radius / length)
    corners = [
      Point(from.x + dx, from.y + dy),
      Point(to.x + dx, to.y + dy),
      Point(to.x - dx, to.y - dy),
      Point(from.x - dx, from.y - dy),
    ]
    fill(edit picture, corners, tint)
  }
}

// A small round pane.
pub fn bead(edit picture: Picture, center: Point, radius: F64, hue: Hue) {
  dot(edit picture, center, radius + 1.5 * lead_radius, Tint(:lead))
  dot(edit picture, center, radius, Tint(hue, 5.0))
}

fn dot(edit picture: Picture, center: Point, radius: F64, tint: Tint) {
  for column in column_from(center.x - radius)..column_from(center.x + radius) {
    dx = F64(column) + 0.5 - center.x
    half = max(0.0, radius * radius - dx * dx).sqrt()
    stain(edit picture, column, center.y - half, center.y + half, tint)
  }
}

fn fill(edit picture: Picture, outline: [Point], tint: Tint) {
  xs = outline.map(point => point.x)
  (some(left), some(right)) = (xs.min(), xs.max()) else return
  for column in column_from(left)..column_from(right) {
    heights = crossings(outline, F64(column) + 0.5)
    for i in 1..heights.size by 2 {
      stain(edit picture, column, heights[i - 1], heights[i], tint)
    }
  }
}

// The heights at which an upright line crosses an outline, from the top down.
fn crossings(outline: [Point], x: F64) -> List<F64> {
  var heights = List<F64>()
  visit_crossings(outline, x, (y, _) => heights.push(y))
  heights.sort()
  heights
}

// Gives the height of each place where an outline crosses an upright line, in the outline's order,
// with 1 if it's heading right there and -1 if it's heading left.
fn visit_crossings(outline: [Point], x: F64, visit: fn(F64, Int)) {
  for index, from in outline {
    to = outline[(index + 1) % outline.size]
    if (from.x <= x) == (to.x <= x) { continue }
    y = from.y + (to.y - from.y) * (x - from.x) / (to.x - from.x)
    visit(y, if from.x < to.x { 1 } else { -1 })
  }
}

// Colors all that an outline winds round. `fill` would leave a hole where it goes round twice.
pub fn fill_wound(edit picture: Picture, outline: [Point], tint: Tint) {
  for column in edges.left..edges.right {
    for (top, bottom) in wound_spans(outline, F64(column) + 0.5) {
      stain(edit picture, column, top, bottom, tint)
    }
  }
}

pub fn winds_round(outline: [Point], point: Point) -> Bool {
  wound_spans(outline, point.x).any(((top, bottom)) => top <= point.y <= bottom)
}

// The top and the bottom of each part of an upright line that an outline winds round.
fn wound_spans(outline: [Point], x: F64) -> List<(F64, F64)> {
  var passes = List<(F64, Int)>()
  visit_crossings(outline, x, (y, direction) => passes.push((y, direction)))
  passes.sort_by(pass => pass.0)
  var spans = List<(F64, F64)>(), turns = 0, top = 0.0
  for (y, direction) in passes {
    if turns == 0 { top = y }
    turns += direction
    if turns == 0 { spans.push((top, y)) }
  }

  spans
}

// Each strand's tone is a little off, so that the strands still show in the finished window.
fn stain(edit picture: Picture, column: Column, top: F64, bottom: F64, tint: Tint) {
  streak = 0.62 * jitter(column, Int(tint.hue))
  glow = tint.glow else {
    even = tint.paler_by(streak)
    for row in row_from(top)..row_from(bottom) { picture.set(column, row, even) }
    return
  }

  for row in row_from(top)..row_from(bottom) {
    depth = glow.center.distance_to(Point(F64(column), F64(row))) / glow.falloff
    picture.set(column, row, tint.paler_by(streak - depth))
  }
}

fn column_from(x: F64) -> Int { (x + 0.5).to_int_clamped(edges.left, edges.right) }

fn row_from(y: F64) -> Int { (y + 0.5).to_int_clamped(edges.top, edges.bottom) }
