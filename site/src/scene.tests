// Compares the page's canvas with the flecks that the test draws for itself. Light may brighten
// them, but only smoothly. A fade would soften their edges, and a second picture would add its own.
import test_tabs { BrowserTab, css, wait }
import ./brush { Brush }
import ./dab { Dab }
import ./geometry { Point }
import ./helpers { fish_link, open_page }
import ./link { to_code }
import ./pair { light_kiln }
import ./recipe { Recipe }
import ./stroke { Stroke }

with test_tabs

const koi = Recipe { design: :fish, seed: 2 }

// Rounding and the slope of the glow may change a level by this much, out of 255.
const tolerance = 5.0

// What the canvas should be showing.
data Expected { layout: Layout, camera: Camera, detail: F64 }

fn hold_at(tab: BrowserTab, progress: F64, recipe: Recipe = koi) -> Expected {
  tab.type("Folds", progress.to_fixed(2))
  wait(6s)

  box = tab.bounding_box(css("canvas"))
  camera = Camera(box.width.round(), box.height.round(), progress)
  detail = detail_for(progress, camera.scale)
  var kiln = light_kiln()
  layout = kiln.fire(recipe).drawn(progress, camera.reach, detail, (Sway {}, Sway {}))
  Expected { layout, camera, detail }
}

// The flecks' red, green, blue or opacity at a pixel of the canvas, blended from the sheet's four
// nearest pixels.
fn Expected.level_at(self, pixel: Point, channel: Int) -> F64 {
  point = @camera.to_room(pixel).scaled(@detail)
  (x, y) = (point.x - 0.5, point.y - 0.5)
  (column, row) = (x.floor().to_int_clamped(), y.floor().to_int_clamped())
  levels = [row, row + 1].map(it => {
    left = level_in(@layout.sheet, column, it, channel)
    mix(left, level_in(@layout.sheet, column + 1, it, channel), x - x.floor())
  })

  mix(levels[0], levels[1], y - y.floor())
}

fn level_in(sheet: Sheet, x: Int, y: Int, channel: Int) -> F64 {
  if not (0 <= x - sheet.left < sheet.width and 0 <= y - sheet.top < sheet.height) { return 0.0 }
  F64((sheet.at(x, y) >> (8 * channel)) & 255)
}

// The centers of two pixels of the canvas that are side by side.
data Neighbors { left: Point, right: Point }

// All of those across the window's opening, at the height `y` in the room.
fn Expected.row_at(self, y: F64) -> List<Neighbors> {
  (origin, scale) = (@camera.origin, @camera.scale)
  (x, row) = ((origin.x - 505.0 * scale).floor() + 0.5, (origin.y + y * scale).floor() + 0.5)
  List.filled_by((1008.0 * scale).to_int_clamped(0, 1008), i => {
    Neighbors { left: Point(x + F64(i), row), right: Point(x + F64(i + 1), row) }
  })
}

fn Expected.has_opacity(self, pixels: Neighbors, opacity: F64) -> Bool {
  @level_at(pixels.left, 3) == opacity and @level_at(pixels.right, 3) == opacity
}

// Whether there's neither a fleck nor any casing here.
fn Expected.is_bare(self, pixels: Neighbors) -> Bool {
  point = @camera.to_room(pixels.left)
  @has_opacity(pixels, 0.0) and @layout.contours.all(contour => {
    contour.middle.all(it => it.distance_to(point) > contour.thickness / 2.0 + 20.0)
  })
}

// Forty places, from the rail to the sill, where flecks of very different colors meet.
fn Expected.sharp_edges(self) -> List<Neighbors> {
  edges = List.filled_by(175, i => @row_at(36.0 + 4.0 * F64(i))).flatten().filter(it => {
    contrast = (@level_at(it.left, 1) - @level_at(it.right, 1)).abs()
    it.left.y > 0.0 and contrast > 70.0 and @has_opacity(it, 255.0)
  })

  expect edges.size >= 40
  List.filled_by(40, i => edges[i * edges.size / 40])
}

// Whether the canvas has just the flecks' colors here, plus an even light of no more than `most`.
fn Expected.is_only_lit(self, tab: BrowserTab, pixels: Neighbors, most: F64) -> Bool {
  (left, right) = (levels_on(tab, pixels.left), levels_on(tab, pixels.right))
  [0, 1, 2].all(channel => {
    on_left = left[channel] - @level_at(pixels.left, channel)
    on_right = right[channel] - @level_at(pixels.right, channel)
    is_even = on_left.is_near(on_right, tolerance) or max(left[channel], right[channel]) == 255.0
    is_even and -tolerance <= on_left <= most + tolerance
  })
}

fn levels_on(tab: BrowserTab, pixel: Point) -> List<F64> {
  color = tab.color_at(css("canvas"), pixel.x, pixel.y)
  [F64(color.r), F64(color.g), F64(color.b)]
}

const brightest_glow = 0.45 * 255.0

// Until then, the casing's shine lies over part of each strand, and has edges of its own.
const shine_is_gone = 4.3

test "nothing is faded in on the canvas: the flecks are at full strength in every fold" {
  set_time_limit(240s)
  tab = open_page("/#{to_code(koi)}")
  for half_folds in 0..=20 {
    progress = F64(half_folds) / 2.0
    expected = hold_at(tab, progress)
    intact = expected.sharp_edges().count(it => expected.is_only_lit(tab, it, brightest_glow))
    expect intact >= if progress < shine_is_gone { 16 } else { 40 }
  }
}

test "no other picture shows over the strands or between them" {
  set_time_limit(240s)
  tab = open_page("/#{to_code(koi)}")
  for number, progress in [0.0, 3.0, 5.5, 7.0, 8.5, 9.0, 9.3, 9.6, 9.9, 10.0] {
    expected = hold_at(tab, progress)
    row = expected.row_at(120.0 + 55.0 * F64(number))
    (covered, bare) =
      (row.filter(it => expected.has_opacity(it, 255.0)), row.filter(it => expected.is_bare(it)))
    expect covered.size + bare.size > 80
    for pixels in bare { expect expected.is_only_lit(tab, pixels, 255.0) }
    if progress < shine_is_gone { continue }

    glow = if progress == finished { 0.15 * 255.0 } else { brightest_glow }
    for pixels in covered { expect expected.is_only_lit(tab, pixels, glow) }
  }
}

test "noodles are hoisted away at full strength, and don't fade out" {
  set_time_limit(120s)
  tab = open_page("/#{to_code(koi)}")
  var expected = hold_at(tab, 0.0)
  tab.click("Lanterns")
  wait(500ms)
  tab.click("Pause")
  wait(6s)

  // They've had 0.5 of the 0.8 seconds that would take the floor's line to the top of the canvas.
  edit camera = expected.camera
  camera.origin.y -= (0.5 / 0.8).powi(3) * (camera.origin.y + floor_line * camera.scale)
  expect expected.sharp_edges().count(it => expected.is_only_lit(tab, it, brightest_glow)) >= 16
}

test "after six folds, the finished window throws no glow on the empty part of the opening" {
  set_time_limit(120s)
  tab = open_page(fish_link)
  tab.type("Folds", "6")
  wait(6s)
  expect levels_on(tab, Point(305.0, 340.0)) == [34.0, 27.0, 39.0]
}

const dot_brush = Brush { hue: :pearl, breadth: :broad, is_mirrored: true }

const dotted_koi = Recipe {
  ..koi,
  marks: [:stroke(Stroke { brush: dot_brush, dabs: [Dab { x: 40, y: 384 }] })],
}

// A fleck's light is blurred this far, in the room's units.
const glow_reach = 140.0
const patch_reach = 50.0

// The canvas ends here when the camera is closest.
const lowest_in_view = 1000.0

// The places in the room where two frames have different flecks, to within 10 units.
fn Expected.changes_from(self, other: Expected) -> List<Point> {
  sheet = @layout.sheet
  var cells = Set<(Int, Int)>()
  for x in sheet.left..sheet.left + sheet.width {
    for y in sheet.top..sheet.top + sheet.height {
      if sheet.at(x, y) == other.layout.sheet.at(x, y) { continue }
      cell = Point(F64(x), F64(y)).scaled(0.1 / @detail)
      cells.add((cell.x.round().to_int_clamped(), cell.y.round().to_int_clamped()))
    }
  }

  var places = List<Point>()
  for (x, y) in cells { places.push(Point(F64(10 * x), F64(10 * y))) }
  places
}

// Where the light through a place in the window falls. Higher glass falls farther out, and wider.
fn on_floor(place: Point) -> Point {
  nearness = (960.0 - place.y) / 1120.0
  Point(place.x * (1.0 + 0.7 * nearness), 824.0 + 250.0 * nearness)
}

// Light from any other picture would show the dots where this frame's flecks don't have them.
test "two dots of paint change the glow and the floor only near their own flecks" {
  set_time_limit(8m)
  (tab, dotted_tab) = (open_page("/#{to_code(koi)}"), open_page("/#{to_code(dotted_koi)}"))
  places = List.filled_by(13 * 9, i => Point(80.0 * F64(i % 13 - 6), 64.0 + 80.0 * F64(i / 13)))
  on_dot = Point(-480.0, 384.0)
  for half_folds in 0..=20 {
    progress = F64(half_folds) / 2.0
    expected = hold_at(tab, progress)
    changes = hold_at(dotted_tab, progress, recipe: dotted_koi).changes_from(expected)
    glowing = places.filter(place => changes.all(it => it.distance_to(place) > glow_reach))
    patches = places
      .filter(place => changes.all(it => it.distance_to(place) > patch_reach))
      .map(on_floor)
      .filter(
        patch => patch.y < lowest_in_view and changes.all(it => it.distance_to(patch) > glow_reach)
      )

    // In these folds the dots' flecks are far enough away to compare the very place where one ends
    // up.
    if 5.0 <= progress <= 8.5 { expect glowing.has(on_dot) and patches.has(on_floor(on_dot)) }

    camera = expected.camera
    for place in glowing + patches {
      pixel =
        Point(camera.origin.x + place.x * camera.scale, camera.origin.y + place.y * camera.scale)
      expect (progress, place, levels_on(dotted_tab, pixel))
        == (progress, place, levels_on(tab, pixel))
    }
  }
}
