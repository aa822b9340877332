// The letters' own typeface, so that a window doesn't depend on anyone's fonts. Links that have
// been sent rely on it, so don't redraw a letter.
import unicode
import ./geometry { Point }
import ./letters { Letter, alphabet }

// Lengths here are in hundredths of a capital's height. A letter is written with a round pen, whose
// center goes from 0 at a capital's top to 88 at its foot.
pub const pen_radius = 6.0

// For a thick line, the pen is also swept this far to each side. So as with a broad nib, a curve is
// thick where it's upright and thin where it's level.
pub const sweep = 4.5

const space_width = 34

// Lines are separated by `|`, and a point with a `~` is a corner to curve past. The last rows are
// accents, which are measured from the middle of their letter.
table thick_lines(character: Char) -> Str {
  'A'       => "42,0 70,88"
  'B'       => "13,0 13,88|13,0 38,0 ~60,0 60,21 ~60,42 36,42 ~65,42 65,65 ~65,88 40,88 13,88"
  'C'       => "40,0 ~5,0 5,44 ~5,88 40,88"
  'D'       => "13,0 13,88|13,0 34,0 ~70,0 70,44 ~70,88 34,88 13,88"
  'E'       => "13,0 13,88"
  'F'       => "13,0 13,88"
  'G'       => "40,0 ~5,0 5,44 ~5,88 40,88 ~56,88 66,80 66,52"
  'H'       => "13,0 13,88|63,0 63,88"
  'I'       => "15,0 15,88"
  'J'       => "42,0 42,64 ~42,88 22,88 ~5,88 5,68"
  'K'       => "13,0 13,88|36,40 66,88"
  'L'       => "13,0 13,88"
  'M'       => "16,0 45,76|80,0 80,88"
  'N'       => "16,0 61,88"
  'O'       => "38,0 ~5,0 5,44 ~5,88 38,88 ~71,88 71,44 ~71,0 38,0"
  'P'       => "13,0 13,88|13,0 38,0 ~62,0 62,25 ~62,50 38,50 13,50"
  'Q'       => "38,0 ~5,0 5,44 ~5,88 38,88 ~71,88 71,44 ~71,0 38,0|40,68 ~52,102 70,102"
  'R'       => "13,0 13,88|13,0 38,0 ~61,0 61,23 ~61,46 38,46 13,46|40,46 64,88"
  'S'       => "30,0 ~6,0 6,21 ~6,37 30,43 ~56,49 56,66 ~56,88 32,88"
  'T'       => "36,0 36,88"
  'U'       => "13,0 13,60 ~13,88 38,88"
  'V'       => "13,0 40,88"
  'W'       => "13,0 32,88|57,0 77,88"
  'X'       => "15,0 62,88"
  'Y'       => "13,0 38,50 38,88"
  'Z'       => "58,0 5,88"
  '0'       => "29,0 ~5,0 5,44 ~5,88 29,88 ~53,88 53,44 ~53,0 29,0"
  '1'       => "23,0 23,88"
  '2'       => "6,20 ~6,0 28,0 ~50,0 50,22 ~50,38 28,54 ~5,70 5,88"
  '3'       => "7,16 ~9,0 28,0 ~49,0 49,21 ~49,42 26,42 ~52,42 52,65 ~52,88 28,88 ~7,88 5,70"
  '4'       => "43,0 43,88"
  '5'       => "28,34 ~52,34 52,61 ~52,88 27,88 ~7,88 5,71"
  '6'       => "49,13 ~45,0 31,0 ~5,0 5,50 ~5,88 29,88 ~52,88 52,62 ~52,37 30,37 ~10,37 6,58"
  '7'       => "51,0 ~24,44 22,88"
  '8'       => "29,42 ~8,42 8,21 ~8,0 29,0 ~50,0 50,21 ~50,42 29,42 ~5,42 5,65 ~5,88 29,88 ~53,88 53,65 ~53,42 29,42"
  '9'       => "8,75 ~12,88 26,88 ~52,88 52,38 ~52,0 28,0 ~5,0 5,26 ~5,51 27,51 ~47,51 51,30"
  '.'       => "5,80 5,88"
  ','       => "5,80 5,87"
  '!'       => "5,0 5,30|5,80 5,88"
  '?'       => "5,19 ~5,0 26,0 ~47,0 47,20 ~47,33 36,39 ~25,45 25,55|25,80 25,88"
  '\''      => "5,0 5,7"
  '-'       => "5,48 24,48 24,51 5,51"
  '&'       => "72,88 ~62,88 50,71 26,36 ~17,24 17,17 ~17,0 34,0|26,41 ~5,51 5,67 ~5,88 28,88"
  '\u{300}' => "-8,-28 4,-20"
  '\u{301}' => "8,-28 -4,-20"
  '\u{308}' => "-14,-27 -14,-21|14,-27 14,-21"
  else      => ""
}

// A thin line that ends where it began is filled.
table thin_lines(character: Char) -> Str {
  'A'       => "38,0 10,88|22,60 58,60|0,88 22,88|56,88 83,88"
  'B'       => "0,0 13,0|13,42 36,42|0,88 13,88"
  'C'       => "40,0 ~60,0 69,18|69,2 69,26|40,88 ~64,88 70,66"
  'D'       => "0,0 13,0|0,88 13,88"
  'E'       => "0,0 62,0 63,18|13,43 44,43|44,36 44,50|0,88 64,88 65,69"
  'F'       => "0,0 62,0 63,18|13,45 44,45|44,38 44,52|0,88 29,88"
  'G'       => "40,0 ~60,0 69,17|69,2 69,24|48,52 77,52"
  'H'       => "13,43 63,43|0,0 26,0|50,0 76,0|0,88 26,88|50,88 76,88"
  'I'       => "0,0 30,0|0,88 30,88"
  'J'       => "26,0 55,0"
  'K'       => "63,0 16,56|0,0 26,0|52,0 74,0|0,88 26,88|54,88 79,88"
  'L'       => "0,0 28,0|0,88 61,88 62,66"
  'M'       => "11,0 11,88|76,0 48,78|0,0 16,0|80,0 93,0|0,88 22,88|67,88 93,88"
  'N'       => "11,0 11,88|66,0 66,88|0,0 16,0|54,0 77,0|0,88 23,88"
  'P'       => "0,0 13,0|0,88 29,88"
  'R'       => "0,0 13,0|0,88 26,88|64,88 76,88"
  'S'       => "30,0 ~48,0 56,15|56,2 56,22|32,88 ~10,88 1,72|1,86 1,64|16,35 46,45|14,41 44,51"
  'T'       => "0,20 1,0 71,0 72,20|20,88 52,88"
  'U'       => "38,88 ~65,88 65,60 65,0|0,0 26,0|54,0 76,0"
  'V'       => "72,0 44,88|0,0 27,0|60,0 82,0"
  'W'       => "55,6 36,88|101,0 81,88|0,0 26,0|90,0 111,0"
  'X'       => "63,0 12,88|1,0 27,0|53,0 74,0|0,88 23,88|50,88 76,88"
  'Y'       => "66,0 41,50|0,0 26,0|55,0 76,0|23,88 53,88"
  'Z'       => "2,19 3,0 58,0|5,88 63,88 64,68"
  '1'       => "0,17 ~12,13 19,0|3,88 43,88"
  '2'       => "5,88 55,88 56,72"
  '4'       => "39,0 0,61 61,61|30,88 56,88"
  '5'       => "50,0 9,0 5,42 ~14,34 28,34|9,4 46,4"
  '7'       => "0,18 1,0 51,0|1,4 48,4"
  ','       => "9,86 ~9,98 1,104"
  '!'       => "1,30 5,56 9,30"
  '\''      => "9,6 ~9,20 1,27"
  '&'       => "34,0 ~52,0 52,16 ~52,30 26,41|28,88 ~62,88 70,44|60,44 81,44"
  '♥'       => "45,88 ~34,76 20,63 ~0,44 0,25 ~0,1 22,1 ~39,1 45,22 ~51,1 68,1 ~90,1 90,25 ~90,44 70,63 ~56,76 45,88"
  '\u{302}' => "-15,-19 0,-29 15,-19"
  '\u{303}' => "-20,-20 ~-13,-32 0,-24 ~13,-16 20,-28"
  '\u{327}' => "3,88 1,99 ~14,99 14,107 ~14,117 -5,115"
  else      => ""
}

// Its glass lies between 0 and `width`, and between `top` and `bottom`. Those are 0 and 100, unless
// it has an accent or a tail.
pub data Glyph {
  thick: List<List<Point>>,
  thin: List<List<Point>>,
  width: Int,
  top: Int,
  bottom: Int,
}

const glyphs: List<Glyph> = alphabet.map(draw_glyph)

pub fn glyph_of(letter: Letter) -> read Glyph { glyphs[letter] }

fn draw_glyph(character: Char) -> Glyph {
  var glyph = Glyph { thick: [], thin: [], width: 0, top: 0, bottom: 100 }
  if character == ' ' { return Glyph { ..glyph, width: space_width } }

  var origin = Point(pen_radius, pen_radius)
  for part in unicode.nfd("{character}").chars {
    glyph.thick.append(parse_lines(thick_lines(part), origin))
    glyph.thin.append(parse_lines(thin_lines(part), origin))
    glyph.fit_bounds()
    origin.x = F64(glyph.width) / 2.0
  }

  glyph
}

fn Glyph.fit_bounds(edit self) {
  thick = @thick.flatten()
  points =
    @thin.flatten() + thick.flat_map(it => [Point(it.x - sweep, it.y), Point(it.x + sweep, it.y)])

  // An accent may be wider than its letter.
  shift = pen_radius - (points.map(point => point.x).min() else panic("a letter has no lines"))
  for edit line in @thick {
    for edit point in line { point.x += shift }
  }

  for edit line in @thin {
    for edit point in line { point.x += shift }
  }

  for point in points {
    @width = max(@width, (point.x + shift + pen_radius).ceil().to_int_clamped())
    @top = min(@top, (point.y - pen_radius).round().to_int_clamped())
    @bottom = max(@bottom, (point.y + pen_radius).round().to_int_clamped())
  }
}

fn parse_lines(text: Str, origin: Point) -> List<List<Point>> {
  if text.is_empty() { return [] }
  text.split('|').list().map(line => parse_line(line, origin))
}

fn parse_line(text: Str, origin: Point) -> List<Point> {
  var line = List<Point>(), corner: Point? = none
  for word in text.words() {
    [some(x), some(y)] = word.trim_prefix("~").split(',').list().map(it => it.to_float()) else {
      panic("a point needs two numbers")
    }

    point = Point(origin.x + x, origin.y + y)
    if word.starts_with("~") {
      corner = point
    } else if corner.take() is some(past) {
      line.append(curve(line[line.size - 1], past, point))
    } else {
      line.push(point)
    }
  }

  line
}

// A Bézier curve, without its first point. Past a square corner, it's close to a quarter of an
// ellipse.
fn curve(from: Point, corner: Point, to: Point) -> List<Point> {
  (steps, pull) = (8, 0.6)
  (first, second) = (from.toward(corner, pull), to.toward(corner, pull))
  List.filled_by(steps, step => {
    share = F64(step + 1) / F64(steps)
    middle = first.toward(second, share)
    early = from.toward(first, share).toward(middle, share)
    early.toward(middle.toward(second.toward(to, share), share), share)
  })
}
