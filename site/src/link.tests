import sha256
import ./glass { pixel_of }
import ./letters { Spelling }
import ./picture { height, width }
import ./recipe { max_points }

const jade_brush = Brush { hue: :jade, breadth: :broad, is_mirrored: false }

const triangle = Shape {
  hue: :ruby,
  is_mirrored: true,
  dabs: [Dab { x: 150, y: 260 }, Dab { x: 400, y: 260 }, Dab { x: 400, y: 500 }],
}

type Ink = Letter where it > 0

// Stet can't generate every kind of mark, so the tests make them from plainer values.
type Doodle =
  | stroke(Stroke)
  | shape(Brush, (Dab, Dab, Dab), List<Dab>)
  | words(Brush, Dab, (Ink, Ink, Ink))

fn Doodle.mark(self) -> Mark {
  match self {
    :stroke(stroke) => :stroke(stroke)
    :shape(brush, (a, b, c), rest) =>
      :shape(Shape { hue: brush.hue, is_mirrored: brush.is_mirrored, dabs: rest + [a, b, c] })
    :words(brush, wanted, (a, b, c)) =>
      :words(Words.near(wanted, [a, 0, b, c], brush) else panic("four letters fit anywhere"))
  }
}

data Sketch { design: Design, seed: u16, is_plain: Bool, doodles: List<Doodle> }

fn Sketch.recipe(self) -> Recipe {
  Recipe { design: @design, seed: @seed, is_plain: @is_plain, marks: @doodles.map(it => it.mark()) }
}

test "a recipe comes back from its code, but not from a part of it" (sketch: Sketch, cut: u16) {
  recipe = sketch.recipe()
  code = to_code(recipe)
  expect from_code(code) == if recipe.point_count() <= max_points { some(recipe) } else { none }
  expect from_code(code.first_bytes(Int(cut) % code.size)) is none
  expect from_code("{code}AAAA") is none
}

test "a garbled code is refused, or else is some other window's" (
  sketch: Sketch,
  at: u16,
  byte: u8,
) {
  var bytes = codec.from_base64(to_code(sketch.recipe())) else panic("a code is base64")
  bytes[Int(at) % bytes.size] = byte
  code = codec.base64_url(bytes)
  if from_code(code) is some(other) { expect to_code(other) == code }
}

// This code was put together by hand. Links that people have sent must go on working.
test "the format hasn't changed" {
  stroke = Stroke { brush: jade_brush, dabs: [Dab { x: 150, y: 260 }, Dab { x: -64, y: 1088 }] }
  expected = Recipe { design: :fireworks, seed: 258, is_plain: true, marks: [:stroke(stroke)] }
  expect from_code("AQIBAQIAAQYCAAACDWFEAASA") == expected
}

test "a full window fits in a link, and one dab more doesn't" {
  count = each(4000, 4001)
  stroke = Stroke { brush: jade_brush, dabs: List.filled(count, Dab { x: 5, y: 5 }) }
  code = to_code(Recipe { design: :fish, seed: 0, marks: [:stroke(stroke)] })
  expect (from_code(code) is none) == (count == 4001)
}

test "a stroke with no dabs is refused, alone or among real ones" {
  (empty, real): (List<u8>, List<u8>) = ([6, 2, 0, 0, 0], [6, 2, 0, 0, 1, 13, 97, 68])
  expect from_code(code_with([real, real]))?.point_count() == 2
  expect from_code(code_with([empty])) is none
  expect from_code(code_with([real, empty, real])) is none
  expect from_code(code_with(List.filled(6000, empty))) is none
}

test "a shape's format hasn't changed, and one with fewer than three points is refused" {
  corners: List<u8> = [13, 97, 68, 29, 1, 68, 29, 2, 52]
  code = code_with([concat([[255, 1, 1, 0, 3], corners])])
  expect from_code(code)?.marks == [Mark.shape(triangle)]
  expect fingerprint(code) == "91e4fec46c6b"
  expect from_code(code_with([concat([[255, 1, 1, 0, 2], corners[..6]])])) is none
}

// A code with medium gold words, centered on row 384.
fn code_with_words(letters: [u8], column: Int = 512) -> Text {
  x = column + 64
  code_with([
    concat([[254, 4, 1, u8(x / 16), u8(x % 16 * 16 + 1), 192, u8(letters.size)], letters]),
  ])
}

test "the format of words hasn't changed, and a link doesn't spell them" {
  letters = Spelling("MARRY ME?").letters
  words = Words { hue: :gold, breadth: :medium, center: Dab { x: 512, y: 384 }, letters }
  code = to_code(Recipe { design: :lanterns, seed: 0, marks: [:words(words)] })
  expect code == code_with_words([13, 1, 18, 18, 25, 0, 13, 5, 40])
  expect not code.upper_ascii().contains("MARRY")
}

test "words that the paintbox wouldn't place are refused" {
  sixty: List<u8> = List.filled_by(60, i => if i % 7 == 6 { u8(0) } else { u8(9) })
  expect from_code(code_with_words(sixty))?.point_count() == 600
  expect from_code(code_with_words([68, 0, 1], column: 200))?.point_count() == 30
  expect from_code(code_with_words([68, 0, 1], column: 20)) is none

  damaged: List<List<u8>> = [
    [],
    [0],
    [69],
    [0, 1],
    [1, 0],
    [1, 0, 0, 1],
    sixty + [9],
    List.filled(40, 23),
  ]
  for letters in damaged { expect from_code(code_with_words(letters)) is none }
}

// Puts a code together from its marks' bytes, as someone with no brush might.
fn code_with(marks: [List<u8>]) -> Text {
  var bytes: List<u8> = [1, 0, 0, 0, 0]
  bytes.put_be16(u16(marks.size))
  for mark in marks { bytes.extend(mark) }
  codec.base64_url(bytes)
}

// A short hash of every pixel in the plan that a code gives.
fn fingerprint(code: Str) -> Text {
  picture = (from_code(code) else panic("the code was refused")).picture()
  var bytes = List<u8>()
  for column in 0..width {
    for row in 0..height { bytes.put_le32(pixel_of(picture.at(column, row))) }
  }

  codec.hex(sha256.sha256(bytes)[..6])
}

fn background_fingerprint(design: u8, is_plain: u8, seed: u16) -> Text {
  fingerprint(codec.base64_url([1, design, is_plain, u8(seed / 256), u8(seed % 256), 0, 0]))
}

// A link only names its background, so these pin the windows in links that have been sent. Don't
// update a hash. To change how a design looks, add a new design or a new version of the code.
test background_fingerprint {
  // The lanterns and the fireworks face one way with seed 2, and the other way with the rest.
  0, 0, 0     => "a5a5c93de807"
  0, 0, 2     => "9ecc25504472"
  0, 0, 65535 => "f2b308d40750"
  1, 0, 0     => "22bf575eb9fa"
  1, 0, 2     => "8af898276b5b"
  1, 0, 65535 => "055d98b4e5e9"
  2, 0, 0     => "df78992aa31d"
  2, 0, 2     => "b8ca875231f7"
  2, 0, 65535 => "44afa0a7821a"
  3, 0, 258   => "1fd8c7a77fb5"
  1, 1, 258   => "1fd8c7a77fb5"
  0, 1, 65535 => "3b4402fd17d4"
}

test "every brush paints what it painted when links were first sent" {
  var strokes = List<List<u8>>()
  for hue in 0..14 {
    for breadth in 0..3 {
      var stroke: List<u8> = [u8(hue), u8(breadth), u8(hue % 2), 0, u8(1 + hue % 3)]
      for dab in 0..=hue % 3 {
        (x, y) = (70 + 71 * hue + 23 * dab, 90 + 230 * breadth + 110 * (hue % 2) + 40 * dab * dab)
        stroke.extend([u8(x / 16), u8(x % 16 * 16 + y / 256), u8(y % 256)])
      }

      strokes.push(stroke)
    }
  }

  expect fingerprint(code_with(strokes)) == "a021fe9617c1"
}

// Four windows of three lines each, which between them have every letter.
fn alphabet_fingerprints(breadth: Breadth) -> Text {
  all_letters: List<Letter> = List.filled_by(68, i => i + 1)
  hashes = all_letters.chunks(17).map(letters => {
    phrase: List<Letter> = letters[..6] + [0] + letters[6..11] + [0] + letters[11..]
    words = Words { hue: :gold, breadth, center: Dab { x: 512, y: 384 }, letters: phrase }
    fingerprint(to_code(Recipe { design: :plain, seed: 0, marks: [:words(words)] }))
  })

  hashes.join(" ")
}

// A link only names its letters, so these pin how they look. Don't update a hash.
test alphabet_fingerprints {
  :fine   => "4da334f7858d f7c1191ab72a c8a80ae4abf8 5b0caa88abfd"
  :medium => "2217f00ce351 f36bc29e611f 6f9d1cf0c6ae 94838642f698"
  :broad  => "eddbc97ff503 f9a98f6ffd49 f28f83439aaa bc61ee677e84"
}
