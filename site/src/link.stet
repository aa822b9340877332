// Writes a recipe as a code for a link, and reads it back.
//
// A code is base64. It has a version, the design, whether it's plain, the seed and a count of
// marks. A stroke has its brush, a count of dabs, and three bytes for each dab. Any other mark
// begins with a tag, where a stroke has its hue. Designs, hues and breadths are written as their
// positions, so a new one has to go at the end of its table.
//
// For the proof, a spec function gives each part's bytes. The part's writer adds just those, and a
// reader that finds them next gives back what was sent.
import codec
import ./breadth { Breadth }
import ./brush { Brush }
import ./dab { Coordinate, Dab, overshoot }
import ./design { Design }
import ./glass { Hue }
import ./letters { Letter, Phrase }
import ./mark { Mark }
import ./recipe { Recipe }
import ./shape { Corners, Shape }
import ./stroke { Stroke }
import ./words { Words }

const version = 1
const shape_tag = 255
const words_tag = 254
const coordinate_range = 4096
const closing_marks = ascii_set(".,;:!?)]")

// Every drawing that the paintbox can make comes back from its code.
pub proof fn reads_back(recipe: Recipe) {
  require recipe.point_count() <= 4000 and every mark in recipe.marks { mark.is_sound() }
  claim from_code(to_code(recipe)) == recipe
}

// A code that can be read is found whole, alone or with any run of these marks after it.
pub proof fn outlasts_punctuation(code: Str, fragment: Str) {
  require from_code(code) is not none and fragment.starts_with(code)
  require every i in code.size..fragment.size {
    fragment[i] is '.' | ',' | ';' | ':' | '!' | '?' | ')' | ']'
  }

  claim code_in(fragment) == code

  proof codec.base64_strict_is_unique(code, codec.base64_url_safe)
}

// A link that's taken from a message may bring the end of its sentence with it.
pub fn code_in(fragment: Str) -> Str { fragment.trim_end_chars(closing_marks) }

pub fn to_code(recipe: Recipe) -> Text {
  claim spells(result, recipe)

  var bytes = List<u8>()
  put(edit bytes, version, 1)
  put_background(edit bytes, recipe)
  put_marks(edit bytes, recipe.marks)
  codec.base64_url(bytes)
}

// Returns none for a code that's cut short or makes no sense.
pub fn from_code(code: Str) -> Recipe? {
  // A link can't bring more paint than a person could put on, or words that are off the glass.
  claim if result is some(recipe) { recipe.marks.size <= recipe.point_count() <= 4000 }
  claim if result is some(recipe) { recipe.is_sound() }
  claim every sent: Recipe {
    if sent.is_sound() and can_be_counted(sent.marks) and spells(code, sent) { result == sent }
  }

  bytes = try codec.from_base64_exact(code, codec.base64_url_safe)
  var reader = Reader { rest: bytes }
  found = try reader.recipe()
  if reader.rest.is_empty() and found.is_sound() { found } else { none }
}

spec fn spells(code: Str, recipe: Recipe) -> Bool {
  codec.base64_decoded_strict(code, codec.base64_url_safe) == some(recipe_bytes(recipe))
}

spec fn recipe_bytes(recipe: Recipe) -> List<u8> {
  [u8(1)] + background_bytes(recipe) + marks_bytes(recipe.marks)
}

type Reader { rest: [u8] }

fn Reader.recipe(edit self) -> Recipe? {
  claim every sent: Recipe {
    if can_be_counted(sent.marks) and old @rest == recipe_bytes(sent) {
      result == sent and @rest.is_empty()
    }
  }

  if @number(1) != version { return none }
  background = try @background()
  Recipe { ..background, marks: try @marks() }
}

// ## Numbers

type Width = Int where 1 <= it <= 3

fn put(edit bytes: List<u8>, number: Int, size: Width) {
  require number >= 0
  claim bytes == old bytes + big_endian_bytes(number, size)

  for index in reverse 0..size { bytes.push(u8.wrap(number >> (8 * index))) }
}

fn Reader.number(edit self, size: Width) -> Int? {
  claim if size <= old @rest.size {
    result == big_endian((old @rest)[..size]) and @rest == (old @rest)[size..]
  } else {
    result is none
  }

  if @rest.size < size { return none }
  var number = 0
  for byte in @rest[..size] { number = number * 256 + Int(byte) }
  @rest = @rest[size..]
  number
}

fn Reader.one_of<T: Copy>(edit self, choices: [T]) -> T? { choices.get(try @number(1)) }

// ## The background

spec fn background_bytes(recipe: Recipe) -> List<u8> {
  [u8(Int(recipe.design)), u8(Int(recipe.is_plain))] + big_endian_bytes(recipe.seed, 2)
}

fn put_background(edit bytes: List<u8>, recipe: Recipe) {
  claim bytes == old bytes + background_bytes(recipe)

  put(edit bytes, Int(recipe.design), 1)
  put(edit bytes, Int(recipe.is_plain), 1)
  put(edit bytes, recipe.seed, 2)
}

// Returns a recipe with no marks.
fn Reader.background(edit self) -> Recipe? {
  claim every sent: Recipe {
    if (old @rest).starts_with(background_bytes(sent)) {
      result == Recipe { ..sent, marks: [] } and old @rest == background_bytes(sent) + @rest
    }
  }

  Recipe {
    design: try @one_of(Design.all),
    is_plain: try @one_of([false, true]),
    seed: u16(try @number(2)),
  }
}

// ## The marks

spec fn marks_bytes(marks: [Mark]) -> List<u8> {
  big_endian_bytes(marks.size, 2) + marks.flat_map(mark_bytes)
}

// Each count has to fit in its two bytes.
spec fn can_be_counted(marks: [Mark]) -> Bool {
  marks.size < 65536 and every mark in marks { mark.point_count() < 65536 }
}

fn put_marks(edit bytes: List<u8>, marks: [Mark]) {
  claim bytes == old bytes + marks_bytes(marks)

  put(edit bytes, marks.size, 2)
  for i, mark in marks {
    invariant bytes == old bytes + big_endian_bytes(marks.size, 2) + marks[..i].flat_map(mark_bytes)

    put_mark(edit bytes, mark)
  }
}

fn Reader.marks(edit self) -> List<Mark>? {
  claim every sent: List<Mark> {
    if can_be_counted(sent) and (old @rest).starts_with(marks_bytes(sent)) {
      result == sent and old @rest == marks_bytes(sent) + @rest
    }
  }

  var marks = List<Mark>()
  count = try @number(2)
  for i in 0..count {
    invariant every sent: List<Mark> {
      if can_be_counted(sent) and (old @rest).starts_with(marks_bytes(sent)) {
        count == sent.size
          and marks == sent[..i]
          and old @rest == big_endian_bytes(count, 2) + sent[..i].flat_map(mark_bytes) + @rest
      }
    }

    marks.push(try @mark())
  }

  marks
}

spec fn mark_bytes(mark: Mark) -> List<u8> {
  match mark {
    :stroke(stroke) => stroke_bytes(stroke)
    :shape(shape) => [u8(255)] + shape_bytes(shape)
    :words(words) => [u8(254)] + words_bytes(words)
  }
}

fn put_mark(edit bytes: List<u8>, mark: Mark) {
  claim bytes == old bytes + mark_bytes(mark)

  match mark {
    :stroke(stroke) => put_stroke(edit bytes, stroke)
    :shape(shape) => {
      put(edit bytes, shape_tag, 1)
      put_shape(edit bytes, shape)
    }
    :words(words) => {
      put(edit bytes, words_tag, 1)
      put_words(edit bytes, words)
    }
  }
}

fn Reader.mark(edit self) -> Mark? {
  claim every sent: Mark {
    if sent.point_count() < 65536 and (old @rest).starts_with(mark_bytes(sent)) {
      result == sent and old @rest == mark_bytes(sent) + @rest
    }
  }

  if @skip(shape_tag) { return Mark.shape(try @shape()) }
  if @skip(words_tag) { return Mark.words(try @words()) }
  Mark.stroke(try @stroke())
}

// Returns false, and reads nothing, unless the tag is next.
fn Reader.skip(edit self, tag: u8) -> Bool {
  if @rest.first() != tag { return false }
  @rest = @rest[1..]
  true
}

// ## A stroke

spec fn stroke_bytes(stroke: Stroke) -> List<u8> {
  brush_bytes(stroke.brush) + dabs_bytes(stroke.dabs)
}

fn put_stroke(edit bytes: List<u8>, stroke: Stroke) {
  claim bytes == old bytes + stroke_bytes(stroke)

  put_brush(edit bytes, stroke.brush)
  put_dabs(edit bytes, stroke.dabs)
}

fn Reader.stroke(edit self) -> Stroke? {
  claim every sent: Stroke {
    if sent.dabs.size < 65536 and (old @rest).starts_with(stroke_bytes(sent)) {
      result == sent and old @rest == stroke_bytes(sent) + @rest
    }
  }

  brush = try @brush()
  dabs = try @dabs()
  if dabs.is_empty() { return none }
  Stroke { brush, dabs }
}

// ## A stroke's brush

spec fn brush_bytes(brush: Brush) -> List<u8> {
  [u8(Int(brush.hue)), u8(Int(brush.breadth)), u8(Int(brush.is_mirrored))]
}

fn put_brush(edit bytes: List<u8>, brush: Brush) {
  claim bytes == old bytes + brush_bytes(brush)

  put(edit bytes, Int(brush.hue), 1)
  put(edit bytes, Int(brush.breadth), 1)
  put(edit bytes, Int(brush.is_mirrored), 1)
}

fn Reader.brush(edit self) -> Brush? {
  claim every sent: Brush {
    if (old @rest).starts_with(brush_bytes(sent)) {
      result == sent and old @rest == brush_bytes(sent) + @rest
    }
  }

  Brush {
    hue: try @one_of(Hue.all),
    breadth: try @one_of(Breadth.all),
    is_mirrored: try @one_of([false, true]),
  }
}

// ## A shape

spec fn shape_bytes(shape: Shape) -> List<u8> {
  [u8(Int(shape.hue)), u8(Int(shape.is_mirrored))] + dabs_bytes(shape.dabs)
}

fn put_shape(edit bytes: List<u8>, shape: Shape) {
  claim bytes == old bytes + shape_bytes(shape)

  put(edit bytes, Int(shape.hue), 1)
  put(edit bytes, Int(shape.is_mirrored), 1)
  put_dabs(edit bytes, shape.dabs)
}

fn Reader.shape(edit self) -> Shape? {
  claim every sent: Shape {
    if sent.dabs.size < 65536 and (old @rest).starts_with(shape_bytes(sent)) {
      result == sent and old @rest == shape_bytes(sent) + @rest
    }
  }

  Shape {
    hue: try @one_of(Hue.all),
    is_mirrored: try @one_of([false, true]),
    dabs: try Corners.of(try @dabs()),
  }
}

// ## Words

spec fn words_bytes(words: Words) -> List<u8> {
  [u8(Int(words.hue)), u8(Int(words.breadth))]
    + dab_bytes(words.center)
    + phrase_bytes(words.letters)
}

fn put_words(edit bytes: List<u8>, words: Words) {
  claim bytes == old bytes + words_bytes(words)

  put(edit bytes, Int(words.hue), 1)
  put(edit bytes, Int(words.breadth), 1)
  put_dab(edit bytes, words.center)
  put_phrase(edit bytes, words.letters)
}

fn Reader.words(edit self) -> Words? {
  claim every sent: Words {
    if (old @rest).starts_with(words_bytes(sent)) {
      result == sent and old @rest == words_bytes(sent) + @rest
    }
  }

  Words {
    hue: try @one_of(Hue.all),
    breadth: try @one_of(Breadth.all),
    center: try @dab(),
    letters: try @phrase(),
  }
}

// A letter is its position in the alphabet, so even undoing the base64 doesn't show the words.
spec fn phrase_bytes(phrase: Phrase) -> List<u8> {
  [u8(phrase.size)] + phrase.map(letter => u8(letter))
}

fn put_phrase(edit bytes: List<u8>, phrase: Phrase) {
  claim bytes == old bytes + phrase_bytes(phrase)

  put(edit bytes, phrase.size, 1)
  bytes.append(phrase.map(letter => u8(letter)))
}

fn Reader.phrase(edit self) -> Phrase? {
  claim every sent: Phrase {
    if (old @rest).starts_with(phrase_bytes(sent)) {
      result == sent and old @rest == phrase_bytes(sent) + @rest
    }
  }

  var letters = List<Letter>()
  count = try @number(1)
  for i in 0..count {
    invariant every j in 0..i { letters[j] == (old @rest)[1 + j] }

    letters.push(try Letter.of(try @number(1)))
  }

  Phrase.of(letters)
}

// ## Dabs

spec fn dabs_bytes(dabs: [Dab]) -> List<u8> {
  big_endian_bytes(dabs.size, 2) + dabs.flat_map(dab_bytes)
}

fn put_dabs(edit bytes: List<u8>, dabs: [Dab]) {
  claim bytes == old bytes + dabs_bytes(dabs)

  put(edit bytes, dabs.size, 2)
  for i, dab in dabs {
    invariant bytes == old bytes + big_endian_bytes(dabs.size, 2) + dabs[..i].flat_map(dab_bytes)

    put_dab(edit bytes, dab)
  }
}

fn Reader.dabs(edit self) -> List<Dab>? {
  claim every sent: List<Dab> {
    if sent.size < 65536 and (old @rest).starts_with(dabs_bytes(sent)) {
      result == sent and old @rest == dabs_bytes(sent) + @rest
    }
  }

  var dabs = List<Dab>()
  count = try @number(2)
  for i in 0..count {
    invariant every sent: List<Dab> {
      if sent.size < 65536 and (old @rest).starts_with(dabs_bytes(sent)) {
        count == sent.size
          and dabs == sent[..i]
          and old @rest == big_endian_bytes(count, 2) + sent[..i].flat_map(dab_bytes) + @rest
      }
    }

    dabs.push(try @dab())
  }

  dabs
}

spec fn dab_bytes(dab: Dab) -> List<u8> { big_endian_bytes((dab.x + 64) * 4096 + dab.y + 64, 3) }

fn put_dab(edit bytes: List<u8>, dab: Dab) {
  claim bytes == old bytes + dab_bytes(dab)

  put(edit bytes, (dab.x + overshoot) * coordinate_range + dab.y + overshoot, 3)
}

fn Reader.dab(edit self) -> Dab? {
  claim every sent: Dab {
    if (old @rest).starts_with(dab_bytes(sent)) {
      result == sent and old @rest == dab_bytes(sent) + @rest
    }
  }

  packed = try @number(3)
  x = try Coordinate.of(packed / coordinate_range - overshoot)
  y = try Coordinate.of(packed % coordinate_range - overshoot)
  Dab { x, y }
}
