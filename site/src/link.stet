// Writes a recipe as a code for a link, and reads it back.
//
// A code is base64. It has a version, the design, whether it's plain, the seed and a count of
// strokes. Each stroke has its brush, a count of dabs, and three bytes for each dab. Designs, hues
// and breadths are written as their positions, so a new one has to go at the end of its table.
import codec
import ./design { Design }
import ./glass { Hue }
import ./recipe { Recipe, max_dabs }
import ./stroke { Breadth, Brush, Coordinate, Dab, Stroke, overshoot }

const version = 1
const coordinate_range = 4096

pub fn to_code(recipe: Recipe) -> Text {
  var bytes = List<u8>()
  for byte in [version, Int(recipe.design), Int(recipe.is_plain)] { put(edit bytes, byte, 1) }
  put(edit bytes, recipe.seed, 2)
  put(edit bytes, recipe.strokes.size, 2)
  for stroke in recipe.strokes {
    brush = stroke.brush
    for byte in [Int(brush.hue), Int(brush.breadth), Int(brush.is_mirrored)] {
      put(edit bytes, byte, 1)
    }

    put(edit bytes, stroke.dabs.size, 2)
    for dab in stroke.dabs {
      put(edit bytes, (dab.x + overshoot) * coordinate_range + dab.y + overshoot, 3)
    }
  }

  codec.base64_url(bytes)
}

fn put(edit bytes: List<u8>, number: Int, size: Int) {
  for index in reverse 0..size { bytes.push(u8.wrap(number >> (8 * index))) }
}

// Returns none for a code that's cut short or makes no sense.
pub fn from_code(code: Str) -> Recipe? {
  // A link can't bring more paint than a person could put on.
  claim if result is some(recipe) { recipe.strokes.size <= recipe.dab_count() <= max_dabs }

  var reader = Reader { bytes: try codec.from_base64_exact(code, codec.base64_url_safe) }
  if reader.number(1) != version { return none }
  found = try reader.recipe()
  if reader.at == reader.bytes.size and found.dab_count() <= max_dabs { found } else { none }
}

type Reader { bytes: List<u8>, at: Int = 0 }

fn Reader.number(edit self, size: Int) -> Int? {
  var number = 0
  for _ in 0..size {
    number = number * 256 + Int(try @bytes.get(@at))
    @at += 1
  }

  number
}

fn Reader.one_of<T: Copy>(edit self, choices: [T]) -> T? { choices.get(try @number(1)) }

fn Reader.recipe(edit self) -> Recipe? {
  var recipe = Recipe {
    design: try @one_of(Design.all),
    is_plain: try @one_of([false, true]),
    seed: u16(try @number(2)),
  }

  count = try @number(2)
  for _ in 0..count { recipe.strokes.push(try @stroke()) }
  recipe
}

fn Reader.stroke(edit self) -> Stroke? {
  brush = Brush {
    hue: try @one_of(Hue.all),
    breadth: try @one_of(Breadth.all),
    is_mirrored: try @one_of([false, true]),
  }

  var dabs = List<Dab>()
  count = try @number(2)
  for _ in 0..count {
    packed = try @number(3)
    x = try Coordinate.of(packed / coordinate_range - overshoot)
    y = try Coordinate.of(packed % coordinate_range - overshoot)
    dabs.push(Dab { x, y })
  }

  if dabs.is_empty() { return none }
  Stroke { brush, dabs }
}
