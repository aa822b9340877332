// Sets letters in centered lines, which wrap at spaces. Lengths are in the window's units.
import ./breadth { Breadth }
import ./edges { glass_width }
import ./geometry { Point }
import ./letters { Letter, space }
import ./typeface { glyph_of }

// The width of the lead round a letter. Neighbors share it.
pub const rim = 6

// `corners` has each letter that shows, and where its top left is, from the block's.
pub data Block { width: Int, height: Int, corners: List<(Letter, Point)> }

pub fn Block.new(letters: [Letter], breadth: Breadth) -> Block {
  lines = wrapped(letters, breadth)
  width = lines.map(line => line_width(line, breadth)).max() else 0
  var corners = List<(Letter, Point)>(), y = rim
  for number, line in lines {
    if number > 0 { y += in_units(20, breadth) }
    y += in_units(line.map(letter => -glyph_of(letter).top).max() else 0, breadth)
    var x = (width - line_width(line, breadth)) / 2 + rim
    for letter in line {
      if letter != space { corners.push((letter, Point(F64(x), F64(y)))) }
      x += advance(letter, breadth)
    }

    y += in_units(line.map(letter => glyph_of(letter).bottom).max() else 0, breadth)
  }

  Block { width, height: y + rim, corners }
}

// Each line takes as many words as fit across the glass. A word that's wider has one to itself.
fn wrapped(letters: [Letter], breadth: Breadth) -> List<List<Letter>> {
  var lines = List<List<Letter>>(), start = 0, latest_space: Int? = none
  for index, letter in letters {
    if letter == space { latest_space = index }
    if line_width(letters[start..=index], breadth) <= glass_width { continue }
    cut = latest_space.take() else continue
    lines.push(letters[start..cut])
    start = cut + 1
  }

  lines.push(letters[start..])
  lines
}

fn line_width(line: [Letter], breadth: Breadth) -> Int {
  rim + line.sum(letter => advance(letter, breadth))
}

fn advance(letter: Letter, breadth: Breadth) -> Int {
  in_units(glyph_of(letter).width, breadth) + rim
}

fn in_units(hundredths: Int, breadth: Breadth) -> Int {
  (hundredths * breadth.letter_height).ceil_div(100)
}
