// One placing of words on the glass.
import ./breadth { Breadth }
import ./brush { Brush }
import ./dab { Dab }
import ./edges { glass_height, glass_width }
import ./geometry { Point }
import ./glass { Hue }
import ./lettering { cut_letter }
import ./letters { Phrase, is_tidy }
import ./picture { Picture }
import ./typeface { glyph_of }
import ./typesetting { Block, rim }

pub const points_per_letter = 10

pub data Words { hue: Hue, breadth: Breadth, center: Dab, letters: Phrase }

// Centers words as near to `wanted` as the glass allows. Returns none if they don't fit on it.
pub fn Words.near(wanted: Dab, letters: Phrase, brush: Brush) -> Words? {
  spec set = Block(letters, brush.breadth)
  claim (result is none) == (set.width > 1024 or set.height > 704)
  claim if result is some(words) {
    words.is_on_glass()
      and (words.letters, words.hue, words.breadth) == (letters, brush.hue, brush.breadth)
  }

  // They're only moved if they have to be.
  claim if result is some(words) and (Words { ..words, center: wanted }).is_on_glass() {
    words.center == wanted
  }

  block = Block(letters, brush.breadth)
  if block.width > glass_width or block.height > glass_height { return none }
  center = Dab {
    x: middle_within(wanted.x, block.width, edges.left, edges.right),
    y: middle_within(wanted.y, block.height, edges.top, edges.bottom),
  }

  Words { hue: brush.hue, breadth: brush.breadth, center, letters }
}

fn middle_within(wanted: Int, length: Int, low: Int, high: Int) -> Int {
  (wanted - length / 2).clamp(low, high - length) + length / 2
}

data Rectangle { left: Int, top: Int, right: Int, bottom: Int }

fn Words.rectangle(self) -> Rectangle {
  block = Block(@letters, @breadth)
  (left, top) = (@center.x - block.width / 2, @center.y - block.height / 2)
  Rectangle { left, top, right: left + block.width, bottom: top + block.height }
}

pub fn Words.is_on_glass(self) -> Bool {
  box = @rectangle()
  box.left >= edges.left
    and box.right <= edges.right
    and box.top >= edges.top
    and box.bottom <= edges.bottom
}

// Whether the paintbox could have placed these. A link could say anything.
pub fn Words.is_sound(self) -> Bool { is_tidy(@letters) and @is_on_glass() }

pub fn Words.paint(self, edit picture: Picture) {
  (box, scale) = (@rectangle(), F64(@breadth.letter_height) / 100.0)
  for (letter, corner) in Block(@letters, @breadth).corners {
    on_glass = Point(F64(box.left) + corner.x, F64(box.top) + corner.y)
    cut_letter(edit picture, glyph_of(letter), on_glass, scale, F64(rim), @hue)
  }
}

pub fn Words.covers(self, point: Point) -> Bool {
  box = @rectangle()
  F64(box.left) <= point.x <= F64(box.right) and F64(box.top) <= point.y <= F64(box.bottom)
}
