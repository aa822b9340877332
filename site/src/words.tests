import ./glass { hue_of }
import ./glazing { empty_window }
import ./letters { Spelling, alphabet }

const middle = Dab { x: 512, y: 384 }

fn in_gold(text: Str, breadth: Breadth, wanted: Dab = middle) -> Words? {
  Words.near(wanted, Spelling(text).letters, Brush { hue: :gold, breadth, is_mirrored: false })
}

// The rectangle round all the grains of a hue, once words have been painted on amber.
fn extent_of(words: Words?, hue: Hue) -> Rectangle {
  var picture = empty_window()
  (words else panic("the words don't fit")).paint(edit picture)
  var found = Rectangle { left: 1024, top: 768, right: 0, bottom: 0 }
  for column in 0..1024 {
    for row in 0..768 {
      if hue_of(picture.at(column, row)) != hue { continue }
      (found.left, found.right) = (min(found.left, column), max(found.right, column + 1))
      (found.top, found.bottom) = (min(found.top, row), max(found.bottom, row + 1))
    }
  }

  found
}

test "capitals are 48, 80 or 128 units tall, and centered where they're wanted" {
  (breadth, tall) = each((Breadth.fine, 48), (Breadth.medium, 80), (Breadth.broad, 128))
  glass = extent_of(in_gold("HI", breadth), :gold)
  expect (glass.top, glass.bottom) == (384 - tall / 2, 384 + tall / 2)
  expect (glass.left + glass.right - 1024).abs() <= 2
}

// The letters of each line, without the spaces.
fn lines_of(text: Str, breadth: Breadth) -> Text {
  words = in_gold(text, breadth) else return "don't fit"
  corners = Block(words.letters, breadth).corners
  var lines = ""
  for i, (letter, corner) in corners {
    if i > 0 and corner.y > corners[i - 1].1.y { lines.add("/") }
    lines.push_char(alphabet[letter])
  }

  lines
}

test lines_of {
  "HAPPY BIRTHDAY", :fine                 => "HAPPYBIRTHDAY"
  "HAPPY BIRTHDAY", :broad                => "HAPPY/BIRTHDAY"
  "HAPPY NEW YEAR TO YOU ALL", :broad     => "HAPPY/NEWYEAR/TOYOUALL"  // That line is just 1,024 wide.
  "WWWWWW WWWWWW WWWWWW WWWWWW", :broad   => "WWWWWW/WWWWWW/WWWWWW/WWWWWW"
  "WWWWWW WWWWWW WWWWWW WWWWWW W", :broad => "don't fit"
  "A WWWWWWW", :broad                     => "don't fit"
}

test "a short line is centered over a long one" {
  words = in_gold("I WWWWWW", :broad) else panic("the words don't fit")
  var picture = empty_window()
  words.paint(edit picture)
  hues = [485, 495, 505, 519, 529, 539].map(column => hue_of(picture.at(column, 300)))
  expect hues == [Hue.amber, :lead, :gold, :gold, :lead, :amber]
}

test "every letter's lead reaches the sides of its rectangle, and stays inside it" {
  set_time_limit(120s)
  (character, breadth) = (each(alphabet[1..]), each(Breadth.all))
  words = in_gold("{character}", breadth) else panic("a letter doesn't fit")
  (box, lead) = (words.rectangle(), extent_of(words, :lead))
  expect 0 <= lead.left - box.left <= 2 and 0 <= box.right - lead.right <= 2
  expect box.top <= lead.top and lead.bottom <= box.bottom
}

test "words that are pushed into a corner lose nothing, even an accent or a tail" {
  (text, breadth) = ("ÉMILIE & FRANÇOIS", each(Breadth.all))
  whole = extent_of(in_gold(text, breadth), :lead)
  (across, down) = (whole.right - whole.left, whole.bottom - whole.top)
  for wanted in [Dab { x: -64, y: -64 }, Dab { x: 1088, y: 1088 }] {
    lead = extent_of(in_gold(text, breadth, wanted: wanted), :lead)
    expect (lead.right - lead.left, lead.bottom - lead.top) == (across, down)
    expect (lead.left <= 2 and lead.top <= 34) or (lead.right >= 1022 and lead.bottom >= 734)
  }
}

test "words are hit anywhere in the rectangle round them, and nowhere else" {
  words = in_gold("I WWWWWW", :broad) else panic("the words don't fit")
  lead = extent_of(words, :lead)
  for (x, is_across) in [
    (lead.left - 3, false),
    (lead.left, true),
    (lead.right, true),
    (lead.right + 3, false),
  ] {
    for (y, is_level) in [
      (lead.top - 3, false),
      (lead.top, true),
      (lead.bottom, true),
      (lead.bottom + 3, false),
    ] {
      expect words.covers(Point(F64(x), F64(y))) == (is_across and is_level)
    }
  }
}
