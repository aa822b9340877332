import ./glass { hue_of }
import ./glazing { empty_window }
import ./letters { Letter, alphabet }
import ./typeface { glyph_of }

// The hues of a square of 200, a column at a time, with a letter's corner at (50, 80).
fn cut_on_amber(letter: Letter, hue: Hue) -> List<Hue> {
  var picture = empty_window()
  cut_letter(edit picture, glyph_of(letter), Point(50.0, 80.0), 0.8, 6.0, hue)
  List.filled_by(200 * 200, i => hue_of(picture.at(i / 200, i % 200)))
}

test "no two letters look the same, and each has lead all round its glass" {
  var seen = Set<List<Hue>>()
  for letter in 0..alphabet.size {
    hues = cut_on_amber(letter, :gold)
    expect not seen.has(hues)
    for i, hue in hues {
      if hue == :gold {
        expect [-200, -1, 1, 200].all(step => hues[i + step] != :amber)
      }
    }

    seen.add(hues)
  }
}

test "a letter of lead keeps its shape" {
  letter = 2
  in_gold = cut_on_amber(letter, :gold).map(hue => hue == :gold)
  expect cut_on_amber(letter, :lead).map(hue => hue == :lead) == in_gold
}
