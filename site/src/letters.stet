// The characters that words can have, and how what's typed becomes them.
import unicode

// A link gives a letter as its position, so a new one has to go at the end.
pub const alphabet: List<Char> =
  " ABCDEFGHIJKLMNOPQRSTUVWXYZ0123456789.,!?'-&♥ÀÁÂÃÄÇÈÉÊËÌÍÎÏÑÒÓÔÕÖÙÚÛÜ".chars.list()

pub type Letter = Int where 0 <= it < alphabet.size

pub const space: Letter = 0
pub const max_letters = 60

pub type Phrase = List<Letter> where 1 <= it.size <= max_letters

// `stranger` is the first character that had to be left out, as it was typed.
pub data Spelling { letters: List<Letter> = [], stranger: Text? = none }

pub fn Spelling.new(typed: Str) -> Spelling {
  claim is_tidy(result.letters)

  var letters = List<Letter>(), stranger: Text? = none, is_after_space = false
  for character in unicode.graphemes(typed.replace("<3", "♥")) {
    meant = letters_for(character) else {
      if stranger is none { stranger = character }
      continue
    }

    for letter in meant {
      if letter != space {
        if is_after_space and not letters.is_empty() { letters.push(space) }
        letters.push(letter)
      }

      is_after_space = letter == space
    }
  }

  Spelling { letters, stranger }
}

fn letters_for(character: Str) -> List<Letter>? {
  if unicode.trim(character).is_empty() { return [space] }

  var letters = List<Letter>()
  for single in plain_form(unicode.nfc(character)).chars {
    letters.push(try alphabet.find(unicode.upper_char(single)))
  }

  letters
}

// What a keyboard makes by itself. A heart may be the heavy one, U+2764, and may come with a code
// that asks for it as text or in color.
table plain_form(character: Str) -> Str {
  "‘" or "’"                        => "'"
  "–" or "—"                        => "-"
  "…"                               => "..."
  "♥\u{fe0e}" or "♥\u{fe0f}"        => "♥"
  "❤" or "❤\u{fe0e}" or "❤\u{fe0f}" => "♥"
  else                              => character
}

// Whether every space is a single one, between two words.
pub fn is_tidy(letters: [Letter]) -> Bool {
  for i, letter in letters {
    if letter == space and (i == 0 or i == letters.size - 1 or letters[i - 1] == space) {
      return false
    }
  }

  true
}
