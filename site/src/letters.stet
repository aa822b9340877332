// The characters that words can have, and how what's typed becomes them.
import unicode

// A link gives a letter as its position, so a new one has to go at the end.
pub const alphabet: List<Char> =
  " ABCDEFGHIJKLMNOPQRSTUVWXYZ0123456789.,!?'-&♥ÀÁÂÃÄÇÈÉÊËÌÍÎÏÑÒÓÔÕÖÙÚÛÜ".chars.list()

pub type Letter = Int where 0 <= it < alphabet.size

pub const space: Letter = 0
pub const max_letters = 60

pub type Phrase = List<Letter> where 1 <= it.size <= max_letters

// `stranger` is the first character that had to be left out, as it was typed.
pub data Spelling { letters: List<Letter> = [], stranger: Text? = none }

pub fn Spelling.new(typed: Str) -> Spelling {
  claim is_tidy(result.letters)

  var letters = List<Letter>(), stranger: Text? = none, is_after_space = false
  for character in unicode.graphemes(typed.replace("<3", "♥")) {
    letter = letter_for(character) else {
      if stranger is none { stranger = character }
      continue
    }

    if letter != space {
      if is_after_space and not letters.is_empty() { letters.push(space) }
      letters.push(letter)
    }

    is_after_space = letter == space
  }

  Spelling { letters, stranger }
}

fn letter_for(character: Str) -> Letter? {
  if unicode.trim(character).is_empty() { return space }

  // A phone's heart may be the heavy one, U+2764, and comes with a code that asks for it in color.
  plain = unicode.nfc(character).replace("❤", "♥").replace("♥\u{fe0f}", "♥")
  [single] = plain.chars.list() else return none
  alphabet.find(if single == '’' { '\'' } else { unicode.upper_char(single) })
}

// Whether every space is a single one, between two words.
pub fn is_tidy(letters: [Letter]) -> Bool {
  for i, letter in letters {
    if letter == space and (i == 0 or i == letters.size - 1 or letters[i - 1] == space) {
      return false
    }
  }

  true
}
