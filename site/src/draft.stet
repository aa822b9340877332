// Words that have been typed but not yet placed, and whether they can be.
import unicode
import ./brush { Brush }
import ./dab { Dab }
import ./letters { Letter, Spelling, max_letters }
import ./words { Words, points_per_letter }

pub type Refusal =
  | stranger(character: Text)
  | too_long(count: Int)
  | too_large
  | no_room(needed: Int, left: Int)

// `words` is what shows on the glass. It may be there even when there's a refusal, so that the
// letters don't blink while the first half of a `<3` is in the field.
pub data Draft { words: Words? = none, refusal: Refusal? = none }

pub fn Draft.new(spelling: Spelling, wanted: Dab, brush: Brush, points_left: Int) -> Draft {
  // Nothing is cut off silently: unless it's refused, all that was typed is there, and can be
  // added.
  claim if result.refusal is none {
    spelling.stranger is none
      and if result.words is some(words) {
        words.letters == spelling.letters
          and words.is_on_glass()
          and 10 * words.letters.size <= points_left
      } else {
        spelling.letters.is_empty()
      }
  }

  // A refusal's reason is true.
  spec count = spelling.letters.size
  claim match result.refusal {
    none => true
    some(:stranger(character)) => spelling.stranger == character
    some(:too_long(said)) => said == count and count > 60
    some(:too_large) => 1 <= count <= 60 and Words.near(wanted, spelling.letters, brush) is none
    some(:no_room(needed, left)) => needed == 10 * count and left == points_left and needed > left
  }

  var draft = draft_of(spelling.letters, wanted, brush, points_left)
  if spelling.stranger is some(character) { draft.refusal = :stranger(character) }
  draft
}

fn draft_of(letters: [Letter], wanted: Dab, brush: Brush, points_left: Int) -> Draft {
  if letters.is_empty() { return Draft {} }
  if letters.size > max_letters { return Draft { refusal: :too_long(letters.size) } }
  words = Words.near(wanted, copy letters, brush) else return Draft { refusal: :too_large }
  needed = points_per_letter * letters.size
  if needed > points_left {
    return Draft { words, refusal: :no_room(needed, points_left) }
  }

  Draft { words }
}

pub fn Refusal.message(self) -> Text {
  match self {
    :stranger(character) => "{name_of(character)} can't be made in glass. Take it out to go on."
    :too_long(count) =>
      "That's too long: {count.with_commas()} characters, and {max_letters} is the most."
    :too_large => "These words don't fit on the glass. Make them smaller or shorter."
    :no_room(needed, left) =>
      "There isn't room: these words need {needed} points, and the drawing has {left} left."
  }
}

// A character that can't be seen goes by its number.
fn name_of(character: Str) -> Text {
  for part in character.chars {
    if unicode.is_printable(part) and not unicode.is_default_ignorable(part) {
      return "“{character}”"
    }
  }

  "The hidden character {character.chars.list().map(part => "U+{Int(part).hex(4).upper_ascii()}").join(" ")}"
}
