// What a drawing is called, after the words that are placed on it.
import ./letters { alphabet }
import ./mark { Mark }
import ./words { Words }

// Returns none if no words are placed.
pub fn name_from(marks: [Mark]) -> Text? {
  claim (result is none) == every mark in marks { mark is not :words(_) }

  placings = in_reading_order(marks)
  if placings.is_empty() { return none }
  placings.map(spelled).join(" / ")
}

// The sort is stable, so placings with the same center stay in the order that they were made.
fn in_reading_order(marks: [Mark]) -> List<Words> {
  claim is_permutation(result, marks.filter_map(words_in))
  claim every words in result { marks.has(:words(words)) }
  claim every i in 1..result.size { not comes_before(result[i], result[i - 1]) }
  claim keeps_ties(result, marks.filter_map(words_in), comes_before)

  marks.filter_map(words_in).sorted_by(words => (words.center.y, words.center.x))
}

spec fn comes_before(one: Words, other: Words) -> Bool {
  one.center.y < other.center.y
    or (one.center.y == other.center.y and one.center.x < other.center.x)
}

fn words_in(mark: Mark) -> Words? {
  if mark is :words(words) { words } else { none }
}

fn spelled(words: Words) -> Text { words.letters.map(letter => "{alphabet[letter]}").join("") }
