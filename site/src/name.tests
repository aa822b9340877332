import ./letters { Spelling }
import ./stroke { Brush, Dab, Stroke }

const brush = Brush { hue: :jade, breadth: :broad, is_mirrored: true }
const dot = Mark.stroke(Stroke { brush, dabs: [Dab { x: 500, y: 300 }] })

fn placed(typed: Str, x: Int, y: Int) -> Mark {
  :words(Words {
    hue: :gold,
    breadth: :fine,
    center: Dab { x, y },
    letters: Spelling(typed).letters,
  })
}

test "a drawing with no words has no name" {
  expect name_from([]) is none and name_from([dot]) is none
}

test "a name spells words as the glass does, even under later paint" {
  expect name_from([placed(" zoë’s  9 <3", 500, 300), dot]) == "ZOË'S 9 ♥"
}

test "the highest center comes first, then the leftmost, and then the earliest" {
  expect name_from([placed("A", 100, 301), placed("B", 900, 300)]) == "B / A"
  expect name_from([placed("A STARTS FURTHER LEFT", 501, 300), placed("B", 500, 300)])
    == "B / A STARTS FURTHER LEFT"
  expect name_from(["B", "C", "A", "B"].map(typed => placed(typed, 500, 300))) == "B / C / A / B"
}

// There are only nine centers, so ties are common.
type Line = Int where 1 <= it <= 3

test "a name is what's found by reading the glass row by row" (spots: List<(Line, Line)?>) {
  var marks = List<Mark>(), found = List<Text>()
  for i, spot in spots {
    marks.push(if spot is some((x, y)) { placed("{i}", 200 * x, 200 * y) } else { dot })
  }

  for row in 1..=3 {
    for column in 1..=3 {
      for i, spot in spots {
        if spot is some((x, y)) and x == column and y == row { found.push("{i}") }
      }
    }
  }

  expect name_from(marks) == if found.is_empty() { none } else { some(found.join(" / ")) }
}
