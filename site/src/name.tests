import test_tabs { BrowserTab, css, wait }
import ./brush { Brush }
import ./dab { Dab }
import ./helpers {
  caption_of, click_at, drag_and_lift, fish_link, open_page, points_per_mark, start_painting,
}
import ./letters { Spelling }
import ./stroke { Stroke }

const jade_brush = Brush { hue: :jade, breadth: :broad, is_mirrored: true }
const dot = Mark.stroke(Stroke { brush: jade_brush, dabs: [Dab { x: 500, y: 300 }] })

fn placed(typed: Str, x: Int, y: Int) -> Mark {
  :words(Words {
    hue: :gold,
    breadth: :fine,
    center: Dab { x, y },
    letters: Spelling(typed).letters,
  })
}

test "a drawing with no words has no name" {
  expect name_from([]) is none and name_from([dot]) is none
}

test "a name spells words as the glass does, even under later paint" {
  expect name_from([placed(" zoë’s  9 <3", 500, 300), dot]) == "ZOË'S 9 ♥"
}

test "the highest center comes first, then the leftmost, and then the earliest" {
  expect name_from([placed("A", 100, 301), placed("B", 900, 300)]) == "B / A"
  expect name_from([placed("A STARTS FURTHER LEFT", 501, 300), placed("B", 500, 300)])
    == "B / A STARTS FURTHER LEFT"
  expect name_from(["B", "C", "A", "B"].map(typed => placed(typed, 500, 300))) == "B / C / A / B"
}

// There are only nine centers, so ties are common.
type Line = Int where 1 <= it <= 3

test "a name is what's found by reading the glass row by row" (spots: List<(Line, Line)?>) {
  var marks = List<Mark>(), found = List<Text>()
  for i, spot in spots {
    marks.push(if spot is some((x, y)) { placed("{i}", 200 * x, 200 * y) } else { dot })
  }

  for row in 1..=3 {
    for column in 1..=3 {
      for i, spot in spots {
        if spot is some((x, y)) and x == column and y == row { found.push("{i}") }
      }
    }
  }

  expect name_from(marks) == if found.is_empty() { none } else { some(found.join(" / ")) }
}

// ## On the page

// ZOË was placed at (512, 520), and then HAPPY BIRTHDAY at (512, 220).
const greeting_link = "/#AQIAAAkAAv4NASQCSAMaDzb-BAIkARwOCAEQEBkAAgkSFAgEARk"

// AL was placed at (800, 384), and then HI at (200, 384).
const hi_al_link = "/#AQABAAkAAv4EATYBwAIBDP4EARCBwAIICQ"

const invitation_link = "/#AQABAAkAAv4EACQBCCwUCAUADAEOFAUSDhMAARIFAAwJFAABDgQAFAgFAA4PDwQMBRMAARIFAAgPFP4EACQCNBIDDw0FAA8WBRIAARQAEwUWBQ4"

fn pull(tab: BrowserTab) {
  tab.press("end")
  wait(3s)
}

fn description_of(tab: BrowserTab) -> Text? { tab.attribute(css("canvas"), "aria-label") }

fn expect_named(tab: BrowserTab, name: Str) {
  expect tab.title() == "{name} - The Noodle Window"
  expect description_of(tab) == "A hand-painted window, in 1,024 strands. It says: {name}"
  expect caption_of(tab) == "A hand-painted window, in 1,024 strands"
}

fn expect_unnamed(tab: BrowserTab, caption: Str) {
  expect tab.title() == "The Noodle Window"
  expect description_of(tab) == caption and caption_of(tab) == caption
}

test "a greeting's name keeps up with Remove, Undo, Redo and Wipe" with test_tabs {
  set_time_limit(120s)
  tab = open_page(greeting_link)
  pull(tab)
  expect_named(tab, "HAPPY BIRTHDAY / ZOË")

  for control in ["Paint", "Remove"] { tab.click(control) }
  click_at(tab, 512.0, 520.0)
  expect_named(tab, "HAPPY BIRTHDAY")
  tab.click("Undo")
  expect_named(tab, "HAPPY BIRTHDAY / ZOË")
  tab.click("Redo")
  expect_named(tab, "HAPPY BIRTHDAY")
  for control in ["Wipe", "Wipe it"] { tab.click(control) }
  expect_unnamed(tab, "Fireworks over the pagoda, in 1,024 strands")
  tab.click("Undo")
  expect_named(tab, "HAPPY BIRTHDAY")
}

test "words name a window once they're placed, and every heart gives the same link" with test_tabs {
  set_time_limit(120s)
  tab = open_page()
  tab.click("Fish")
  wait(3s)
  start_painting(tab)
  tab.click("Words")
  var addresses = Set<Text>()
  for typed in ["  i \u{2764}\u{fe0f} you ", "I \u{2764} YOU", "i <3 you"] {
    tab.type("Your words", typed)
    expect tab.attribute("Your words", "aria-invalid") == "false"
    expect_unnamed(tab, "Koi round a lotus, in 1,024 strands")
    tab.press("enter")
    expect_named(tab, "I ♥ YOU")
    addresses.add(tab.address())
    tab.click("Undo")
  }

  expect addresses.size == 1
}

test "a name has words that are painted over, and none that are in the field" with test_tabs {
  set_time_limit(120s)
  tab = open_page(hi_al_link)
  pull(tab)
  expect_named(tab, "HI / AL")

  for control in ["Paint", "Shape", "Ruby"] { tab.click(control) }
  drag_and_lift(tab, [(650.0, 280.0), (950.0, 280.0), (950.0, 490.0), (650.0, 490.0)])
  expect points_per_mark(tab) == [20, 20, 4]
  expect_named(tab, "HI / AL")

  tab.click("Words")
  tab.type("Your words", "THERE")
  expect_named(tab, "HI / AL")
  tab.press("enter")
  expect_named(tab, "HI / THERE / AL")
}

test "a name of 65 characters is cut in the title alone, and one of 60 isn't" with test_tabs {
  set_time_limit(120s)
  lanterns = "THE LANTERNS ARE LIT AND THE NOODLES ARE HOT"
  tab = open_page(invitation_link)
  pull(tab)
  expect tab.title() == "{lanterns} / COME OVER AT… - The Noodle Window"
  expect description_of(tab)
    == "A hand-painted window, in 1,024 strands. It says: {lanterns} / COME OVER AT SEVEN"

  for control in ["Paint", "Remove"] { tab.click(control) }
  click_at(tab, 512.0, 500.0)
  for control in ["Fine brush", "Words"] { tab.click(control) }
  tab.type("Your words", "COME AT SEVEN")
  click_at(tab, 512.0, 500.0)
  tab.press("enter")
  expect_named(tab, "{lanterns} / COME AT SEVEN")
}

test "no name outlasts its drawing, when a link or a new window takes its place" with test_tabs {
  set_time_limit(120s)
  tab = open_page(greeting_link)
  pull(tab)
  tab.visit(hi_al_link)
  expect_unnamed(tab, "Two noodles of glass")
  pull(tab)
  expect_named(tab, "HI / AL")

  tab.visit(fish_link)
  pull(tab)
  expect_unnamed(tab, "A hand-painted window, in 1,024 strands")

  tab.back()
  pull(tab)
  expect_named(tab, "HI / AL")
  for control in ["Fish", "Melt it down"] { tab.click(control) }
  wait(5s)
  pull(tab)
  expect_unnamed(tab, "Koi round a lotus, in 1,024 strands")
}

// This has all of the page's text, even what's only for a screen reader.
fn spells_greeting(tab: BrowserTab) -> Bool {
  text = "{tab.title()} {tab.screen()} {tab.texts(css("body, [aria-live]")).join(" ")}"
  text.contains("HAPPY") or text.contains("ZOË")
}

test "a greeting is spelled only while its window is finished" with test_tabs {
  set_time_limit(120s)
  tab = open_page(greeting_link)
  for folds in ["0", "5", "9", "9.995", "10", "9.995", "0"] {
    tab.type("Folds", folds)
    expect spells_greeting(tab) == (folds == "10")
  }

  tab.click("Paint")
  expect not spells_greeting(tab)
  wait(3s)
  tab.click("Words")
  tab.type("Your words", "AL")
  tab.click("Fold it away")
  expect_named(tab, "HAPPY BIRTHDAY / AL / ZOË")
  wait(500ms)
  expect not spells_greeting(tab)

  pull(tab)
  expect spells_greeting(tab)
  tab.reload()
  expect_unnamed(tab, "Two noodles of glass")
}
