fn spelled(typed: Str) -> Text {
  spelling = Spelling(typed)
  text = spelling.letters.map(letter => "{alphabet[letter]}").join("")
  if spelling.stranger is some(stranger) { "{text} without {stranger}" } else { text }
}

test spelled {
  ""                            => ""
  "   "                         => ""
  "  happy   birthday "         => "HAPPY BIRTHDAY"
  "zoë’s 9 <3"                  => "ZOË'S 9 ♥"
  "abcdefghijklmnopqrstuvwxyz"  => "ABCDEFGHIJKLMNOPQRSTUVWXYZ"
  "0123456789.,!?'-&♥"          => "0123456789.,!?'-&♥"
  "àáâãäçèéêëìíîïñòóôõöùúûü"    => "ÀÁÂÃÄÇÈÉÊËÌÍÎÏÑÒÓÔÕÖÙÚÛÜ"
  "zoe\u{308}\u{a0}♥\u{fe0f}"   => "ZOË ♥"
  "  i \u{2764}\u{fe0f} you "   => "I ♥ YOU"
  "I \u{2764} YOU"              => "I ♥ YOU"
  "\u{2764}\u{2764}\u{fe0f}<3♥" => "♥♥♥♥"
  "a\u{2764}\u{fe0f}\u{200d}🔥" => "A without \u{2764}\u{fe0f}\u{200d}🔥"
  "‘tis 2026–27 — wait…"        => "'TIS 2026-27 - WAIT..."
  "♥\u{fe0e}\u{2764}\u{fe0e}"   => "♥♥"
  "“hi”"                        => "HI without “"
  "HI 你好"                     => "HI without 你"
  "a < 3"                       => "A 3 without <"
  "straße"                      => "STRAE without ß"
  "a\u{30a}sa"                  => "SA without a\u{30a}"
  "ok👍🏽"                        => "OK without 👍🏽"
}

// What a keyboard may write, and what the person meant by it.
table Piece         | typed: Str         | meant: Str {
  opening           | "‘"                | "'"
  closing           | "’"                | "'"
  en_dash           | "–"                | "-"
  em_dash           | "—"                | "-"
  ellipsis          | "…"                | "..."
  text_heart        | "♥\u{fe0e}"        | "<3"
  emoji_heart       | "♥\u{fe0f}"        | "<3"
  heavy_heart       | "\u{2764}"         | "<3"
  heavy_text_heart  | "\u{2764}\u{fe0e}" | "<3"
  heavy_emoji_heart | "\u{2764}\u{fe0f}" | "<3"
  letter            | "é"                | "É"
  gap               | " "                | " "
  quotation         | "”"                | "”"
}

test "any mix of a keyboard's forms is spelled as what was meant" (pieces: List<Piece>) {
  expect Spelling(pieces.map(it => it.typed).join(""))
    == Spelling(pieces.map(it => it.meant).join(""))
}

test "no other punctuation or symbol near those gets in" {
  var allowed = ""
  for number in 0x2000..0x2800 {
    character = "{Char(number)}"
    if not Spelling(character).letters.is_empty() { allowed.add(character) }
  }

  // Unicode counts the kelvin sign, U+212A, as the letter K.
  expect allowed == "–—‘’…\u{212a}♥\u{2764}"
}
