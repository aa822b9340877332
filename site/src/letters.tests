fn spelled(typed: Str) -> Text {
  spelling = Spelling(typed)
  text = spelling.letters.map(letter => "{alphabet[letter]}").join("")
  if spelling.stranger is some(stranger) { "{text} without {stranger}" } else { text }
}

test spelled {
  ""                            => ""
  "   "                         => ""
  "  happy   birthday "         => "HAPPY BIRTHDAY"
  "zoë’s 9 <3"                  => "ZOË'S 9 ♥"
  "abcdefghijklmnopqrstuvwxyz"  => "ABCDEFGHIJKLMNOPQRSTUVWXYZ"
  "0123456789.,!?'-&♥"          => "0123456789.,!?'-&♥"
  "àáâãäçèéêëìíîïñòóôõöùúûü"    => "ÀÁÂÃÄÇÈÉÊËÌÍÎÏÑÒÓÔÕÖÙÚÛÜ"
  "zoe\u{308}\u{a0}♥\u{fe0f}"   => "ZOË ♥"
  "  i \u{2764}\u{fe0f} you "   => "I ♥ YOU"
  "I \u{2764} YOU"              => "I ♥ YOU"
  "\u{2764}\u{2764}\u{fe0f}<3♥" => "♥♥♥♥"
  "a\u{2764}\u{fe0f}\u{200d}🔥" => "A without \u{2764}\u{fe0f}\u{200d}🔥"
  "‘tis 2026–27 — wait…"        => "'TIS 2026-27 - WAIT..."
  "♥\u{fe0e}\u{2764}\u{fe0e}"   => "♥♥"
  "“hi”"                        => "HI without “"
  "HI 你好"                     => "HI without 你"
  "a < 3"                       => "A 3 without <"
  "straße"                      => "STRAE without ß"
  "a\u{30a}sa"                  => "SA without a\u{30a}"
  "ok👍🏽"                        => "OK without 👍🏽"
}
