const jade_brush = Brush { hue: :jade, breadth: :broad, is_mirrored: false }

test "a recipe comes back from its code, but not from a part of it" (recipe: Recipe, cut: u16) {
  code = to_code(recipe)
  expect from_code(code) == if recipe.dab_count() <= max_dabs { some(recipe) } else { none }
  expect from_code(code.first_bytes(Int(cut) % code.size)) is none
  expect from_code("{code}AAAA") is none
}

test "a garbled code is refused, or else is some other window's" (
  recipe: Recipe,
  at: u16,
  byte: u8,
) {
  var bytes = codec.from_base64(to_code(recipe)) else panic("a code is base64")
  bytes[Int(at) % bytes.size] = byte
  code = codec.base64_url(bytes)
  if from_code(code) is some(other) { expect to_code(other) == code }
}

// This code was put together by hand. Links that people have sent must go on working.
test "the format hasn't changed" {
  stroke = Stroke { brush: jade_brush, dabs: [Dab { x: 150, y: 260 }, Dab { x: -64, y: 1088 }] }
  expected = Recipe { design: :fireworks, seed: 258, is_plain: true, strokes: [stroke] }
  expect from_code("AQIBAQIAAQYCAAACDWFEAASA") == expected
}

test "a full window fits in a link, and one dab more doesn't" {
  count = each(4000, 4001)
  stroke = Stroke { brush: jade_brush, dabs: List.filled(count, Dab { x: 5, y: 5 }) }
  code = to_code(Recipe { design: :fish, seed: 0, strokes: [stroke] })
  expect (from_code(code) is none) == (count == 4001)
}

test "a stroke with no dabs is refused, alone or among real ones" {
  (empty, real): (List<u8>, List<u8>) = ([6, 2, 0, 0, 0], [6, 2, 0, 0, 1, 13, 97, 68])
  expect from_code(code_with([real, real]))?.dab_count() == 2
  expect from_code(code_with([empty])) is none
  expect from_code(code_with([real, empty, real])) is none
  expect from_code(code_with(List.filled(6000, empty))) is none
}

// Puts a code together from its strokes' bytes, as someone with no brush might.
fn code_with(strokes: [List<u8>]) -> Text {
  var bytes: List<u8> = [1, 0, 0, 0, 0]
  bytes.put_be16(u16(strokes.size))
  for stroke in strokes { bytes.extend(stroke) }
  codec.base64_url(bytes)
}
