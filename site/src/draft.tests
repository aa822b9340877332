fn message_for(typed: Str, points_left: Int = 4000) -> Text? {
  brush = Brush { hue: :gold, breadth: :fine, is_mirrored: false }
  Draft(Spelling(typed), Dab { x: 512, y: 384 }, brush, points_left).refusal?.message()
}

test "sixty characters are the most, once they've been tidied" {
  expect message_for("  {"<3   ".repeat(29)}hi ") is none
  expect message_for("A ".repeat(31)) == "That's too long: 61 characters, and 60 is the most."
}

test "an ellipsis counts as three characters" {
  letters = "{"A ".repeat(28)}A"
  expect message_for("{letters}…") is none
  expect message_for("{letters}!…") == "That's too long: 61 characters, and 60 is the most."
}

test "a character that isn't allowed is named, even if it's alone or can't be seen" {
  expect message_for("你") == "“你” can't be made in glass. Take it out to go on."
  expect message_for("“hi”") == "““” can't be made in glass. Take it out to go on."
  expect message_for("HI\u{200b}")?.starts_with("The hidden character U+200B can't") == true
}

test "a word isn't broken to make it fit" {
  expect message_for("W".repeat(40))?.starts_with("These words don't fit") == true
}

test "each character needs ten points, spaces too, and an empty field needs none" {
  expect message_for("A B", points_left: 30) is none and message_for(" ", points_left: 0) is none
  expect message_for("A B", points_left: 29)
    == "There isn't room: these words need 30 points, and the drawing has 29 left."
}
