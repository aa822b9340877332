test "a design is the same for the same seed, and varies with it" {
  design = Design.all[each(0..Design.all.size)]
  expect design.picture(7) == design.picture(7)
  expect design.picture(7) != design.picture(8)
}

test "no design has anything in the hems, where the turns would scramble it" (seed: u16) {
  picture = Design.all[Int(seed) % Design.all.size].picture(seed)
  amber = empty_window().at(0, 0)
  for column in 0..1024 {
    for row in 0..32 {
      expect picture.at(column, row) == amber and picture.at(column, 767 - row) == amber
    }
  }
}
