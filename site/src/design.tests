test "a design is the same for the same seed, and varies with it" {
  design = Design.all[each(0..Design.all.size)]
  expect design.picture(7) == design.picture(7)
  expect design.picture(7) != design.picture(8)
}
