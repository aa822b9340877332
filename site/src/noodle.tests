import ./glass { Hue }

const blue = Hue.cobalt.toned(2)
const red = Hue.ruby.toned(5)

fn red_flecks(picture: Picture, side: Side) -> List<(Int, Int)> {
  Noodle(picture, side).flecks.filter(it => it.glass == red).map(it => (Int(it.start), Int(it.end)))
}

test "a mark in the picture becomes one fleck, in the noodle for its half" {
  var picture = Picture(blue)
  for row in 100..105 { picture.set(511, row, red) }

  expect red_flecks(picture, :left) == [(100, 105)]
  expect red_flecks(picture, :right).is_empty()
}

test "a noodle's second leg runs up the window's outer edge" {
  var picture = Picture(blue)
  picture.set(1023, 700, red)
  expect red_flecks(picture, :right) == [(768 + 67, 768 + 68)]
}
