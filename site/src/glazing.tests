import ./glass { hue_of }

test "a pane is filled, has lead round it, and leaves its notch alone" {
  var picture = empty_window()
  arrow = [
    Point(100.0, 100.0), Point(300.0, 100.0), Point(200.0, 200.0), Point(300.0, 300.0),
    Point(100.0, 300.0),
  ]
  pane(edit picture, arrow, Tint(:jade))
  hues = [90, 100, 120, 200, 280, 300, 310].map(row => hue_of(picture.at(250, row)))
  expect hues == [Hue.amber, :lead, :jade, :amber, :jade, :lead, :amber]
  expect hue_of(picture.at(100, 200)) == :lead
}

test "a ribbon that runs off the window doesn't touch the hem" {
  var picture = empty_window()
  ribbon(edit picture, [Point(5.0, -500.0), Point(5.0, 5000.0)], 20.0, Tint(:ruby))
  hues = [31, 32, 735, 736].map(row => hue_of(picture.at(0, row)))
  expect hues == [Hue.amber, :ruby, :ruby, :amber]
  expect hue_of(picture.at(24, 400)) == :ruby and hue_of(picture.at(25, 400)) == :amber
}
