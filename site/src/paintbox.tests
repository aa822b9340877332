import test_tabs { css, wait }
import ./glass { hue_of }
import ./helpers {
  caption_of, click_at, drag_and_lift, drag_through, draw_square, drawing_in_address, hue_at,
  link_using, move_pointer, on_canvas, open_page, open_plain_glass, points_per_mark, square,
  start_painting,
}

with test_tabs

test "the caption explains each tool, and the paintbox always opens with Brush" {
  set_time_limit(120s)
  tab = open_plain_glass("/", [])
  for (tool, advice) in [("Shape", "Drag an outline"), ("Words", "Type"), ("Remove", "Press")] {
    tab.click(tool)
    expect tab.has_text(css("figcaption"), advice)
  }

  for control in ["Fold it away", "Paint"] { tab.click(control) }
  expect tab.has_text(css("figcaption"), "Paint on the glass")
}

test "a mirrored square is two solid panes and one step, and a tap with Shape is no step" {
  set_time_limit(120s)
  tab = open_plain_glass("/", ["Mirror"])
  draw_square(tab)
  expect hue_at(tab, 200.0, 300.0) == :lead and hue_at(tab, 300.0, 300.0) == :ruby
  expect hue_at(tab, 724.0, 300.0) == :ruby and hue_at(tab, 512.0, 300.0) != :ruby

  picture = (drawing_in_address(tab) else panic("nothing was made")).picture()
  for column in 215..385 {
    for row in 215..385 { expect hue_of(picture.at(column, row)) == :ruby }
  }

  address = tab.address()
  tab.click("Undo")
  click_at(tab, 500.0, 500.0)
  drag_and_lift(tab, square[..2])
  expect tab.address() == "/"
  tab.click("Redo")
  expect tab.address() == address
}

test "a star is gold in its middle too, and the show never moves on from it" {
  set_time_limit(120s)
  tab = open_plain_glass("/", ["Shape"])
  drag_and_lift(tab, [
    (512.0, 150.0), (641.0, 548.0), (303.0, 302.0), (721.0, 302.0), (383.0, 548.0),
  ])
  tab.click("Fold it away")
  tab.type("Pace", "3")
  wait(30s)
  tab.click("Play")
  wait(60s)
  expect caption_of(tab) == "A hand-painted window, in 1,024 strands"
  expect hue_at(tab, 512.0, 250.0) == :gold and hue_at(tab, 512.0, 370.0) == :gold
}

type Ending = lift | interruption | escape | other_tool | folding | reload

test "an outline shows as it's drawn, and is closed however the drag ends" {
  set_time_limit(120s)
  tab = open_plain_glass("/", ["Shape", "Ruby"])
  for index, (x, y) in square {
    (left, top) = on_canvas(tab, x, y)
    if index == 0 { tab.finger_down(css("canvas"), left, top) }
    tab.finger_move(css("canvas"), left, top)
  }

  expect hue_at(tab, 300.0, 200.0) == :ruby and hue_at(tab, 220.0, 300.0) != :ruby
  match each(Ending.all) {
    :lift => tab.finger_up()
    :interruption => tab.cancel_touch()
    :escape => tab.press("escape")
    :other_tool => tab.press_in("Brush", "enter")
    :folding => for control in ["Fold it away", "Paint"] { tab.press_in(control, "enter") }
    :reload => {
      tab.reload()
      tab.press("end")
    }
  }

  wait(3s)
  expect hue_at(tab, 220.0, 300.0) == :ruby and points_per_mark(tab).size == 1
}

test "a shape stops where the points run out, and needs three of them" {
  set_time_limit(120s)
  (used, added) = each((3996, 4), (3997, 3), (3998, 0))
  tab = open_page(link_using(used))
  start_painting(tab)
  draw_square(tab)
  expect points_per_mark(tab).sum() == used + added
  expect tab.has_text(css("figcaption"), "can't hold any more")
}

test "a stroke from the frame pays for its points there, and stops where they run out" {
  set_time_limit(120s)
  tab = open_page(link_using(3997))
  start_painting(tab)
  tab.click("Ruby")
  drag_and_lift(tab, [(-20.0, 100.0), (-20.0, 200.0), (500.0, 200.0), (500.0, 600.0)])
  expect points_per_mark(tab) == [3997, 3] and tab.has_text(css("figcaption"), "can't hold")
  expect hue_at(tab, 5.0, 200.0) == :ruby and hue_at(tab, 500.0, 400.0) != :ruby
}

test "a drag that runs out of points before it reaches the glass makes nothing, and says why" {
  set_time_limit(120s)
  tab = open_page(link_using(3996))
  start_painting(tab)
  tab.click(each("Brush", "Shape"))
  drag_through(tab, List.filled_by(4, i => (-20.0, 100.0 + 50.0 * F64(i))))
  expect not tab.has_text(css("figcaption"), "can't hold any more")
  move_pointer(tab, 500.0, 500.0)
  expect tab.has_text(css("figcaption"), "can't hold any more")
  tab.pointer_up()
  expect points_per_mark(tab) == [3996] and tab.is_disabled("Undo")
}

test "a scribble stops where the points run out, however long it goes on" {
  set_time_limit(240s)
  tab = open_page(link_using(3990))
  start_painting(tab)
  drag_and_lift(tab, List.filled_by(250, i => {
    (F64(112 + (16 * i % 1600 - 800).abs()), 100.0 + 0.32 * F64(i))
  }))

  expect points_per_mark(tab) == [3990, 10]
  some(:stroke(stroke)) = drawing_in_address(tab)?.marks.last() else panic("no stroke is on top")
  expect [stroke.dabs[0], stroke.last_dab()].map(dab => (dab.x, dab.y)) == [(912, 100), (768, 103)]
  expect tab.is_visible("The glass can't hold any more paint. Undo, remove or wipe to make room.")
}
