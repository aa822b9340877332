import test_tabs { BrowserTab, css, wait }
import ./glass { hue_of }
import ./helpers {
  caption_of, drag_through, draw_square, drawing_in_address, fish_link, hue_at, link_using,
  marks_in_address, on_canvas, open_page, paint_dot, square, start_painting,
}

with test_tabs

fn open_plain_glass() -> BrowserTab {
  tab = open_page()
  start_painting(tab)
  tab.click("Plain glass")
  tab
}

test "the caption explains each tool, and the paintbox always opens with Brush" {
  set_time_limit(120s)
  tab = open_plain_glass()
  for (tool, advice) in [("Shape", "Drag an outline"), ("Words", "Type"), ("Remove", "Press")] {
    tab.click(tool)
    expect tab.has_text(css("figcaption"), advice)
  }

  for control in ["Fold it away", "Paint"] { tab.click(control) }
  expect tab.has_text(css("figcaption"), "Paint on the glass")
}

test "a mirrored square is two solid panes and one step, and a tap with Shape is no step" {
  set_time_limit(120s)
  tab = open_plain_glass()
  tab.click("Mirror")
  draw_square(tab)
  wait(500ms)
  expect hue_at(tab, 200.0, 300.0) == :lead and hue_at(tab, 300.0, 300.0) == :ruby
  expect hue_at(tab, 724.0, 300.0) == :ruby and hue_at(tab, 512.0, 300.0) != :ruby

  picture = (drawing_in_address(tab) else panic("nothing was made")).picture()
  for column in 215..385 {
    for row in 215..385 { expect hue_of(picture.at(column, row)) == :ruby }
  }

  address = tab.address()
  tab.click("Undo")
  paint_dot(tab, 500.0, 500.0)
  drag_through(tab, square[..2])
  tab.pointer_up()
  expect tab.address() == "/"
  tab.click("Redo")
  expect tab.address() == address
}

test "a star is gold in its middle too, and the show never moves on from it" {
  set_time_limit(120s)
  tab = open_plain_glass()
  tab.click("Shape")
  drag_through(tab, [
    (512.0, 150.0), (641.0, 548.0), (303.0, 302.0), (721.0, 302.0), (383.0, 548.0),
  ])
  tab.pointer_up()
  tab.click("Fold it away")
  tab.type("Pace", "3")
  wait(30s)
  tab.click("Play")
  wait(60s)
  expect caption_of(tab) == "A hand-painted window, in 1,024 strands"
  expect hue_at(tab, 512.0, 250.0) == :gold and hue_at(tab, 512.0, 370.0) == :gold
}

type Ending = lift | interruption | escape | other_tool | folding | reload

test "an outline shows as it's drawn, and is closed however the drag ends" {
  set_time_limit(120s)
  tab = open_plain_glass()
  for control in ["Shape", "Ruby"] { tab.click(control) }
  for index, (x, y) in square {
    (left, top) = on_canvas(tab, x, y)
    if index == 0 { tab.finger_down(css("canvas"), left, top) }
    tab.finger_move(css("canvas"), left, top)
  }

  wait(500ms)
  expect hue_at(tab, 300.0, 200.0) == :ruby and hue_at(tab, 220.0, 300.0) != :ruby
  match each(Ending.all) {
    :lift => tab.finger_up()
    :interruption => tab.cancel_touch()
    :escape => tab.press("escape")
    :other_tool => tab.press_in("Brush", "enter")
    :folding => for control in ["Fold it away", "Paint"] { tab.press_in(control, "enter") }
    :reload => {
      tab.reload()
      tab.press("end")
    }
  }

  wait(3s)
  expect hue_at(tab, 220.0, 300.0) == :ruby and marks_in_address(tab).size == 1
}

test "a shape stops where the points run out, and needs three of them" {
  set_time_limit(120s)
  (used, added) = each((3996, 4), (3997, 3), (3998, 0))
  tab = open_page(link_using(used))
  start_painting(tab)
  draw_square(tab)
  expect marks_in_address(tab).sum() == used + added
  expect tab.has_text(css("figcaption"), "can't hold any more")
}

test "removing the only mark asks, and takes its mirror image too" {
  set_time_limit(120s)
  tab = open_plain_glass()
  tab.click("Mirror")
  draw_square(tab)
  address = tab.address()
  tab.click("Remove")
  paint_dot(tab, 724.0, 300.0)
  expect tab.is_focused("Keep it")
  tab.click("Keep it")
  paint_dot(tab, 512.0, 300.0)
  expect tab.address() == address and not tab.is_visible("Remove it")

  paint_dot(tab, 724.0, 300.0)
  tab.click("Remove it")
  wait(500ms)
  expect tab.address() == "/"
  expect hue_at(tab, 300.0, 300.0) != :ruby and hue_at(tab, 724.0, 300.0) != :ruby
  tab.click("Undo")
  expect tab.address() == address
}

test "the tap that brings up the question doesn't answer it too" {
  set_time_limit(120s)
  tab = open_page()
  start_painting(tab)
  tab.click("Shape")
  drag_through(tab, [(5.0, 40.0), (1020.0, 40.0), (1020.0, 730.0), (5.0, 730.0)])
  tab.pointer_up()
  tab.click("Remove")
  paint_dot(tab, 100.0, 100.0)
  (canvas, button) = (tab.bounding_box(css("canvas")), tab.bounding_box("Remove it"))
  for _ in 0..2 {
    wait(1s)
    tab.tap("Keep it")
    wait(1s)
    tab.finger_down(css("canvas"), button.x + 20.0 - canvas.x, button.y + 15.0 - canvas.y)
    tab.finger_up()
    expect marks_in_address(tab) == [4] and tab.is_visible("Remove it")
  }
}

test "a press takes off just one mark, however it wobbles, and only from the finished glass" {
  set_time_limit(120s)
  tab = open_page(fish_link)
  start_painting(tab)
  for _ in 0..2 { draw_square(tab) }
  tab.reload()
  for control in ["Paint", "Remove"] { tab.click(control) }
  paint_dot(tab, 300.0, 260.0)
  wait(3s)
  expect marks_in_address(tab) == [2, 4, 4]
  drag_through(tab, [(300.0, 260.0), (320.0, 270.0), (280.0, 250.0)])
  expect marks_in_address(tab) == [2, 4]
  tab.pointer_up()
  expect marks_in_address(tab) == [2, 4]
}
