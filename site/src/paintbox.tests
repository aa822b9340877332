import random
import test_tabs { BrowserTab, css, wait }
import ./glass { Hue, hue_of }
import ./helpers {
  caption_of, click_at, drag_and_lift, drag_through, draw_square, drawing_in_address, fish_link,
  hue_at, link_using, move_pointer, on_canvas, open_page, open_plain_glass, points_per_mark, square,
  start_painting,
}

with test_tabs

test "the caption explains each tool, and the paintbox always opens with Brush" {
  set_time_limit(120s)
  tab = open_plain_glass("/", [])
  for (tool, advice) in [("Shape", "Drag an outline"), ("Words", "Type"), ("Remove", "Press")] {
    tab.click(tool)
    expect tab.has_text(css("figcaption"), advice)
  }

  for control in ["Fold it away", "Paint"] { tab.click(control) }
  expect tab.has_text(css("figcaption"), "Paint on the glass")
}

test "a mirrored square is two solid panes and one step, and a tap with Shape is no step" {
  set_time_limit(120s)
  tab = open_plain_glass("/", ["Mirror"])
  draw_square(tab)
  expect hue_at(tab, 200.0, 300.0) == :lead and hue_at(tab, 300.0, 300.0) == :ruby
  expect hue_at(tab, 724.0, 300.0) == :ruby and hue_at(tab, 512.0, 300.0) != :ruby

  picture = (drawing_in_address(tab) else panic("nothing was made")).picture()
  for column in 215..385 {
    for row in 215..385 { expect hue_of(picture.at(column, row)) == :ruby }
  }

  address = tab.address()
  tab.click("Undo")
  click_at(tab, 500.0, 500.0)
  drag_and_lift(tab, square[..2])
  expect tab.address() == "/"
  tab.click("Redo")
  expect tab.address() == address
}

test "a star is gold in its middle too, and the show never moves on from it" {
  set_time_limit(120s)
  tab = open_plain_glass("/", ["Shape"])
  drag_and_lift(tab, [
    (512.0, 150.0), (641.0, 548.0), (303.0, 302.0), (721.0, 302.0), (383.0, 548.0),
  ])
  tab.click("Fold it away")
  tab.type("Pace", "3")
  wait(30s)
  tab.click("Play")
  wait(60s)
  expect caption_of(tab) == "A hand-painted window, in 1,024 strands"
  expect hue_at(tab, 512.0, 250.0) == :gold and hue_at(tab, 512.0, 370.0) == :gold
}

type Ending = lift | interruption | escape | other_tool | folding | reload

test "an outline shows as it's drawn, and is closed however the drag ends" {
  set_time_limit(120s)
  tab = open_plain_glass("/", ["Shape", "Ruby"])
  for index, (x, y) in square {
    (left, top) = on_canvas(tab, x, y)
    if index == 0 { tab.finger_down(css("canvas"), left, top) }
    tab.finger_move(css("canvas"), left, top)
  }

  expect hue_at(tab, 300.0, 200.0) == :ruby and hue_at(tab, 220.0, 300.0) != :ruby
  match each(Ending.all) {
    :lift => tab.finger_up()
    :interruption => tab.cancel_touch()
    :escape => tab.press("escape")
    :other_tool => tab.press_in("Brush", "enter")
    :folding => for control in ["Fold it away", "Paint"] { tab.press_in(control, "enter") }
    :reload => {
      tab.reload()
      tab.press("end")
    }
  }

  wait(3s)
  expect hue_at(tab, 220.0, 300.0) == :ruby and points_per_mark(tab).size == 1
}

test "a shape stops where the points run out, and needs three of them" {
  set_time_limit(120s)
  (used, added) = each((3996, 4), (3997, 3), (3998, 0))
  tab = open_page(link_using(used))
  start_painting(tab)
  draw_square(tab)
  expect points_per_mark(tab).sum() == used + added
  expect tab.has_text(css("figcaption"), "can't hold any more")
}

test "a stroke from the frame pays for its points there, and stops where they run out" {
  set_time_limit(120s)
  tab = open_page(link_using(3997))
  start_painting(tab)
  tab.click("Ruby")
  drag_and_lift(tab, [(-20.0, 100.0), (-20.0, 200.0), (500.0, 200.0), (500.0, 600.0)])
  expect points_per_mark(tab) == [3997, 3] and tab.has_text(css("figcaption"), "can't hold")
  expect hue_at(tab, 5.0, 200.0) == :ruby and hue_at(tab, 500.0, 400.0) != :ruby
}

test "a drag that runs out of points before it reaches the glass makes nothing, and says why" {
  set_time_limit(120s)
  tab = open_page(link_using(3996))
  start_painting(tab)
  tab.click(each("Brush", "Shape"))
  drag_through(tab, List.filled_by(4, i => (-20.0, 100.0 + 50.0 * F64(i))))
  expect not tab.has_text(css("figcaption"), "can't hold any more")
  move_pointer(tab, 500.0, 500.0)
  expect tab.has_text(css("figcaption"), "can't hold any more")
  tab.pointer_up()
  expect points_per_mark(tab) == [3996] and tab.is_disabled("Undo")
}

test "removing the only mark asks, and takes its mirror image too" {
  set_time_limit(120s)
  tab = open_plain_glass("/", ["Mirror"])
  draw_square(tab)
  address = tab.address()
  tab.click("Remove")
  click_at(tab, 724.0, 300.0)
  expect tab.is_focused("Keep it")
  tab.click("Keep it")
  click_at(tab, 512.0, 300.0)
  expect tab.address() == address and not tab.is_visible("Remove it")

  click_at(tab, 724.0, 300.0)
  tab.click("Remove it")
  expect tab.address() == "/"
  expect hue_at(tab, 300.0, 300.0) != :ruby and hue_at(tab, 724.0, 300.0) != :ruby
  tab.click("Undo")
  expect tab.address() == address
}

test "the tap that brings up the question doesn't answer it too" {
  set_time_limit(120s)
  tab = open_page()
  start_painting(tab)
  tab.click("Shape")
  drag_and_lift(tab, [(5.0, 40.0), (1020.0, 40.0), (1020.0, 730.0), (5.0, 730.0)])
  tab.click("Remove")
  click_at(tab, 100.0, 100.0)
  (canvas, button) = (tab.bounding_box(css("canvas")), tab.bounding_box("Remove it"))
  for _ in 0..2 {
    wait(1s)
    tab.tap("Keep it")
    wait(1s)
    tab.finger_down(css("canvas"), button.x + 20.0 - canvas.x, button.y + 15.0 - canvas.y)
    tab.finger_up()
    expect points_per_mark(tab) == [4] and tab.is_visible("Remove it")
  }
}

test "a press takes off just one mark, however it wobbles, and only from the finished glass" {
  set_time_limit(120s)
  tab = open_page(fish_link)
  start_painting(tab)
  for _ in 0..2 { draw_square(tab) }
  tab.reload()
  for control in ["Paint", "Remove"] { tab.click(control) }
  click_at(tab, 300.0, 260.0)
  wait(3s)
  expect points_per_mark(tab) == [2, 4, 4]
  drag_through(tab, [(300.0, 260.0), (320.0, 270.0), (280.0, 250.0)])
  expect points_per_mark(tab) == [2, 4]
  tab.pointer_up()
  expect points_per_mark(tab) == [2, 4]
}

test "a link that's opened while Remove is asking takes the question away" {
  set_time_limit(120s)
  tab = open_plain_glass("/", [])
  draw_square(tab)
  tab.click("Remove")
  click_at(tab, 300.0, 260.0)
  expect tab.is_visible("Remove it")
  tab.visit(fish_link)
  expect not tab.is_visible("Remove it") and tab.address() == fish_link
}

// Each kind of mark here uses its own number of points, which tells them apart in the address.
table Move | points: Int {
  dot      | 1
  triangle | 3
  letter   | 10
  remove   | 0
  undo     | 0
  redo     | 0
}

// A mark covers row 384 of its own column, and neither of the other two columns.
data Made { column: F64, points: Int }

fn make_move(tab: BrowserTab, move: Move, column: F64) {
  match move {
    :dot | :remove => {
      tab.click(if move == :dot { "Brush" } else { "Remove" })
      click_at(tab, column, 384.0)
    }
    :triangle => {
      tab.click("Shape")
      drag_and_lift(tab, [(column, 300.0), (column + 80.0, 440.0), (column - 80.0, 440.0)])
    }
    :letter => {
      tab.click("Words")
      click_at(tab, column, 384.0)
      tab.type("Your words", "O")
      tab.press("enter")
    }
    :undo => tab.press("ctrl+z")
    :redo => tab.press("ctrl+shift+z")
  }
}

test "making, removing, undoing and redoing marks agree with plain lists of them" {
  set_time_limit(240s)
  var dice = random.new(each(1, 2))
  tab = open_page()
  start_painting(tab)
  moves: List<Move> = Move.all + [:remove, :remove, :undo]
  var drawings: List<List<Made>> = [[]], at = 0
  for _ in 0..75 {
    (move, column) = (moves[dice.below(moves.size)], 200.0 + 300.0 * F64(dice.below(3)))
    make_move(tab, move, column)

    var marks = copy drawings[at]
    if move.points > 0 { marks.push(Made { column, points: move.points }) }
    if move == :remove and marks.find_last_where(it => it.column == column) is some(index) {
      _ = marks.remove(index)
      if marks.is_empty() { tab.press_in("Remove it", "enter") }
    }

    if marks != drawings[at] { (drawings, at) = (drawings[..=at] + [marks], at + 1) }
    if move == :undo { at = max(0, at - 1) }
    if move == :redo { at = min(at + 1, drawings.size - 1) }

    expect points_per_mark(tab) == drawings[at].map(it => it.points)
    expect tab.is_enabled("Undo") == (at > 0)
    expect tab.is_enabled("Redo") == (at < drawings.size - 1)
  }
}

test "Remove takes a mirrored shape from either half, but not from off the glass" {
  set_time_limit(120s)
  tab = open_plain_glass(fish_link, ["Ruby", "Shape"])
  tab.click("Mirror")
  drag_and_lift(tab, [(-20.0, 500.0), (200.0, 500.0), (200.0, 750.0), (-20.0, 750.0)])
  expect [100.0, 512.0, 924.0].map(x => hue_at(tab, x, 620.0)) == [some(Hue.ruby), :cobalt, :ruby]
  tab.click("Remove")
  click_at(tab, -10.0, 620.0)
  expect points_per_mark(tab) == [2, 4]
  click_at(tab, 924.0, 620.0)
  expect points_per_mark(tab) == [2] and not tab.is_visible(css("dialog"))
}
