// The Remove tool, on every kind of mark.
import random
import test_tabs { BrowserTab, css, role, wait }
import ./glass { Hue }
import ./helpers {
  click_at, colors_across_canvas, drag_and_lift, drag_through, draw_square, fish_link, hue_at,
  link_using, open_and_type, open_page, open_plain_glass, paint_row, points_per_mark,
  start_painting,
}

with test_tabs

test "removing the only mark asks, and takes its mirror image too" {
  set_time_limit(120s)
  tab = open_plain_glass("/", ["Mirror"])
  draw_square(tab)
  address = tab.address()
  tab.click("Remove")
  click_at(tab, 724.0, 300.0)
  expect tab.is_focused("Keep it")
  tab.click("Keep it")
  click_at(tab, 512.0, 300.0)
  expect tab.address() == address and not tab.is_visible("Remove it")

  click_at(tab, 724.0, 300.0)
  tab.click("Remove it")
  expect tab.address() == "/"
  expect hue_at(tab, 300.0, 300.0) != :ruby and hue_at(tab, 724.0, 300.0) != :ruby
  tab.click("Undo")
  expect tab.address() == address
}

test "the tap that brings up the question doesn't answer it too" {
  set_time_limit(120s)
  tab = open_page()
  start_painting(tab)
  tab.click("Shape")
  drag_and_lift(tab, [(5.0, 40.0), (1020.0, 40.0), (1020.0, 730.0), (5.0, 730.0)])
  tab.click("Remove")
  click_at(tab, 100.0, 100.0)
  (canvas, button) = (tab.bounding_box(css("canvas")), tab.bounding_box("Remove it"))
  for _ in 0..2 {
    wait(1s)
    tab.tap("Keep it")
    wait(1s)
    tab.finger_down(css("canvas"), button.x + 20.0 - canvas.x, button.y + 15.0 - canvas.y)
    tab.finger_up()
    expect points_per_mark(tab) == [4] and tab.is_visible("Remove it")
  }
}

test "a press takes off just one mark, however it wobbles, and only from the finished glass" {
  set_time_limit(120s)
  tab = open_page(fish_link)
  start_painting(tab)
  for _ in 0..2 { draw_square(tab) }
  tab.reload()
  for control in ["Paint", "Remove"] { tab.click(control) }
  click_at(tab, 300.0, 260.0)
  wait(3s)
  expect points_per_mark(tab) == [2, 4, 4]
  drag_through(tab, [(300.0, 260.0), (320.0, 270.0), (280.0, 250.0)])
  expect points_per_mark(tab) == [2, 4]
  tab.pointer_up()
  expect points_per_mark(tab) == [2, 4]
}

test "Remove takes a mirrored shape from either half, but not from off the glass" {
  set_time_limit(120s)
  tab = open_plain_glass(fish_link, ["Ruby", "Shape"])
  tab.click("Mirror")
  drag_and_lift(tab, [(-20.0, 500.0), (200.0, 500.0), (200.0, 750.0), (-20.0, 750.0)])
  expect [100.0, 512.0, 924.0].map(x => hue_at(tab, x, 620.0)) == [some(Hue.ruby), :cobalt, :ruby]
  tab.click("Remove")
  click_at(tab, -10.0, 620.0)
  expect points_per_mark(tab) == [2, 4]
  click_at(tab, 924.0, 620.0)
  expect points_per_mark(tab) == [2] and not tab.is_visible(css("dialog"))
}

test "a link that's opened while Remove is asking takes the question away" {
  set_time_limit(120s)
  tab = open_plain_glass("/", [])
  draw_square(tab)
  tab.click("Remove")
  click_at(tab, 300.0, 260.0)
  expect tab.is_visible("Remove it")
  tab.visit(fish_link)
  expect not tab.is_visible("Remove it") and tab.address() == fish_link
}

test "after a reload, removing a mark leaves the window and link of never having made it" {
  set_time_limit(120s)
  other = open_and_type(fish_link, "HI")
  other.press("enter")
  wait(500ms)
  (window, address) = (colors_across_canvas(other), other.address())
  other.close()

  tab = open_page(fish_link)
  start_painting(tab)
  draw_square(tab)
  for control in ["Gold", "Words"] { tab.click(control) }
  tab.type("Your words", "HI")
  tab.press("enter")
  before = tab.address()
  tab.reload()
  start_painting(tab)
  tab.click("Remove")
  click_at(tab, 900.0, 650.0)
  expect tab.address() == before and tab.is_disabled("Undo") and colors_across_canvas(tab) != window

  click_at(tab, 300.0, 260.0)
  expect hue_at(tab, 300.0, 260.0) == :jade
    and colors_across_canvas(tab) == window
    and tab.address() == address
  tab.click("Undo")
  click_at(tab, 900.0, 650.0)
  expect tab.address() == before and tab.is_enabled("Redo")
  click_at(tab, 512.0, 384.0)
  expect points_per_mark(tab) == [2, 4]
}

test "words use ten points a character, and removing them frees those" {
  set_time_limit(120s)
  tab = open_and_type(link_using(3980), "HI!")
  tab.press("enter")
  expect points_per_mark(tab) == [3980] and tab.has_text(role(:alert), "isn't room")
  tab.type("Your words", "HI")
  tab.click("Brush")
  paint_row(tab, 200.0)
  draw_square(tab)
  expect points_per_mark(tab) == [3980, 20]

  tab.click("Remove")
  click_at(tab, 512.0, 384.0)
  tab.click("Brush")
  paint_row(tab, 200.0)
  expect points_per_mark(tab) == [3980, 2]
}

// Each kind of mark here uses its own number of points, which tells them apart in the address.
table Move | points: Int {
  dot      | 1
  triangle | 3
  letter   | 10
  remove   | 0
  undo     | 0
  redo     | 0
}

// A mark covers row 384 of its own column, and neither of the other two columns.
data Made { column: F64, points: Int }

fn make_move(tab: BrowserTab, move: Move, column: F64) {
  match move {
    :dot | :remove => {
      tab.click(if move == :dot { "Brush" } else { "Remove" })
      click_at(tab, column, 384.0)
    }
    :triangle => {
      tab.click("Shape")
      drag_and_lift(tab, [(column, 300.0), (column + 80.0, 440.0), (column - 80.0, 440.0)])
    }
    :letter => {
      tab.click("Words")
      click_at(tab, column, 384.0)
      tab.type("Your words", "O")
      tab.press("enter")
    }
    :undo => tab.press("ctrl+z")
    :redo => tab.press("ctrl+shift+z")
  }
}

test "making, removing, undoing and redoing marks agree with plain lists of them" {
  set_time_limit(240s)
  var dice = random.new(each(1, 2))
  tab = open_page()
  start_painting(tab)
  moves: List<Move> = Move.all + [:remove, :remove, :undo]
  var drawings: List<List<Made>> = [[]], at = 0
  for _ in 0..75 {
    (move, column) = (moves[dice.below(moves.size)], 200.0 + 300.0 * F64(dice.below(3)))
    make_move(tab, move, column)

    var marks = copy drawings[at]
    if move.points > 0 { marks.push(Made { column, points: move.points }) }
    if move == :remove and marks.find_last_where(it => it.column == column) is some(index) {
      _ = marks.remove(index)
      if marks.is_empty() { tab.press_in("Remove it", "enter") }
    }

    if marks != drawings[at] { (drawings, at) = (drawings[..=at] + [marks], at + 1) }
    if move == :undo { at = max(0, at - 1) }
    if move == :redo { at = min(at + 1, drawings.size - 1) }

    expect points_per_mark(tab) == drawings[at].map(it => it.points)
    expect tab.is_enabled("Undo") == (at > 0)
    expect tab.is_enabled("Redo") == (at < drawings.size - 1)
  }
}
