import test_tabs { css, wait }
import ./helpers {
  caption_of, drag_through, fish_link, hue_at, move_pointer, open_page, open_plain_glass, paint_row,
  points_per_mark, start_painting,
}

with test_tabs

test "the arrows make and undo whole folds, except on the pace slider" {
  set_time_limit(120s)
  tab = open_page()
  for key in ["right", "right", "right", "left"] { tab.press(key) }
  tab.press_in("Folds", "right")
  tab.press_in("Pace", "right")
  wait(3s)
  expect tab.value("Folds") == "3" and tab.value("Pace") == "1.25"
  tab.press("p")
  expect tab.is_visible("Pause")
  tab.press_in("Folds", "end")
  wait(3s)
  expect tab.value("Folds") == "10"
  tab.press("home")
  wait(3s)
  expect tab.value("Folds") == "0"
}

test "keys that interrupt a stroke leave the earlier strokes alone" {
  set_time_limit(120s)
  tab = open_plain_glass("/", ["Jade"])
  paint_row(tab, 200.0)
  drag_through(tab, [(700.0, 600.0)])
  for key in ["ctrl+z", "left"] { tab.press(key) }
  move_pointer(tab, 400.0, 600.0)
  tab.press("escape")
  move_pointer(tab, 100.0, 600.0)
  tab.pointer_up()

  expect hue_at(tab, 300.0, 200.0) == :jade
  for (x, y) in [(700.0, 600.0), (400.0, 400.0), (200.0, 600.0)] {
    expect hue_at(tab, x, y) != :jade
  }

  expect caption_of(tab) == "A hand-painted window, in 1,024 strands" and tab.is_visible("Paint")
}

test "with nothing to put back, Redo's keys don't even interrupt a stroke" {
  set_time_limit(120s)
  tab = open_page()
  start_painting(tab)
  drag_through(tab, [(100.0, 300.0)])
  tab.press("ctrl+shift+z")
  move_pointer(tab, 400.0, 300.0)
  tab.pointer_up()
  expect points_per_mark(tab) == [2]
}

test "the help explains the tools and lists the keys" {
  tab = open_page()
  tab.click("How it works")
  for words in ["Brush paints", "Shape closes", "Words makes", "Remove takes off"] {
    expect tab.has_text(css("dialog"), words)
  }

  expect tab.has_text(css("dialog"), "Undo a fold")
  expect tab.has_text(css("dialog"), "Redo a stroke")
  expect tab.texts(css("kbd")).join(" ").contains("Ctrl Shift Z")
  tab.click("Close")
  expect tab.count(css("dialog")) == 0
}

test "Undo's keys close an outline that's being dragged, and then undo it" {
  set_time_limit(120s)
  tab = open_plain_glass(fish_link, ["Ruby", "Shape"])
  address = tab.address()
  drag_through(tab, [(600.0, 400.0), (800.0, 400.0), (800.0, 600.0)])
  tab.press("ctrl+z")
  tab.pointer_up()
  expect tab.address() == address and tab.is_enabled("Redo")
  tab.click("Redo")
  expect hue_at(tab, 750.0, 450.0) == :ruby and hue_at(tab, 650.0, 550.0) == :cobalt
}
