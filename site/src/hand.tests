import test_tabs { css, wait }
import ./helpers { caption_of, is_green_at, move_brush, open_page, start_painting }

with test_tabs

test "dragging right folds, dragging left unfolds, and it stays where it's let go" {
  set_time_limit(120s)
  tab = open_page()
  tab.point_at(css("canvas"), 100.0, 200.0)
  tab.pointer_down()
  tab.point_at(css("canvas"), 800.0, 250.0)
  expect tab.value("Folds") == "3.5" and caption_of(tab) == "3 folds, 16 strands"
  tab.point_at(css("canvas"), 400.0, 250.0)
  tab.pointer_up()
  tab.point_at(css("canvas"), 900.0, 250.0)
  wait(3s)
  expect tab.value("Folds") == "1.5" and tab.is_visible("Play")
}

test "a click that wobbles doesn't stop the show" {
  tab = open_page()
  tab.point_at(css("canvas"), 100.0, 200.0)
  tab.pointer_down()
  tab.point_at(css("canvas"), 102.0, 200.0)
  tab.pointer_up()
  expect tab.is_visible("Pause")
}

test "a second finger is ignored, and an interrupted drag doesn't stick" {
  set_time_limit(120s)
  tab = open_page()
  tab.finger_down(css("canvas"), 100.0, 200.0)
  tab.finger_down(css("canvas"), 500.0, 300.0, finger: 2)
  tab.finger_move(css("canvas"), 900.0, 300.0, finger: 2)
  tab.finger_up(finger: 2)
  tab.finger_move(css("canvas"), 300.0, 200.0)
  expect tab.value("Folds") == "1"
  tab.cancel_touch()
  tab.finger_down(css("canvas"), 500.0, 200.0)
  tab.finger_move(css("canvas"), 900.0, 200.0)
  expect tab.value("Folds") == "3"
}

test "a stroke that's flicked far off the glass keeps its direction" {
  set_time_limit(120s)
  tab = open_page()
  start_painting(tab)
  for tool in ["Plain glass", "Jade"] { tab.click(tool) }
  move_brush(tab, 800.0, 100.0)
  tab.pointer_down()
  move_brush(tab, 1400.0, 700.0)
  tab.pointer_up()
  expect is_green_at(tab, 950.0, 250.0) and not is_green_at(tab, 950.0, 412.0)
}
