import test_tabs { css, wait }
import ./geometry { jitter }
import ./glass { hue_of }
import ./helpers {
  caption_of, drawing_in_address, is_green_at, move_brush, open_page, start_painting,
}

with test_tabs

test "dragging right folds, dragging left unfolds, and it stays where it's let go" {
  set_time_limit(120s)
  tab = open_page()
  tab.point_at(css("canvas"), 100.0, 200.0)
  tab.pointer_down()
  tab.point_at(css("canvas"), 800.0, 250.0)
  expect tab.value("Folds") == "3.5" and caption_of(tab) == "3 folds, 16 strands"
  tab.point_at(css("canvas"), 400.0, 250.0)
  tab.pointer_up()
  tab.point_at(css("canvas"), 900.0, 250.0)
  wait(3s)
  expect tab.value("Folds") == "1.5" and tab.is_visible("Play")
}

test "a click that wobbles doesn't stop the show" {
  tab = open_page()
  tab.point_at(css("canvas"), 100.0, 200.0)
  tab.pointer_down()
  tab.point_at(css("canvas"), 102.0, 200.0)
  tab.pointer_up()
  expect tab.is_visible("Pause")
}

test "a second finger is ignored, and an interrupted drag doesn't stick" {
  set_time_limit(120s)
  tab = open_page()
  tab.finger_down(css("canvas"), 100.0, 200.0)
  tab.finger_down(css("canvas"), 500.0, 300.0, finger: 2)
  tab.finger_move(css("canvas"), 900.0, 300.0, finger: 2)
  tab.finger_up(finger: 2)
  tab.finger_move(css("canvas"), 300.0, 200.0)
  expect tab.value("Folds") == "1"
  tab.cancel_touch()
  tab.finger_down(css("canvas"), 500.0, 200.0)
  tab.finger_move(css("canvas"), 900.0, 200.0)
  expect tab.value("Folds") == "3"
}

test "a stroke that's flicked far off the glass keeps its direction" {
  set_time_limit(120s)
  tab = open_page()
  start_painting(tab)
  for tool in ["Plain glass", "Jade"] { tab.click(tool) }
  move_brush(tab, 800.0, 100.0)
  tab.pointer_down()
  move_brush(tab, 1400.0, 700.0)
  tab.pointer_up()
  expect is_green_at(tab, 950.0, 250.0) and not is_green_at(tab, 950.0, 412.0)
}

fn distance_to_line(point: Point, from: Point, to: Point) -> F64 {
  (dx, dy) = (to.x - from.x, to.y - from.y)
  share = ((point.x - from.x) * dx + (point.y - from.y) * dy) / (dx * dx + dy * dy)
  point.distance_to(from.toward(to, share.clamp(0.0, 1.0)))
}

// Every third point is on the glass, and the rest are up to `spread` from its middle.
fn wild_path(seed: Int, spread: Point) -> List<Point> {
  List.filled_by(7, i => {
    reach = if i % 3 == 0 { Point(500.0, 340.0) } else { spread }
    Point(512.0 + reach.x * jitter(i, seed), 384.0 + reach.y * jitter(i, -seed))
  })
}

test "however a stroke wanders, there's paint where the brush went and nowhere else" {
  set_time_limit(240s)
  tab = open_page()

  // The pointer has to stay on the screen, so one is wide and the other tall.
  (size, spread) = each(((2000, 640), Point(1800.0, 500.0)), ((500, 1600), Point(560.0, 1300.0)))
  tab.resize(size.0, size.1)
  start_painting(tab)
  for tool in ["Plain glass", "Jade"] { tab.click(tool) }
  for seed in 1..=16 {
    path = wild_path(seed, spread)
    move_brush(tab, path[0].x, path[0].y)
    tab.pointer_down()
    for point in path[1..] { move_brush(tab, point.x, point.y) }
    tab.pointer_up()

    // The medium brush has a radius of 15. A dab is rounded, and skipped if the last is within 8.
    picture = (drawing_in_address(tab) else panic("nothing was painted")).picture()
    for column in 0..1024 by 8 {
      for row in 32..736 by 8 {
        grain = Point(F64(column) + 0.5, F64(row) + 0.5)
        distances = List.filled_by(6, i => distance_to_line(grain, path[i], path[i + 1]))
        if hue_of(picture.at(column, row)) == :jade {
          expect distances.any(it => it < 24.0)
        } else {
          expect distances.all(it => it > 6.0)
        }
      }
    }

    tab.press("ctrl+z")
  }
}
