import math { pi }
import test_tabs { BrowserTab, css, wait }
import ./geometry { jitter, scatter }
import ./glass { hue_of }
import ./helpers {
  angle_turned, caption_of, drag_and_lift, drag_through, drawing_in_address, fish_link, hue_at,
  move_pointer, open_page, open_plain_glass, paint_row, picture_in_address, points_per_mark,
}
import ./picture { Picture }

with test_tabs

test "dragging right folds, dragging left unfolds, and it stays where it's let go" {
  set_time_limit(120s)
  tab = open_page()
  tab.point_at(css("canvas"), 100.0, 200.0)
  tab.pointer_down()
  tab.point_at(css("canvas"), 800.0, 250.0)
  expect tab.value("Folds") == "3.5" and caption_of(tab) == "3 folds, 16 strands"
  tab.point_at(css("canvas"), 400.0, 250.0)
  tab.pointer_up()
  tab.point_at(css("canvas"), 900.0, 250.0)
  wait(3s)
  expect tab.value("Folds") == "1.5" and tab.is_visible("Play")
}

test "a click that wobbles doesn't stop the show" {
  tab = open_page()
  tab.point_at(css("canvas"), 100.0, 200.0)
  tab.pointer_down()
  tab.point_at(css("canvas"), 102.0, 200.0)
  tab.pointer_up()
  expect tab.is_visible("Pause")
}

test "a second finger is ignored, and an interrupted drag doesn't stick" {
  set_time_limit(120s)
  tab = open_page()
  tab.finger_down(css("canvas"), 100.0, 200.0)
  tab.finger_down(css("canvas"), 500.0, 300.0, finger: 2)
  tab.finger_move(css("canvas"), 900.0, 300.0, finger: 2)
  tab.finger_up(finger: 2)
  tab.finger_move(css("canvas"), 300.0, 200.0)
  expect tab.value("Folds") == "1"
  tab.cancel_touch()
  tab.finger_down(css("canvas"), 500.0, 200.0)
  tab.finger_move(css("canvas"), 900.0, 200.0)
  expect tab.value("Folds") == "3"
}

test "a stroke that's flicked far off the glass keeps its direction" {
  set_time_limit(120s)
  tab = open_plain_glass("/", ["Jade"])
  drag_and_lift(tab, [(800.0, 100.0), (1400.0, 700.0)])
  expect hue_at(tab, 950.0, 250.0) == :jade and hue_at(tab, 950.0, 412.0) != :jade
}

fn distance_to_line(point: Point, from: Point, to: Point) -> F64 {
  (dx, dy) = (to.x - from.x, to.y - from.y)
  share = ((point.x - from.x) * dx + (point.y - from.y) * dy) / (dx * dx + dy * dy)
  point.distance_to(from.toward(to, share.clamp(0.0, 1.0)))
}

fn distance_to_path(point: Point, path: [Point]) -> F64 {
  List.filled_by(path.size - 1, i => distance_to_line(point, path[i], path[i + 1])).min()
    else panic("a path has two points")
}

// Every third point is on the glass, and the rest are up to `spread` from its middle.
fn wild_path(seed: Int, spread: Point) -> List<Point> {
  List.filled_by(7, i => {
    reach = if i % 3 == 0 { Point(500.0, 340.0) } else { spread }
    Point(512.0 + reach.x * jitter(i, seed), 384.0 + reach.y * jitter(i, -seed))
  })
}

// The medium brush has a radius of 15. A dab is rounded, and skipped if the last is within 8.
fn expect_jade_along(path: [Point], picture: Picture) {
  for column in 0..1024 by 8 {
    for row in 32..736 by 8 {
      distance = distance_to_path(Point(F64(column) + 0.5, F64(row) + 0.5), path)
      if hue_of(picture.at(column, row)) == :jade {
        expect distance < 24.0
      } else {
        expect distance > 6.0
      }
    }
  }
}

test "however a stroke wanders, there's paint where the brush went and nowhere else" {
  set_time_limit(240s)
  tab = open_plain_glass("/", ["Jade"])

  // The pointer has to stay on the screen, so one is wide and the other tall.
  (size, spread) = each(((2000, 640), Point(1800.0, 500.0)), ((500, 1600), Point(560.0, 1300.0)))
  tab.resize(size.0, size.1)
  for seed in 1..=16 {
    path = wild_path(seed, spread)
    drag_and_lift(tab, path.map(point => (point.x, point.y)))
    expect_jade_along(path, picture_in_address(tab))
    tab.press("ctrl+z")
  }
}

test "a rectangle that's begun on the frame fills the corner that it goes round, in one step" {
  set_time_limit(120s)
  tab = open_plain_glass(fish_link, ["Ruby", "Shape"])
  address = tab.address()
  drag_and_lift(tab, [(300.0, 20.0), (-20.0, 20.0), (-20.0, 400.0), (300.0, 400.0), (300.0, 20.0)])
  expect hue_at(tab, 100.0, 120.0) == :ruby and hue_at(tab, 250.0, 350.0) == :ruby
  expect hue_at(tab, 400.0, 120.0) != :ruby
  picture = picture_in_address(tab)
  for column in 0..290 {
    for row in 32..390 { expect hue_of(picture.at(column, row)) == :ruby }
  }

  tab.click("Undo")
  expect tab.address() == address
}

test "a strip from the frame fills the ground, and a loop round the glass fills all of it" {
  set_time_limit(120s)
  tab = open_plain_glass(fish_link, ["Ruby", "Shape"])
  drag_and_lift(tab, [
    (-20.0, 500.0), (-20.0, 750.0), (1044.0, 750.0), (1044.0, 500.0), (-20.0, 500.0),
  ])
  expect hue_at(tab, 512.0, 620.0) == :ruby and hue_at(tab, 512.0, 450.0) != :ruby

  drag_and_lift(tab, [
    (-20.0, 20.0), (1044.0, 20.0), (1044.0, 750.0), (-20.0, 750.0), (-20.0, 20.0),
  ])
  picture = picture_in_address(tab)
  for column in 0..1024 {
    for row in 32..736 { expect hue_of(picture.at(column, row)) == :ruby }
  }

  tab.reload()
  tab.press("end")
  wait(3s)
  expect hue_at(tab, 10.0, 42.0) == :ruby and hue_at(tab, 300.0, 260.0) == :ruby
  expect hue_at(tab, 1014.0, 726.0) == :ruby
}

test "a shape that begins or ends far out on the wall is closed by a straight line" {
  set_time_limit(120s)
  tab = open_plain_glass(fish_link, ["Ruby", "Shape"])
  corners: List<(F64, F64)> = [(600.0, 100.0), (600.0, 700.0), (-400.0, 700.0)]
  drag_and_lift(tab, each(corners, corners.reversed()))
  expect hue_at(tab, 200.0, 400.0) == :ruby and hue_at(tab, 60.0, 520.0) == :ruby
  expect hue_at(tab, 100.0, 340.0) != :ruby
  expect hue_of(picture_in_address(tab).at(0, 460)) == :lead
}

test "a drag that stays on the wall is no step, and leaves Redo alone" {
  set_time_limit(120s)
  tab = open_plain_glass(fish_link, ["Ruby", "Brush"])
  paint_row(tab, 500.0)
  tab.click("Undo")
  address = tab.address()
  for tool in ["Shape", "Brush"] {
    tab.click(tool)
    drag_and_lift(tab, [(-200.0, 200.0), (-100.0, 200.0), (-100.0, 400.0), (-200.0, 400.0)])
    expect tab.address() == address and tab.is_enabled("Redo")
  }

  tab.click("Redo")
  expect points_per_mark(tab) == [2, 2]
}

// Paths of three to six points, up to `spread` from the middle of the glass. A third of them keep
// to the edge of that, and so may go round the glass or pass it by.
fn stray_path(seed: Int, spread: Point) -> List<Point> {
  List.filled_by(3 + seed % 4, i => {
    angle = 6.3 * scatter(0, seed) + 1.5 * F64(i) * scatter(1, seed).sqrt()
    (x, y) = if seed % 3 == 0 {
      ((2.0 * angle.cos()).clamp(-1.0, 1.0), (2.0 * angle.sin()).clamp(-1.0, 1.0))
    } else {
      (jitter(i, seed), jitter(i, -seed))
    }

    Point(512.0 + spread.x * x, 384.0 + spread.y * y)
  })
}

fn passes_over_glass(path: [Point]) -> Bool {
  for i in 1..path.size {
    for step in 0..=4000 {
      point = path[i - 1].toward(path[i], F64(step) / 4000.0)
      if 0.0 <= point.x <= 1024.0 and 32.0 <= point.y <= 736.0 { return true }
    }
  }

  false
}

// A press has to be on the canvas, so one screen is wide and the other tall.
const screens = [((2000, 640), Point(1800.0, 400.0)), ((500, 1600), Point(560.0, 1300.0))]

test "wherever a drag begins and ends, its shape fills just what it wound round" {
  set_time_limit(240s)
  tab = open_plain_glass("/", ["Ruby", "Shape"])
  (size, spread) = each(screens)
  tab.resize(size.0, size.1)
  for seed in 1..=24 {
    path = stray_path(seed, spread)
    drag_and_lift(tab, path.map(point => (point.x, point.y)))
    outline = path + path[..1]
    if not passes_over_glass(outline) and angle_turned(path, Point(512.0, 384.0)).abs() < pi {
      expect (seed, tab.address()) == (seed, "/")
      continue
    }

    // The lead has a radius of 3.3. A dab is rounded, and skipped if the last is within 8.
    picture = picture_in_address(tab)
    for column in 0..1024 by 8 {
      for row in 32..736 by 8 {
        grain = Point(F64(column) + 0.5, F64(row) + 0.5)
        if distance_to_path(grain, outline) < 12.3 { continue }
        is_ruby = hue_of(picture.at(column, row)) == :ruby
        expect (seed, grain, is_ruby) == (seed, grain, angle_turned(path, grain).abs() > pi)
      }
    }

    tab.press("ctrl+z")
  }
}

test "a quick stroke from the frame paints from the glass's edge, and so does a flick across it" {
  set_time_limit(120s)
  tab = open_plain_glass(fish_link, ["Ruby", "Brush"])
  drag_and_lift(tab, [(-20.0, 600.0), (70.0, 600.0), (500.0, 600.0)])
  expect hue_at(tab, 5.0, 600.0) == :ruby and hue_at(tab, 40.0, 600.0) == :ruby

  drag_and_lift(tab, [(-20.0, 400.0), (1044.0, 400.0)])
  picture = picture_in_address(tab)
  for column in 0..1024 { expect hue_of(picture.at(column, 400)) == :ruby }
  expect points_per_mark(tab) == [2, 3, 2]
  tab.click("Undo")
  expect points_per_mark(tab) == [2, 3]
}

test "wherever a drag begins and ends, its stroke is all of it if it touches the glass" {
  set_time_limit(240s)
  tab = open_plain_glass("/", ["Jade"])
  (size, spread) = each(screens)
  tab.resize(size.0, size.1)
  for seed in 1..=16 {
    path = stray_path(seed, spread)
    drag_and_lift(tab, path.map(point => (point.x, point.y)))
    expect (seed, points_per_mark(tab).size) == (seed, Int(passes_over_glass(path)))
    if not passes_over_glass(path) { continue }
    expect_jade_along(path, picture_in_address(tab))
    tab.press("ctrl+z")
  }
}

test "a drag that's pressed before the strands settle counts from its first move after that" {
  set_time_limit(120s)
  tab = open_plain_glass(fish_link, ["Ruby", "Brush"])
  tab.reload()
  tab.click("Paint")
  drag_through(tab, [(100.0, 500.0), (200.0, 500.0)])
  expect tab.has_text(css("figcaption"), "Lining up")
  wait(3s)
  for x in [400.0, 600.0] { move_pointer(tab, x, 500.0) }
  tab.pointer_up()
  expect points_per_mark(tab) == [2, 2]
  some(:stroke(stroke)) = drawing_in_address(tab)?.marks.last() else panic("no stroke is on top")
  expect stroke.brush.hue == :gold
  expect stroke.dabs.map(dab => (dab.x, dab.y)) == [(400, 500), (600, 500)]
}

test "a stroke counts once its path touches the glass, however far its breadth would reach" {
  set_time_limit(120s)
  tab = open_plain_glass(fish_link, ["Ruby", "Broad brush"])
  drag_and_lift(tab, [(-10.0, 400.0), (-10.0, 600.0)])
  expect points_per_mark(tab) == [2]
  drag_and_lift(tab, [(-10.0, 400.0), (-10.0, 600.0), (100.0, 600.0)])
  expect points_per_mark(tab) == [2, 3] and hue_at(tab, 10.0, 450.0) == :ruby
}

test "a stroke is a step as soon as it touches the glass, and a shape only once it's let go" {
  set_time_limit(120s)
  tool = each("Brush", "Shape")
  tab = open_plain_glass(fish_link, ["Ruby", tool])
  tab.click("Undo")
  drag_through(tab, [(-20.0, 400.0), (-20.0, 600.0)])
  expect tab.is_disabled("Undo") and tab.is_enabled("Redo")
  for x in [300.0, 600.0] { move_pointer(tab, x, 600.0) }
  expect (tab.is_enabled("Undo"), tab.is_enabled("Redo")) == (tool == "Brush", tool == "Shape")
  tab.pointer_up()
  expect points_per_mark(tab) == [2, 4] and tab.is_disabled("Redo")
  tab.click("Undo")
  expect points_per_mark(tab) == [2] and tab.is_disabled("Undo")
}
