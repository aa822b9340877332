import test_tabs { BoundingBox, BrowserTab, css, open_blank_tab, wait }
import ./helpers {
  caption_of, colors_across_canvas, fish_link, on_canvas, open_and_type, open_page, start_painting,
  top_words,
}

with test_tabs

test "left alone, it folds a window, gathers it up and folds a different one" {
  set_time_limit(120s)
  tab = open_page()
  expect caption_of(tab) == "Two noodles of glass"
  tab.type("Pace", "3")
  expect tab.is_visible("Pace 3.00×")
  wait(10s)
  expect caption_of(tab) == "Lanterns under the moon, in 1,024 strands"
  lanterns = colors_across_canvas(tab)
  wait(7s)
  expect caption_of(tab) == "Two noodles of glass"
  wait(11s)
  expect caption_of(tab) == "Koi round a lotus, in 1,024 strands"
  expect colors_across_canvas(tab) != lanterns
}

test "Pause holds the folding, and Play goes on with it" {
  set_time_limit(120s)
  tab = open_page()
  wait(5.5s)
  tab.click("Pause")
  wait(5s)
  expect caption_of(tab) == "1 fold, 4 strands"
  tab.click("Play")
  wait(5s)
  expect caption_of(tab) == "3 folds, 16 strands"
  expect tab.texts(css("[aria-current]")) == ["16"]
}

test "undoing a fold restores exactly what was on the canvas" {
  set_time_limit(120s)
  tab = open_page()
  tab.click("16 strands")
  wait(10s)
  before = colors_across_canvas(tab)
  tab.click("32 strands")
  wait(2s)
  expect caption_of(tab) == "4 folds, 32 strands" and colors_across_canvas(tab) != before
  tab.type("Folds", "3")
  wait(8s)
  expect colors_across_canvas(tab) == before
}

test "the noodles throw light on the floor, which moves with them" {
  set_time_limit(120s)
  tab = open_page()
  y = tab.bounding_box(css("canvas")).height * 0.85
  var brightest = List<Int>()
  for progress in ["0", "0.5"] {
    tab.type("Folds", progress)
    wait(6s)
    colors = List.filled_by(12, i => tab.color_at(css("canvas"), 605.0 + 3.0 * F64(i), y))
    brightest.push(colors.map(it => it.r + it.g + it.b).max() else 0)
  }

  expect brightest[0] > 250 and brightest[1] < 100
}

test "after eight folds, two bundles hang from the rail to the sill, with a gap between them" {
  set_time_limit(120s)
  tab = open_page()
  tab.type("Folds", "8")
  wait(6s)

  // The canvas shows a height of 1,160, centered on row 480.
  height = tab.bounding_box(css("canvas")).height
  scale = height / 1160.0
  for (x, y, is_glass) in [(-256.0, 90.0, true), (256.0, 680.0, true), (0.0, 680.0, false)] {
    colors = List.filled_by(9, i => {
      tab.color_at(css("canvas"), 496.0 + x * scale + F64(i), height / 2.0 + (y - 480.0) * scale)
    })

    expect colors.any(it => it.r + it.g + it.b > 250) == is_glass
  }
}

test "the last window that was ordered is the one that's pulled" {
  set_time_limit(120s)
  tab = open_page()
  tab.type("Pace", "3")
  tab.click("Pause")
  tab.click("Fish")
  tab.click("Fireworks")
  wait(12s)
  expect caption_of(tab) == "Fireworks over the pagoda, in 1,024 strands"
}

test "for someone who prefers less motion, it waits to be started" {
  tab = open_blank_tab()
  tab.set_reduced_motion(true)
  tab.set_frame_rate(2)
  tab.visit("/")
  wait(10s)
  expect caption_of(tab) == "Two noodles of glass" and tab.is_visible("Play")
}

test "the controls fit a phone, either way up" {
  set_time_limit(120s)
  tab = open_page()
  for (width, height) in [(360, 700), (700, 360)] {
    tab.resize(width, height)
    for control in ["Paint", "Fold it away"] {
      box = tab.bounding_box(control)
      expect box.y + box.height <= F64(height) and not tab.overflows_horizontally(css("html"))
      expect tab.bounding_box(css("canvas")).height > 280.0
      tab.click(control)
    }
  }
}

fn glass_on(tab: BrowserTab) -> BoundingBox {
  canvas = tab.bounding_box(css("canvas"))
  ((left, top), (right, bottom)) = (on_canvas(tab, 0.0, 32.0), on_canvas(tab, 1024.0, 736.0))
  BoundingBox { x: canvas.x + left, y: canvas.y + top, width: right - left, height: bottom - top }
}

// The numbers under the slider are left out, since their margins may touch.
fn expect_all_in_view(tab: BrowserTab, width: Int, height: Int) {
  controls = tab.bounding_boxes(css("h1, figcaption, input, button:not(.rests button)"))
  boxes = controls + [glass_on(tab)]
  for i, box in boxes {
    expect box.x >= 0.0 and box.x + box.width <= F64(width)
    expect box.y >= 0.0 and box.y + box.height <= F64(height)
    expect boxes[..i].filter(other => other.overlaps(box)) == []
  }

  expect not tab.overflows_horizontally(css("html, footer"))
  expect glass_on(tab).width >= if width == 390 { 340.0 } else { 250.0 }
}

test "on a phone, the glass, the caption and every control show together, with any tool" {
  set_time_limit(120s)
  (width, height) = each((390, 780), (568, 320))
  tab = open_blank_tab()
  if each(false, true) { tab.add_touch_screen() }
  tab.set_frame_rate(2)
  tab.resize(width, height)
  tab.visit(fish_link)
  expect_all_in_view(tab, width, height)
  start_painting(tab)
  for tool in ["Brush", "Shape", "Remove", "Words"] {
    tab.click(tool)
    expect_all_in_view(tab, width, height)
  }

  tab.paste("Your words", "HI\u{200b}")
  expect_all_in_view(tab, width, height)
}

test "random use breaks nothing" {
  set_time_limit(120s)
  open_page().run_random_steps(40)
}

// ## The examples in README.md

test "the example's link pulls into a birthday greeting in about 25 seconds" {
  set_time_limit(120s)
  tab = open_page("/#AQIAAAkAAv4NASQCSAMaDzb-BAIkARwOCAEQEBkAAgkSFAgEARk")
  expect caption_of(tab) == "Two noodles of glass"
  tab.click("Play")
  wait(26s)
  expect tab.title() == "HAPPY BIRTHDAY / ZOË - The Noodle Window"
}

test "the example's four steps send a greeting" {
  set_time_limit(120s)
  tab = open_and_type("/", "hello <3")
  tab.press("enter")
  expect top_words(tab).hue == :gold
  for control in ["Fold it away", "Copy link for a friend"] { tab.click(control) }
  link = tab.copied() else panic("nothing was copied")
  tab.close()

  friend = open_page("/#{link.cut('#').1 else ""}", browser: "friend")
  expect caption_of(friend) == "Two noodles of glass"
  friend.press("end")
  wait(3s)
  expect friend.title() == "HELLO ♥ - The Noodle Window"
}
