import test_tabs { BrowserTab, TestColor, css, wait }
import ./helpers { open_page }

with test_tabs

// The colors on a grid of 50 by 25 that covers the canvas, once the dough has stopped swinging.
fn grid_at_rest(tab: BrowserTab) -> List<TestColor> {
  wait(8s)
  box = tab.bounding_box(css("canvas"))
  List.filled_by(50 * 25, i => {
    (x, y) = ((F64(i % 50) + 0.5) / 50.0, (F64(i / 50) + 0.5) / 25.0)
    tab.color_at(css("canvas"), x * box.width, y * box.height)
  })
}

test "undoing each of the nine folds restores 1,250 pixels from all over the canvas" {
  set_time_limit(8m)
  tab = open_page()
  tab.click("Pause")
  var before = List<List<TestColor>>()
  for _ in 0..9 {
    grid = grid_at_rest(tab)
    expect not before.has(grid)
    before.push(grid)
    tab.press("right")
  }

  wait(8s)
  expect tab.value("Folds") == "10"
  for grid in reverse before {
    tab.press("left")
    expect grid_at_rest(tab) == grid
  }
}
