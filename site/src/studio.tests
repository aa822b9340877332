import random
import test_tabs { BrowserTab, css, wait }
import ./helpers {
  buttons_on, caption_of, click_at, colors_across_canvas, drawing_in_address, fish_link, hue_at,
  open_page, open_plain_glass, paint_row, points_per_mark, start_painting,
}
import ./link { from_code, to_code }
import ./recipe { Recipe }

with test_tabs

test "a drawing folds away into two noodles, waits there, and comes back when they're pulled" {
  set_time_limit(120s)
  tab = open_page()
  tab.type("Pace", "3")
  start_painting(tab)
  expect hue_at(tab, 300.0, 260.0) != :jade
  tab.click("Jade")
  paint_row(tab, 260.0)
  expect hue_at(tab, 300.0, 260.0) == :jade and hue_at(tab, 724.0, 260.0) != :jade

  tab.click("Fold it away")
  wait(60s)
  expect caption_of(tab) == "Two noodles of glass" and tab.is_visible("Play")
  tab.click("Play")
  wait(60s)
  expect caption_of(tab) == "A hand-painted window, in 1,024 strands"
  expect hue_at(tab, 300.0, 260.0) == :jade
}

test "Mirror and the broad brush do what they say, and Undo takes back a step at a time" {
  set_time_limit(120s)
  tab = open_page()
  start_painting(tab)
  expect tab.is_disabled("Undo") and tab.is_disabled("Wipe")
  for tool in ["Plain glass", "Jade"] { tab.click(tool) }
  expect caption_of(tab) == "Plain glass, in 1,024 strands"
  paint_row(tab, 200.0)
  for tool in ["Mirror", "Broad brush"] { tab.click(tool) }
  paint_row(tab, 500.0)
  expect hue_at(tab, 724.0, 526.0) == :jade and hue_at(tab, 300.0, 226.0) != :jade

  for control in ["Wipe", "Wipe it"] { tab.click(control) }
  expect hue_at(tab, 300.0, 200.0) != :jade
  tab.click("Undo")
  expect hue_at(tab, 300.0, 500.0) == :jade
  tab.click("Undo")
  expect hue_at(tab, 300.0, 200.0) == :jade and hue_at(tab, 300.0, 500.0) != :jade
}

test "nothing is painted before the strands have settled, or on the wall" {
  set_time_limit(120s)
  tab = open_page()
  tab.click("Paint")
  paint_row(tab, 300.0)
  wait(3s)
  paint_row(tab, 800.0)
  expect caption_of(tab) == "Lanterns under the moon, in 1,024 strands"
  expect tab.is_disabled("Undo")
}

test "a new window asks before it replaces a drawing, and starts a new history" {
  set_time_limit(120s)
  tab = open_page()
  start_painting(tab)
  paint_row(tab, 300.0)
  for control in ["Fold it away", "Fish", "Keep it"] { tab.click(control) }
  wait(4s)
  start_painting(tab)
  expect caption_of(tab) == "A hand-painted window, in 1,024 strands" and tab.is_enabled("Undo")

  for control in ["Fold it away", "Fish", "Melt it down"] { tab.click(control) }
  wait(4s)
  start_painting(tab)
  expect caption_of(tab) == "Koi round a lotus, in 1,024 strands" and tab.is_disabled("Undo")
}

test "taking up the brush calls off a window that was ordered before there was a drawing" {
  set_time_limit(120s)
  tab = open_page()
  tab.type("Pace", "3")
  tab.click("Fish")
  start_painting(tab)
  paint_row(tab, 300.0)
  tab.press("escape")
  tab.click("Play")
  wait(20s)
  expect caption_of(tab) == "Two noodles of glass" and tab.is_visible("Copy link for a friend")
}

test "once a drawing is being melted, the caption doesn't say that Play will pull it out" {
  set_time_limit(120s)
  tab = open_page("/#AQIBAQIAAQYCAAACDWFEAASA")
  expect tab.has_text(css("figcaption"), "Press play")
  for control in ["Fish", "Melt it down", "Pause"] { tab.click(control) }
  expect not tab.has_text(css("figcaption"), "Press play")
}

test "Wipe asks first, declining changes nothing, and a wipe can be undone and redone" {
  set_time_limit(120s)
  tab = open_page(fish_link)
  start_painting(tab)
  before = tab.screen()
  for is_by_key in [true, false] {
    tab.click("Wipe")
    expect tab.address() == fish_link and tab.is_visible("Wipe this drawing?")
    if is_by_key { tab.press("escape") } else { tab.click("Keep it") }
    expect hue_at(tab, 300.0, 260.0) == :jade and tab.is_disabled("Undo") and tab.screen() == before
  }

  for control in ["Wipe", "Wipe it"] { tab.click(control) }
  expect tab.address() == "/" and hue_at(tab, 300.0, 260.0) != :jade
  tab.click("Undo")
  expect tab.address() == fish_link and hue_at(tab, 300.0, 260.0) == :jade
  tab.click("Redo")
  expect not tab.is_visible("Wipe it")
  expect tab.address() == "/" and hue_at(tab, 300.0, 260.0) != :jade
}

test "a link that's opened while Wipe is asking takes the question away" {
  set_time_limit(120s)
  tab = open_page()
  start_painting(tab)
  paint_row(tab, 500.0)
  tab.click("Wipe")
  expect tab.is_visible("Wipe it")
  tab.visit(fish_link)
  expect not tab.is_visible("Wipe it") and tab.address() == fish_link
}

test "no one press of any button loses a friend's drawing" {
  set_time_limit(240s)
  is_painting = each(false, true)
  tab = open_page(fish_link)
  marks = drawing_in_address(tab)?.marks
  if is_painting { tab.click("Paint") }
  buttons = buttons_on(tab)
  expect buttons.size > 15
  for button in buttons {
    tab.reload()
    if is_painting { tab.click("Paint") }
    tab.click(button)
    if tab.is_visible(css("dialog")) { tab.press("escape") }

    // That's long enough for two noodles to be swapped.
    wait(2s)
    expect (button, drawing_in_address(tab)?.marks) == (button, marks)
  }
}

test "Redo puts back the very canvas and address that Undo took away" {
  set_time_limit(120s)
  tab = open_page()
  start_painting(tab)
  bare = colors_across_canvas(tab)
  tab.click("Ruby")
  paint_row(tab, 300.0)
  for tool in ["Plain glass", "Gold"] { tab.click(tool) }
  paint_row(tab, 400.0)
  wait(500ms)
  (painted, address) = (colors_across_canvas(tab), tab.address())

  for _ in 0..3 { tab.click("Undo") }
  wait(500ms)
  expect colors_across_canvas(tab) == bare and tab.address() == "/"
  for _ in 0..3 { tab.click("Redo") }
  wait(500ms)
  expect colors_across_canvas(tab) == painted
    and tab.address() == address
    and tab.is_disabled("Redo")
}

fn open_with_a_stroke_undone() -> BrowserTab {
  tab = open_page()
  start_painting(tab)
  for row in [300.0, 400.0] { paint_row(tab, row) }
  tab.click("Undo")
  tab
}

test "Redo outlasts a new color and folding away, but not a new stroke" {
  set_time_limit(120s)
  tab = open_with_a_stroke_undone()
  tab.click("Sky")
  expect tab.is_enabled("Redo")
  tab.click("Fold it away")
  wait(12s)
  start_painting(tab)
  expect tab.is_enabled("Redo")
  paint_row(tab, 500.0)
  expect tab.is_disabled("Redo")
}

test "neither Undo nor Redo carries over to another link's drawing" {
  set_time_limit(120s)
  tab = open_with_a_stroke_undone()
  tab.visit(fish_link)
  start_painting(tab)
  for keys in ["ctrl+shift+z", "ctrl+z"] {
    expect tab.is_disabled("Undo") and tab.is_disabled("Redo")
    tab.press(keys)
    expect tab.address() == fish_link
  }
}

type Move = dot | plain | wipe | keep | pick | reopen | link | undo | redo

// Undo comes up often, so that there's usually something to redo.
const moves: List<Move> = Move.all + [:dot, :dot, :undo, :undo, :undo, :undo, :redo, :redo]

// A window with no strokes isn't in the address, but the caption names its glass.
fn window_of(tab: BrowserTab) -> Text { "{caption_of(tab)} at {tab.address()}" }

test "Undo and Redo walk along a plain list of the windows that there have been" {
  set_time_limit(240s)
  var dice = random.new(each(1, 2, 3))
  tab = open_page()
  start_painting(tab)
  var windows: List<Text> = [window_of(tab)], at = 0
  for turn in 0..100 {
    move = moves[dice.below(moves.size)]
    is_step = move is :dot | :plain or (move == :wipe and tab.is_enabled("Wipe"))
    make_move(tab, move, turn)
    if is_step {
      windows = windows[..=at] + [window_of(tab)]
      at += 1
    }

    if move == :link { (windows, at) = ([window_of(tab)], 0) }
    if move == :undo { at = max(0, at - 1) }
    if move == :redo { at = min(at + 1, windows.size - 1) }

    expect window_of(tab) == windows[at]
    expect tab.is_enabled("Undo") == (at > 0)
    expect tab.is_enabled("Redo") == (at < windows.size - 1)
  }
}

fn make_move(tab: BrowserTab, move: Move, turn: Int) {
  match move {
    :dot => click_at(tab, 10.0 + 10.0 * F64(turn), 300.0)
    :plain => tab.click("Plain glass")
    :wipe | :keep => if tab.is_enabled("Wipe") {
      tab.click("Wipe")
      tab.click(if move == :wipe { "Wipe it" } else { "Keep it" })
    }
    :pick => tab.click(["Sky", "Fine brush", "Mirror"][turn % 3])
    :reopen => for control in ["Fold it away", "Paint"] { tab.click(control) }
    :link => {
      sent = from_code(fish_link[2..]) else panic("the link can't be read")
      tab.visit("/#{to_code(Recipe { ..sent, seed: u16(turn) })}")
      tab.type("Folds", "10")
      tab.click("Paint")
    }
    :undo => click_or_press(tab, "Undo", "z", turn)
    :redo => click_or_press(tab, "Redo", "shift+z", turn)
  }
}

// Goes by turns through the button, Ctrl and a Mac's Command.
fn click_or_press(tab: BrowserTab, button: Str, keys: Str, turn: Int) {
  match turn % 3 {
    0 if tab.is_enabled(button) => tab.click(button)
    1 => tab.press("ctrl+{keys}")
    else => tab.press("meta+{keys}")
  }
}

test "Undo goes back 100 steps, and no further" {
  set_time_limit(10m)
  tab = open_plain_glass(fish_link, ["Ruby", "Brush"])
  click_at(tab, 10.0, 500.0)
  address = tab.address()
  for dot in 2..=101 { click_at(tab, 10.0 * F64(dot), 500.0) }
  expect points_per_mark(tab).size == 102
  for _ in 0..105 { tab.press("ctrl+z") }
  wait(1s)
  expect tab.address() == address and tab.is_disabled("Undo")
}
