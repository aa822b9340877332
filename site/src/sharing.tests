import test_tabs { BrowserTab, wait }
import ./helpers {
  caption_of, click_at, colors_across_canvas, drag_through, drawing_in_address, fish_link, hue_at,
  move_pointer, open_page, paint_row, start_painting,
}

with test_tabs

const refusal = "That link's noodles can't be read. It may have been cut short."

test "a friend gets two noodles, which pull into the very same window" {
  set_time_limit(120s)
  tab = open_page()
  expect not tab.is_visible("Copy link for a friend")
  start_painting(tab)
  tab.click("Jade")
  paint_row(tab, 260.0)
  wait(1s)
  painted = colors_across_canvas(tab)
  tab.click("Fold it away")
  tab.click("Copy link for a friend")
  link = tab.copied() else panic("nothing was copied")
  tab.close()

  friend = open_page("/#{link.cut('#').1 else ""}", browser: "friend")
  wait(10s)
  expect caption_of(friend) == "Two noodles of glass"
  friend.click("1,024 strands")
  wait(3s)
  expect hue_at(friend, 300.0, 260.0) == :jade and colors_across_canvas(friend) == painted
}

test "a drawing outlasts a reload, until it's melted down" {
  set_time_limit(120s)
  tab = open_page()
  start_painting(tab)
  paint_row(tab, 260.0)
  wait(1s)
  tab.reload()
  expect tab.is_visible("Copy link for a friend")
  for control in ["Fish", "Melt it down"] { tab.click(control) }
  wait(3s)
  tab.reload()
  expect not tab.is_visible("Copy link for a friend")
}

test "a drawing of quick strokes outlasts a reload that comes straight after them" {
  set_time_limit(120s)
  tab = open_page()
  start_painting(tab)
  tab.click("Jade")
  for row in 0..10 {
    wait(200ms)
    paint_row(tab, 100.0 + 50.0 * F64(row))
  }

  tab.reload()
  expect tab.is_visible("Copy link for a friend")
  start_painting(tab)
  expect hue_at(tab, 300.0, 100.0) == :jade and hue_at(tab, 300.0, 550.0) == :jade
}

fn dabs_in_address(tab: BrowserTab) -> Int { drawing_in_address(tab)?.point_count() else 0 }

type Work = stroke(moves: Int) | undo | wipe | rest

const kinds_of_work: List<Work> = [:stroke(0), :stroke(8), :undo, :wipe, :rest]

// Each kind of work follows each kind.
const sitting = kinds_of_work.flat_map(first => kinds_of_work.flat_map(second => [first, second]))

test "the address has all the paint when the brush is up, and all but 400 ms when it's down" {
  set_time_limit(240s)
  tab = open_page()
  start_painting(tab)

  // How many dabs there were at first, and after each step that hasn't been undone.
  var counts: List<Int> = [0]
  for work in sitting {
    count = counts[counts.size - 1]
    match work {
      :stroke(moves) => {
        drag_through(tab, [(100.0, 300.0)])
        for move in 1..=moves {
          wait(100ms)
          move_pointer(tab, 100.0 + 50.0 * F64(move), 300.0)
          expect dabs_in_address(tab) >= count + max(0, move - 3)
        }

        tab.pointer_up()
        counts.push(count + 1 + moves)
      }
      :undo => {
        tab.press("ctrl+z")
        if counts.size > 1 { _ = counts.pop() }
      }
      :wipe if count > 0 => {
        for control in ["Wipe", "Wipe it"] { tab.click(control) }
        counts.push(0)
      }
      :wipe | :rest => wait(500ms)
    }

    expect dabs_in_address(tab) == counts.last()
  }
}

test "holding the keys through 100 dots and back changes the address 30 times at most" {
  set_time_limit(10m)
  tab = open_with_dots(100)
  painted = tab.address()

  var addresses: List<Text> = [painted]
  for modifier in ["ctrl", "shift"] {
    tab.key_down(modifier)
    for step in 0..100 {
      wait(33ms)
      if step == 0 { tab.key_down("z") } else { tab.key_repeat("z") }
      if tab.address() != addresses.last() { addresses.push(tab.address()) }
    }

    tab.key_up("z")
    expect tab.is_disabled(if modifier == "ctrl" { "Wipe" } else { "Redo" })
  }

  expect addresses.size - 1 <= 30
  wait(400ms)
  expect tab.address() == painted and dabs_in_address(tab) == 100
}

// Holds keys through `steps` steps that each change the drawing by `dabs_a_step`, and looks at the
// address every 10 ms. They aren't let go until afterward, as a Mac may never say that they were.
fn hold_and_watch(tab: BrowserTab, keys: [Str], steps: Int, dabs_a_step: Int, ms_a_step: Int) {
  (key, at_first) = (keys[keys.size - 1], dabs_in_address(tab))
  for held in keys { tab.key_down(held) }
  expect dabs_in_address(tab) == at_first + dabs_a_step

  var address = tab.address(), changed_ms = 0
  last_step_ms = (steps - 1) * ms_a_step
  for ms in 10..=last_step_ms + 400 by 10 {
    wait(10ms)
    if ms % ms_a_step == 0 and ms <= last_step_ms { tab.key_repeat(key) }
    if tab.address() == address { continue }
    expect ms - changed_ms >= 300
    (address, changed_ms) = (tab.address(), ms)
  }

  expect dabs_in_address(tab) == at_first + steps * dabs_a_step
  for held in reverse keys { tab.key_up(held) }
}

fn open_with_dots(count: Int) -> BrowserTab {
  tab = open_page()
  start_painting(tab)
  for dot in 1..=count { click_at(tab, 10.0 * F64(dot), 300.0) }
  tab
}

test "however Undo or Redo is held, the address rests for 300 ms, and catches up within 400" {
  set_time_limit(240s)
  ms_a_step = each(30, 130)
  tab = open_with_dots(8)
  hold_and_watch(tab, ["meta", "z"], 8, -1, ms_a_step)
  hold_and_watch(tab, ["meta", "shift", "z"], 8, 1, ms_a_step)
  tab.focus("Undo")
  hold_and_watch(tab, ["enter"], 8, -1, ms_a_step)
  tab.focus("Redo")
  hold_and_watch(tab, ["enter"], 8, 1, ms_a_step)
}

fn undo_two_by_holding(tab: BrowserTab) {
  for key in ["ctrl", "z"] { tab.key_down(key) }
  tab.key_repeat("z")
  for key in ["z", "ctrl"] { tab.key_up(key) }
}

test "straight after a key was held, any single step still changes the address at once" {
  set_time_limit(120s)
  tab = open_with_dots(9)
  undo_two_by_holding(tab)
  tab.press("ctrl+z")
  expect dabs_in_address(tab) == 6
  undo_two_by_holding(tab)
  tab.click("Undo")
  expect dabs_in_address(tab) == 3
  undo_two_by_holding(tab)
  for control in ["Wipe", "Wipe it"] { tab.click(control) }
  expect dabs_in_address(tab) == 0
  undo_two_by_holding(tab)
  paint_row(tab, 400.0)
  expect dabs_in_address(tab) == 2
}

test "a link that's opened in the middle of painting puts the brush down" {
  set_time_limit(120s)
  tab = open_page()
  start_painting(tab)
  paint_row(tab, 260.0)
  wait(1s)
  earlier = tab.address()
  paint_row(tab, 400.0)
  wait(1s)
  expect tab.address() != earlier
  tab.visit(earlier)
  wait(1s)
  expect caption_of(tab) == "Two noodles of glass" and tab.is_visible("Play")
  expect tab.address() == earlier
}

test "a broken link says so, and the show goes on" {
  // The first is cut short, and the second has a stroke with no dabs.
  tab = open_page(each("/#AQIBAQIAAQYC", "/#AQIBAQIAAQYCAAAA"))
  expect tab.is_visible(refusal)
  expect tab.is_visible("Pause")
}

test "a broken link leaves the drawing that's there alone" {
  set_time_limit(120s)
  address = "/#AQIBAQIAAQYCAAACDWFEAASA"
  tab = open_page(address)
  tab.visit("/#AQIBAQIAAQYCAAAA")
  wait(1s)
  expect tab.is_visible(refusal)
  expect tab.address() == address and tab.is_visible("Copy link for a friend")
}

test "a link at the end of a sentence pulls into the same window as the link alone" {
  set_time_limit(120s)
  windows = ["", ".", ")."].map(ending => {
    tab = open_page("{fish_link}{ending}")
    expect not tab.is_visible(refusal) and tab.address() == fish_link
    wait(5s)
    expect caption_of(tab) == "Two noodles of glass" and tab.is_visible("Play")
    tab.click("1,024 strands")
    wait(3s)
    expect hue_at(tab, 300.0, 260.0) == :jade
    colors = colors_across_canvas(tab)
    tab.close()
    colors
  })

  expect windows[1] == windows[0] and windows[2] == windows[0]
}

test "a full stop doesn't excuse a link that's cut short, and isn't ignored inside one" {
  set_time_limit(120s)
  damaged = each("/#AQEAAAIAAQYCAAACDWFE.", "/#AQEAAAIAAQYC.AAACDWFEHQFE")
  tab = open_page(damaged)
  expect tab.is_visible(refusal) and tab.is_visible("Pause")
  tab.close()

  with_drawing = open_page(fish_link)
  with_drawing.visit(damaged)
  expect with_drawing.is_visible(refusal) and with_drawing.address() == fish_link
  expect with_drawing.is_visible("Copy link for a friend")
}

// All that a tab shows, and its address, once `link` has been opened in the middle of painting.
fn screen_after(first_address: Str, link: Str) -> Text {
  tab = open_page(first_address)
  tab.click("Paint")
  tab.visit(link)
  screen = tab.screen()
  tab.close()
  screen
}

test "punctuation at the end of a link makes no difference, whatever it holds and is on show" {
  set_time_limit(120s)
  on_show = each("/", fish_link)

  // These hold a drawing, a window with no strokes, part of a drawing, and nothing.
  link = each(fish_link, "/#AQEAAAIAAA", "/#AQEAAAIAAQYC", "/#")
  expect screen_after(on_show, "{link}?!]),;:...") == screen_after(on_show, link)
}

test "eight marks are ignored at the end of a link, and any other character is refused" {
  set_time_limit(240s)
  other_link = "/#AQIBAQIAAQYCAAACDWFEAASA"
  tab = open_page(other_link)
  for byte in u8('!')..=u8('~') {
    tab.visit("{fish_link}{Char(byte)}")
    expect tab.address() == if ".,;:!?)]".has(byte) { fish_link } else { other_link }
    if tab.address() != other_link { tab.visit(other_link) }
  }
}
