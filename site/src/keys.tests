import test_tabs { BrowserTab, css, role, wait }
import ./dab { Dab }
import ./geometry { Point }
import ./glass { Hue }
import ./helpers {
  buttons_on, caption_of, click_at, drag_through, drawing_in_address, fish_link, hue_at,
  move_pointer, open_and_type, open_page, open_plain_glass, paint_row, points_per_mark,
  start_painting, top_words,
}

with test_tabs

test "the arrows make and undo whole folds, except on the pace slider" {
  set_time_limit(120s)
  tab = open_page()
  for key in ["right", "right", "right", "left"] { tab.press(key) }
  tab.press_in("Folds", "right")
  tab.press_in("Pace", "right")
  wait(3s)
  expect tab.value("Folds") == "3" and tab.value("Pace") == "1.25"
  tab.press("p")
  expect tab.is_visible("Pause")
  tab.press_in("Folds", "end")
  wait(3s)
  expect tab.value("Folds") == "10"
  tab.press("home")
  wait(3s)
  expect tab.value("Folds") == "0"
}

test "keys that interrupt a stroke leave the earlier strokes alone" {
  set_time_limit(120s)
  tab = open_plain_glass("/", ["Jade"])
  paint_row(tab, 200.0)
  drag_through(tab, [(700.0, 600.0)])
  for key in ["ctrl+z", "left"] { tab.press(key) }
  move_pointer(tab, 400.0, 600.0)
  tab.press("escape")
  move_pointer(tab, 100.0, 600.0)
  tab.pointer_up()

  expect hue_at(tab, 300.0, 200.0) == :jade
  for (x, y) in [(700.0, 600.0), (400.0, 400.0), (200.0, 600.0)] {
    expect hue_at(tab, x, y) != :jade
  }

  expect caption_of(tab) == "A hand-painted window, in 1,024 strands" and tab.is_visible("Paint")
}

test "with nothing to put back, Redo's keys don't even interrupt a stroke" {
  set_time_limit(120s)
  tab = open_page()
  start_painting(tab)
  drag_through(tab, [(100.0, 300.0)])
  tab.press("ctrl+shift+z")
  move_pointer(tab, 400.0, 300.0)
  tab.pointer_up()
  expect points_per_mark(tab) == [2]
}

test "the help explains the tools and lists the keys" {
  tab = open_page()
  tab.click("How it works")
  for words in ["Brush paints", "Shape closes", "Words makes", "Remove takes off"] {
    expect tab.has_text(css("dialog"), words)
  }

  expect tab.has_text(css("dialog"), "Undo a fold")
  expect tab.has_text(css("dialog"), "Redo a stroke")
  expect tab.texts(css("kbd")).join(" ").contains("Ctrl Shift Z")
  tab.click("Close")
  expect tab.count(css("dialog")) == 0
}

test "Undo's keys close an outline that's being dragged, and then undo it" {
  set_time_limit(120s)
  tab = open_plain_glass(fish_link, ["Ruby", "Shape"])
  address = tab.address()
  drag_through(tab, [(600.0, 400.0), (800.0, 400.0), (800.0, 600.0)])
  tab.press("ctrl+z")
  tab.pointer_up()
  expect tab.address() == address and tab.is_enabled("Redo")
  tab.click("Redo")
  expect hue_at(tab, 750.0, 450.0) == :ruby and hue_at(tab, 650.0, 550.0) == :cobalt
}

test "in the field, Undo's keys reach the drawing only if there was no text when they went down" {
  set_time_limit(120s)
  tab = open_and_type(fish_link, "HI")
  tab.press("enter")
  tab.type("Your words", "AL")
  for key in ["ctrl", "z"] { tab.key_down(key) }
  for _ in 0..5 { tab.key_repeat("z") }
  for key in ["z", "ctrl"] { tab.key_up(key) }
  expect points_per_mark(tab) == [2, 20] and tab.value("Your words") == ""

  tab.press("ctrl+z")
  expect tab.address() == fish_link and tab.value("Your words") == ""
  tab.press("ctrl+shift+z")
  expect points_per_mark(tab) == [2, 20] and tab.value("Your words") == ""
}

test "text that Undo's keys took out of the field comes back with Redo's" {
  set_time_limit(120s)
  tab = open_and_type(fish_link, "H")
  tab.press("ctrl+z")
  expect tab.value("Your words") == ""
  tab.press("ctrl+shift+z")
  expect tab.value("Your words") == "H" and tab.address() == fish_link
}

// ## Enter

fn hold_enter(tab: BrowserTab) {
  tab.key_down("enter")
  for _ in 0..3 { tab.key_repeat("enter") }
  tab.key_up("enter")
}

fn pressed(tab: BrowserTab) -> List<Text> { tab.texts(css(`[aria-pressed="true"]`)) }

test "Enter places words after a click on a color or on Undo, but not from a button reached by Tab" {
  set_time_limit(120s)
  tab = open_plain_glass(fish_link, ["Ruby", "Words"])
  tab.type("Your words", "hello")
  tab.click("Sky")
  click_at(tab, 512.0, 200.0)
  tab.press("enter")
  expect tab.title() == "HELLO - The Noodle Window" and top_words(tab).hue == :sky
  expect top_words(tab).center.point().distance_to(Point(512.0, 200.0)) <= 3.0

  tab.click("Brush")
  for row in [500.0, 600.0] { paint_row(tab, row) }
  tab.click("Words")
  tab.type("Your words", "you")
  tab.click("Undo")
  hold_enter(tab)
  expect points_per_mark(tab) == [2, 50, 2, 30]

  tab.type("Your words", "too")
  for _ in 0..8 { tab.press("tab") }
  expect tab.is_focused(role(:button, "Jade"))
  tab.press("enter")
  expect tab.attribute(role(:button, "Jade"), "aria-pressed") == "true"
    and tab.value("Your words") == "too"
  expect points_per_mark(tab) == [2, 50, 2, 30]
}

test "whichever button was last clicked or tapped, a held Enter places the words and does no more" {
  set_time_limit(240s)
  is_tap = each(false, true)
  tab = open_plain_glass(fish_link, ["Ruby", "Words"])

  // The other tools and Fold it away place the words themselves, and one color stands for all.
  left_out = Hue.all[1..].map(hue => Text(hue.label))
    + ["Brush", "Shape", "Remove", "Place words", "Fold it away"]
  buttons = buttons_on(tab).filter(button => not left_out.has(button)) + ["Redo"]
  expect buttons.size > 10
  for button in buttons {
    if button == "Redo" { tab.click("Undo") }
    tab.type("Your words", "I")
    if is_tap { tab.tap(button) } else { tab.click(button) }
    if tab.is_visible(css("dialog")) { tab.press("escape") }
    (before, options) = (drawing_in_address(tab) else panic("the drawing has gone"), pressed(tab))
    expect tab.value("Your words") == "I"

    hold_enter(tab)
    expect (button, tab.value("Your words"), pressed(tab)) == (button, "", options)
    expect drawing_in_address(tab) == before.plus(:words(top_words(tab)))
    expect not tab.is_visible(css("dialog"))
  }
}

test "Enter places words after a click that disables its own button" {
  set_time_limit(120s)
  tab = open_plain_glass(fish_link, ["Ruby", "Words"])
  tab.type("Your words", "I")
  clicks: List<Text> = if each(false, true) { ["Undo"] } else { ["Wipe", "Wipe it"] }
  for button in clicks { tab.click(button) }
  expect tab.is_disabled(clicks[0])
  hold_enter(tab)
  expect tab.title() == "I - The Noodle Window"
}

test "refused words keep Enter from a clicked button, and an empty field leaves it to the button" {
  set_time_limit(120s)
  tab = open_plain_glass(fish_link, ["Ruby", "Words"])
  tab.type("Your words", "你")
  tab.click("Mirror")
  tab.press("enter")
  expect tab.has_text(role(:alert), "你") and pressed(tab).has("Mirror")
  for key in ["escape", "enter"] { tab.press(key) }
  expect not pressed(tab).has("Mirror") and points_per_mark(tab) == [2]
}

test "a dialog takes Enter, and so does a clicked button once keys have come back to it" {
  set_time_limit(120s)
  tab = open_plain_glass(fish_link, ["Ruby", "Words"])
  tab.type("Your words", "I")
  tab.click("Wipe")
  tab.press("enter")
  expect not tab.is_visible(css("dialog")) and tab.value("Your words") == "I"
  tab.click("How it works")
  tab.click(css("dialog h2"))
  tab.press("enter")
  expect tab.is_visible(css("dialog")) and tab.value("Your words") == "I"
  tab.click("Close")

  tab.click("Mirror")
  for key in ["tab", "shift+tab", "enter"] { tab.press(key) }
  expect not pressed(tab).has("Mirror") and tab.value("Your words") == "I"

  // Undo is disabled by its one step, and the Enter that's still held wasn't meant for the words.
  tab.focus("Undo")
  hold_enter(tab)
  expect tab.address() == fish_link and tab.value("Your words") == "I"

  // A click on a button that has the focus from keys is still a click.
  tab.focus(role(:button, "Jade"))
  tab.click(role(:button, "Jade"))
  tab.press("enter")
  expect top_words(tab).hue == :jade
}

test "a toast gives the focus back to a clicked button, and Enter still places the words" {
  set_time_limit(120s)
  tab = open_and_type(fish_link, "I")
  tab.click("Sky")
  tab.visit("/#broken")
  if each(false, true) { tab.click("Dismiss") } else { tab.press_in("Dismiss", "enter") }
  wait(1s)
  expect not tab.is_visible("Dismiss") and tab.value("Your words") == "I"
  tab.press("enter")
  expect top_words(tab).hue == :sky
}

test "a button that was reached by Tab keeps Enter after a press on the glass" {
  set_time_limit(120s)
  tab = open_plain_glass(fish_link, ["Ruby", "Words"])
  tab.type("Your words", "hi")
  for _ in 0..8 { tab.press("tab") }
  click_at(tab, 512.0, 600.0)
  tab.press("enter")
  expect tab.attribute(role(:button, "Jade"), "aria-pressed") == "true"
  expect points_per_mark(tab) == [2] and tab.value("Your words") == "hi"

  tab.click(css("h1"))
  tab.press("enter")
  expect tab.title() == "HI - The Noodle Window" and tab.value("Your words") == ""
  expect (top_words(tab).hue, top_words(tab).center) == (Hue.jade, Dab { x: 512, y: 600 })
}

test "Enter in an empty field sends the next words back to the middle" {
  set_time_limit(120s)
  tab = open_and_type("/", "")
  click_at(tab, 200.0, 600.0)
  tab.press(each("enter", "shift+enter"))
  tab.type("Your words", "HI")
  tab.click("Place words")
  expect top_words(tab).center == Dab { x: 512, y: 384 }
}
