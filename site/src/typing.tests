import test_tabs { BrowserTab, css, role, wait }
import ./geometry { Point }
import ./glass { Hue }
import ./helpers {
  buttons_on, caption_of, click_at, colors_across_canvas, drag_and_lift, draw_square,
  drawing_in_address, fish_link, hue_at, link_using, open_page, open_plain_glass, paint_row,
  points_per_mark, start_painting,
}
import ./words { Words }

with test_tabs

fn open_and_type(address: Str, typed: Str) -> BrowserTab {
  tab = open_page(address)
  start_painting(tab)
  tab.click("Words")
  expect tab.is_focused("Your words")
  tab.type("Your words", typed)
  tab
}

fn top_words(tab: BrowserTab) -> Words {
  some(:words(words)) = drawing_in_address(tab)?.marks.last() else panic("no words are on top")
  words
}

fn keeps_the_surprise(tab: BrowserTab) -> Bool {
  shown = "{tab.title()} {tab.screen()}".lower_ascii()
  not shown.contains("happy") and not shown.contains("birthday")
}

test "a greeting that's made with keys alone reaches a friend, and no text gives it away" {
  set_time_limit(120s)
  tab = open_page()
  for control in ["Paint", "Broad brush", "Words"] { tab.press_in(control, "enter") }
  tab.type("Your words", "  happy   birthday ")
  expect not keeps_the_surprise(tab)
  wait(3s)
  typed = colors_across_canvas(tab)
  for control in ["Fold it away", "Copy link for a friend"] { tab.press_in(control, "enter") }
  expect points_per_mark(tab) == [140] and top_words(tab).center == Dab { x: 512, y: 384 }

  // The window is still finished until the next frame.
  expect tab.title() == "HAPPY BIRTHDAY - The Noodle Window"
  wait(500ms)
  expect keeps_the_surprise(tab)
  link = tab.copied() else panic("nothing was copied")
  tab.close()

  friend = open_page("/#{link.cut('#').1 else ""}", browser: "friend")
  wait(5s)
  expect caption_of(friend) == "Two noodles of glass" and keeps_the_surprise(friend)
  for control in ["Paint", "Words"] {
    friend.click(control)
    expect keeps_the_surprise(friend)
  }

  // These are on the stems of HAPPY's H and BIRTHDAY's B.
  wait(3s)
  expect hue_at(friend, 255.0, 290.0) == :gold and hue_at(friend, 103.0, 480.0) == :gold
  expect colors_across_canvas(friend) == typed
}

test "small letters and <3 give the same link as capitals and a heart, with Mirror on or off" {
  set_time_limit(120s)
  tab = open_and_type(fish_link, "zoë’s 9 <3")
  tab.click("Place words")
  address = tab.address()
  expect points_per_mark(tab) == [2, 90] and tab.value("Your words") == ""
  for control in ["Undo", "Mirror"] { tab.click(control) }
  tab.type("Your words", "ZOË'S 9 ♥")
  tab.click("Words")
  expect tab.address() == fish_link and tab.is_focused("Your words")
  tab.click("Shape")
  expect tab.address() == address and not tab.is_visible("Your words")
}

test "a keyboard's own punctuation gives the same link as the plain kind, for the same points" {
  set_time_limit(120s)
  tab = open_and_type(fish_link, "")
  tab.click("Fine brush")
  cases: List<(Text, Text, Int)> = [
    ("‘tis 2026–27 — wait…", "'tis 2026-27 - wait...", 220),
    ("♥\u{fe0e}", "<3", 10),
    ("\u{2764}\u{fe0e}", "<3", 10),
  ]
  for (fancy, plain, points) in cases {
    var addresses = List<Text>()
    for typed in [fancy, plain] {
      tab.type("Your words", typed)
      tab.press("enter")
      expect points_per_mark(tab) == [2, points]
      addresses.push(tab.address())
      tab.click("Undo")
    }

    expect addresses[0] == addresses[1]
  }
}

test "refused words say why, and block all four ways to place them until Escape drops them" {
  set_time_limit(120s)
  tab = open_and_type(fish_link, "")
  tab.click("Broad brush")
  cases: List<(Text, Text)> = [
    ("HI 你", "你"),
    ("W".repeat(40), "don't fit"),
    ("{"A ".repeat(30)}A", "61 characters"),
  ]
  for (typed, reason) in cases {
    tab.type("Your words", typed)
    tab.press("enter")
    for control in ["Place words", "Brush", "Fold it away"] { tab.click(control) }
    expect tab.has_text(role(:alert), reason) and tab.value("Your words") == typed
    tab.press("escape")
    expect tab.value("Your words") == "" and not tab.has_text(css("figcaption"), reason)
    expect tab.address() == fish_link and tab.is_disabled("Undo")
  }

  tab.press_in("Your words", "escape")
  expect tab.is_visible("Paint")
}

test "unplaced words follow the keys, the pointer, the color and the size, and are then one step" {
  set_time_limit(120s)
  address = link_using(1)
  tab = open_and_type(address, "HI")
  for _ in 0..2 { tab.press("up") }
  expect [304.0, 318.0, 386.0, 400.0].map(y => hue_at(tab, 550.0, y) == :gold)
    == [false, true, true, false]

  click_at(tab, 5.0, 40.0)
  expect tab.is_focused("Your words")
  expect hue_at(tab, 21.0, 44.0) == :gold and hue_at(tab, 100.0, 112.0) == :gold
  for control in ["Sky", "Broad brush"] { tab.click(control) }
  expect hue_at(tab, 30.0, 46.0) == :sky and hue_at(tab, 152.0, 158.0) == :sky
  expect tab.address() == address and tab.is_disabled("Undo")

  tab.press_in("Your words", "enter")
  placed = tab.address()
  tab.click("Undo")
  expect tab.address() == address and tab.is_disabled("Undo")
  tab.press_in("Your words", "enter")
  tab.click("Redo")
  expect tab.address() == placed and points_per_mark(tab) == [1, 20]
}

test "words move 16 units from where they show, follow a drag, and then start in the middle" {
  set_time_limit(120s)
  tab = open_and_type("/", "HI")
  for key in ["up", "up", "enter"] { tab.press(key) }
  expect top_words(tab).center == Dab { x: 512, y: 352 }

  // At the top of the glass, their middle is 40 units of glass and 6 of lead below row 32.
  tab.type("Your words", "HI")
  drag_and_lift(tab, [(700.0, 500.0), (300.0, 0.0)])
  for key in ["up", "down", "enter"] { tab.press(key) }
  expect top_words(tab).center.y == 94 and (top_words(tab).center.x - 300).abs() <= 2

  tab.type("Your words", "HI")
  tab.press("enter")
  expect top_words(tab).center == Dab { x: 512, y: 384 }
}

test "a drag from the frame moves words only once the pointer is on the glass" {
  set_time_limit(120s)
  tab = open_and_type("/", "HI")
  drag_and_lift(tab, [(-20.0, 200.0), (1044.0, 200.0)])
  tab.press("enter")
  expect top_words(tab).center == Dab { x: 512, y: 384 }

  tab.type("Your words", "HI")
  drag_and_lift(tab, [(-20.0, 200.0), (300.0, 200.0)])
  tab.press("enter")
  expect top_words(tab).center.point().distance_to(Point(300.0, 200.0)) <= 3.0
}

test "Undo, Redo and Wipe leave unplaced words alone, and another drawing drops them" {
  set_time_limit(120s)
  tab = open_and_type(fish_link, "HI")
  for control in ["Wipe", "Wipe it", "Undo", "Redo"] { tab.click(control) }
  expect tab.address() == "/" and tab.value("Your words") == "HI"
  expect hue_at(tab, 550.0, 384.0) == :gold

  tab.visit(link_using(1))
  start_painting(tab)
  tab.click("Words")
  expect tab.value("Your words") == "" and tab.address() == link_using(1)
  expect hue_at(tab, 550.0, 384.0) != :gold
}

test "in the field, Undo's keys reach the drawing only if there was no text when they went down" {
  set_time_limit(120s)
  tab = open_and_type(fish_link, "HI")
  tab.press("enter")
  tab.type("Your words", "AL")
  for key in ["ctrl", "z"] { tab.key_down(key) }
  for _ in 0..5 { tab.key_repeat("z") }
  for key in ["z", "ctrl"] { tab.key_up(key) }
  expect points_per_mark(tab) == [2, 20] and tab.value("Your words") == ""

  tab.press("ctrl+z")
  expect tab.address() == fish_link and tab.value("Your words") == ""
  tab.press("ctrl+shift+z")
  expect points_per_mark(tab) == [2, 20] and tab.value("Your words") == ""
}

test "text that Undo's keys took out of the field comes back with Redo's" {
  set_time_limit(120s)
  tab = open_and_type(fish_link, "H")
  tab.press("ctrl+z")
  expect tab.value("Your words") == ""
  tab.press("ctrl+shift+z")
  expect tab.value("Your words") == "H" and tab.address() == fish_link
}

test "after a reload, removing a mark leaves the window and link of never having made it" {
  set_time_limit(120s)
  other = open_and_type(fish_link, "HI")
  other.press("enter")
  wait(500ms)
  (window, address) = (colors_across_canvas(other), other.address())
  other.close()

  tab = open_page(fish_link)
  start_painting(tab)
  draw_square(tab)
  for control in ["Gold", "Words"] { tab.click(control) }
  tab.type("Your words", "HI")
  tab.press("enter")
  before = tab.address()
  tab.reload()
  start_painting(tab)
  tab.click("Remove")
  click_at(tab, 900.0, 650.0)
  expect tab.address() == before and tab.is_disabled("Undo") and colors_across_canvas(tab) != window

  click_at(tab, 300.0, 260.0)
  expect hue_at(tab, 300.0, 260.0) == :jade
    and colors_across_canvas(tab) == window
    and tab.address() == address
  tab.click("Undo")
  click_at(tab, 900.0, 650.0)
  expect tab.address() == before and tab.is_enabled("Redo")
  click_at(tab, 512.0, 384.0)
  expect points_per_mark(tab) == [2, 4]
}

test "words use ten points a character, and removing them frees those" {
  set_time_limit(120s)
  tab = open_and_type(link_using(3980), "HI!")
  tab.press("enter")
  expect points_per_mark(tab) == [3980] and tab.has_text(role(:alert), "isn't room")
  tab.type("Your words", "HI")
  tab.click("Brush")
  paint_row(tab, 200.0)
  draw_square(tab)
  expect points_per_mark(tab) == [3980, 20]

  tab.click("Remove")
  click_at(tab, 512.0, 384.0)
  tab.click("Brush")
  paint_row(tab, 200.0)
  expect points_per_mark(tab) == [3980, 2]
}

fn hold_enter(tab: BrowserTab) {
  tab.key_down("enter")
  for _ in 0..3 { tab.key_repeat("enter") }
  tab.key_up("enter")
}

test "Enter places words after a click on a color or on Undo, but not from a button reached by Tab" {
  set_time_limit(120s)
  tab = open_plain_glass(fish_link, ["Ruby", "Words"])
  tab.type("Your words", "hello")
  tab.click("Sky")
  click_at(tab, 512.0, 200.0)
  tab.press("enter")
  expect tab.title() == "HELLO - The Noodle Window" and top_words(tab).hue == :sky
  expect top_words(tab).center.point().distance_to(Point(512.0, 200.0)) <= 3.0

  tab.click("Brush")
  for row in [500.0, 600.0] { paint_row(tab, row) }
  tab.click("Words")
  tab.type("Your words", "you")
  tab.click("Undo")
  hold_enter(tab)
  expect points_per_mark(tab) == [2, 50, 2, 30]

  tab.type("Your words", "too")
  for _ in 0..8 { tab.press("tab") }
  expect tab.is_focused(role(:button, "Jade"))
  tab.press("enter")
  expect tab.attribute(role(:button, "Jade"), "aria-pressed") == "true"
    and tab.value("Your words") == "too"
  expect points_per_mark(tab) == [2, 50, 2, 30]
}

test "whichever button was last clicked or tapped, a held Enter places the words and does no more" {
  set_time_limit(240s)
  is_tap = each(false, true)
  tab = open_plain_glass(fish_link, ["Ruby", "Words"])

  // The other tools and Fold it away place the words themselves, and one color stands for all.
  left_out = Hue.all[1..].map(hue => Text(hue.label))
    + ["Brush", "Shape", "Remove", "Place words", "Fold it away"]
  buttons = buttons_on(tab).filter(button => not left_out.has(button)) + ["Redo"]
  expect buttons.size > 10
  for button in buttons {
    if button == "Redo" { tab.click("Undo") }
    tab.type("Your words", "I")
    if is_tap { tab.tap(button) } else { tab.click(button) }
    if tab.is_visible(css("dialog")) { tab.press("escape") }
    (before, options) = (drawing_in_address(tab) else panic("the drawing has gone"), pressed(tab))
    expect tab.value("Your words") == "I"

    hold_enter(tab)
    expect (button, tab.value("Your words"), pressed(tab)) == (button, "", options)
    expect drawing_in_address(tab) == before.plus(:words(top_words(tab)))
    expect not tab.is_visible(css("dialog"))
  }
}

fn pressed(tab: BrowserTab) -> List<Text> { tab.texts(css(`[aria-pressed="true"]`)) }

test "Enter places words after a click that disables its own button" {
  set_time_limit(120s)
  tab = open_plain_glass(fish_link, ["Ruby", "Words"])
  tab.type("Your words", "I")
  clicks: List<Text> = if each(false, true) { ["Undo"] } else { ["Wipe", "Wipe it"] }
  for button in clicks { tab.click(button) }
  expect tab.is_disabled(clicks[0])
  hold_enter(tab)
  expect tab.title() == "I - The Noodle Window"
}

test "refused words keep Enter from a clicked button, and an empty field leaves it to the button" {
  set_time_limit(120s)
  tab = open_plain_glass(fish_link, ["Ruby", "Words"])
  tab.type("Your words", "你")
  tab.click("Mirror")
  tab.press("enter")
  expect tab.has_text(role(:alert), "你") and pressed(tab).has("Mirror")
  for key in ["escape", "enter"] { tab.press(key) }
  expect not pressed(tab).has("Mirror") and points_per_mark(tab) == [2]
}

test "a dialog takes Enter, and so does a clicked button once keys have come back to it" {
  set_time_limit(120s)
  tab = open_plain_glass(fish_link, ["Ruby", "Words"])
  tab.type("Your words", "I")
  tab.click("Wipe")
  tab.press("enter")
  expect not tab.is_visible(css("dialog")) and tab.value("Your words") == "I"
  tab.click("How it works")
  tab.click(css("dialog h2"))
  tab.press("enter")
  expect tab.is_visible(css("dialog")) and tab.value("Your words") == "I"
  tab.click("Close")

  tab.click("Mirror")
  for key in ["tab", "shift+tab", "enter"] { tab.press(key) }
  expect not pressed(tab).has("Mirror") and tab.value("Your words") == "I"

  // Undo is disabled by its one step, and the Enter that's still held wasn't meant for the words.
  tab.focus("Undo")
  hold_enter(tab)
  expect tab.address() == fish_link and tab.value("Your words") == "I"

  // A click on a button that has the focus from keys is still a click.
  tab.focus(role(:button, "Jade"))
  tab.click(role(:button, "Jade"))
  tab.press("enter")
  expect top_words(tab).hue == :jade
}

test "a toast gives the focus back to a clicked button, and Enter still places the words" {
  set_time_limit(120s)
  tab = open_and_type(fish_link, "I")
  tab.click("Sky")
  tab.visit("/#broken")
  if each(false, true) { tab.click("Dismiss") } else { tab.press_in("Dismiss", "enter") }
  wait(1s)
  expect not tab.is_visible("Dismiss") and tab.value("Your words") == "I"
  tab.press("enter")
  expect top_words(tab).hue == :sky
}

test "a button that was reached by Tab keeps Enter after a press on the glass" {
  set_time_limit(120s)
  tab = open_plain_glass(fish_link, ["Ruby", "Words"])
  tab.type("Your words", "hi")
  for _ in 0..8 { tab.press("tab") }
  click_at(tab, 512.0, 600.0)
  tab.press("enter")
  expect tab.attribute(role(:button, "Jade"), "aria-pressed") == "true"
  expect points_per_mark(tab) == [2] and tab.value("Your words") == "hi"

  tab.click(css("h1"))
  tab.press("enter")
  expect tab.title() == "HI - The Noodle Window" and tab.value("Your words") == ""
  expect (top_words(tab).hue, top_words(tab).center) == (Hue.jade, Dab { x: 512, y: 600 })
}

test "Enter in an empty field sends the next words back to the middle" {
  set_time_limit(120s)
  tab = open_and_type("/", "")
  click_at(tab, 200.0, 600.0)
  tab.press(each("enter", "shift+enter"))
  tab.type("Your words", "HI")
  tab.click("Place words")
  expect top_words(tab).center == Dab { x: 512, y: 384 }
}

test "words that there's no room for show on the glass, and stay out of the address" {
  set_time_limit(120s)
  tab = open_and_type(link_using(3990), "hi")
  tab.click("Ruby")
  tab.press("enter")
  expect hue_at(tab, 550.0, 384.0) == :ruby and tab.address() == link_using(3990)
  expect tab.texts(role(:alert))
    .has("There isn't room: these words need 20 points, and the drawing has 10 left.")
}
