import test_tabs { BrowserTab, css, role, wait }
import ./geometry { Point }
import ./helpers {
  caption_of, click_at, colors_across_canvas, drag_and_lift, fish_link, hue_at, link_using,
  open_and_type, open_page, points_per_mark, start_painting, top_words,
}

with test_tabs

fn keeps_the_surprise(tab: BrowserTab) -> Bool {
  shown = "{tab.title()} {tab.screen()}".lower_ascii()
  not shown.contains("happy") and not shown.contains("birthday")
}

test "a greeting that's made with keys alone reaches a friend, and no text gives it away" {
  set_time_limit(120s)
  tab = open_page()
  for control in ["Paint", "Broad brush", "Words"] { tab.press_in(control, "enter") }
  tab.type("Your words", "  happy   birthday ")
  expect not keeps_the_surprise(tab)
  wait(3s)
  typed = colors_across_canvas(tab)
  for control in ["Fold it away", "Copy link for a friend"] { tab.press_in(control, "enter") }
  expect points_per_mark(tab) == [140] and top_words(tab).center == Dab { x: 512, y: 384 }

  // The window is still finished until the next frame.
  expect tab.title() == "HAPPY BIRTHDAY - The Noodle Window"
  wait(500ms)
  expect keeps_the_surprise(tab)
  link = tab.copied() else panic("nothing was copied")
  tab.close()

  friend = open_page("/#{link.cut('#').1 else ""}", browser: "friend")
  wait(5s)
  expect caption_of(friend) == "Two noodles of glass" and keeps_the_surprise(friend)
  for control in ["Paint", "Words"] {
    friend.click(control)
    expect keeps_the_surprise(friend)
  }

  // These are on the stems of HAPPY's H and BIRTHDAY's B.
  wait(3s)
  expect hue_at(friend, 255.0, 290.0) == :gold and hue_at(friend, 103.0, 480.0) == :gold
  expect colors_across_canvas(friend) == typed
}

test "small letters and <3 give the same link as capitals and a heart, with Mirror on or off" {
  set_time_limit(120s)
  tab = open_and_type(fish_link, "zoë’s 9 <3")
  tab.click("Place words")
  address = tab.address()
  expect points_per_mark(tab) == [2, 90] and tab.value("Your words") == ""
  for control in ["Undo", "Mirror"] { tab.click(control) }
  tab.type("Your words", "ZOË'S 9 ♥")
  tab.click("Words")
  expect tab.address() == fish_link and tab.is_focused("Your words")
  tab.click("Shape")
  expect tab.address() == address and not tab.is_visible("Your words")
}

test "a keyboard's own punctuation gives the same link as the plain kind, for the same points" {
  set_time_limit(120s)
  tab = open_and_type(fish_link, "")
  tab.click("Fine brush")
  cases: List<(Text, Text, Int)> = [
    ("‘tis 2026–27 — wait…", "'tis 2026-27 - wait...", 220),
    ("♥\u{fe0e}", "<3", 10),
    ("\u{2764}\u{fe0e}", "<3", 10),
  ]
  for (fancy, plain, points) in cases {
    var addresses = List<Text>()
    for typed in [fancy, plain] {
      tab.type("Your words", typed)
      tab.press("enter")
      expect points_per_mark(tab) == [2, points]
      addresses.push(tab.address())
      tab.click("Undo")
    }

    expect addresses[0] == addresses[1]
  }
}

test "refused words say why, and block all four ways to place them until Escape drops them" {
  set_time_limit(120s)
  tab = open_and_type(fish_link, "")
  tab.click("Broad brush")
  cases: List<(Text, Text)> = [
    ("HI 你", "你"),
    ("W".repeat(40), "don't fit"),
    ("{"A ".repeat(30)}A", "61 characters"),
  ]
  for (typed, reason) in cases {
    tab.type("Your words", typed)
    tab.press("enter")
    for control in ["Place words", "Brush", "Fold it away"] { tab.click(control) }
    expect tab.has_text(role(:alert), reason) and tab.value("Your words") == typed
    tab.press("escape")
    expect tab.value("Your words") == "" and not tab.has_text(css("figcaption"), reason)
    expect tab.address() == fish_link and tab.is_disabled("Undo")
  }

  tab.press_in("Your words", "escape")
  expect tab.is_visible("Paint")
}

test "unplaced words follow the keys, the pointer, the color and the size, and are then one step" {
  set_time_limit(120s)
  address = link_using(1)
  tab = open_and_type(address, "HI")
  for _ in 0..2 { tab.press("up") }
  expect [304.0, 318.0, 386.0, 400.0].map(y => hue_at(tab, 550.0, y) == :gold)
    == [false, true, true, false]

  click_at(tab, 5.0, 40.0)
  expect tab.is_focused("Your words")
  expect hue_at(tab, 21.0, 44.0) == :gold and hue_at(tab, 100.0, 112.0) == :gold
  for control in ["Sky", "Broad brush"] { tab.click(control) }
  expect hue_at(tab, 30.0, 46.0) == :sky and hue_at(tab, 152.0, 158.0) == :sky
  expect tab.address() == address and tab.is_disabled("Undo")

  tab.press_in("Your words", "enter")
  placed = tab.address()
  tab.click("Undo")
  expect tab.address() == address and tab.is_disabled("Undo")
  tab.press_in("Your words", "enter")
  tab.click("Redo")
  expect tab.address() == placed and points_per_mark(tab) == [1, 20]
}

test "words move 16 units from where they show, follow a drag, and then start in the middle" {
  set_time_limit(120s)
  tab = open_and_type("/", "HI")
  for key in ["up", "up", "enter"] { tab.press(key) }
  expect top_words(tab).center == Dab { x: 512, y: 352 }

  // At the top of the glass, their middle is 40 units of glass and 6 of lead below row 32.
  tab.type("Your words", "HI")
  drag_and_lift(tab, [(700.0, 500.0), (300.0, 0.0)])
  for key in ["up", "down", "enter"] { tab.press(key) }
  expect top_words(tab).center.y == 94 and (top_words(tab).center.x - 300).abs() <= 2

  tab.type("Your words", "HI")
  tab.press("enter")
  expect top_words(tab).center == Dab { x: 512, y: 384 }
}

test "a drag from the frame moves words only once the pointer is on the glass" {
  set_time_limit(120s)
  tab = open_and_type("/", "HI")
  drag_and_lift(tab, [(-20.0, 200.0), (1044.0, 200.0)])
  tab.press("enter")
  expect top_words(tab).center == Dab { x: 512, y: 384 }

  tab.type("Your words", "HI")
  drag_and_lift(tab, [(-20.0, 200.0), (300.0, 200.0)])
  tab.press("enter")
  expect top_words(tab).center.point().distance_to(Point(300.0, 200.0)) <= 3.0
}

test "Undo, Redo and Wipe leave unplaced words alone, and another drawing drops them" {
  set_time_limit(120s)
  tab = open_and_type(fish_link, "HI")
  for control in ["Wipe", "Wipe it", "Undo", "Redo"] { tab.click(control) }
  expect tab.address() == "/" and tab.value("Your words") == "HI"
  expect hue_at(tab, 550.0, 384.0) == :gold

  tab.visit(link_using(1))
  start_painting(tab)
  tab.click("Words")
  expect tab.value("Your words") == "" and tab.address() == link_using(1)
  expect hue_at(tab, 550.0, 384.0) != :gold
}

test "words that there's no room for show on the glass, and stay out of the address" {
  set_time_limit(120s)
  tab = open_and_type(link_using(3990), "hi")
  tab.click("Ruby")
  tab.press("enter")
  expect hue_at(tab, 550.0, 384.0) == :ruby and tab.address() == link_using(3990)
  expect tab.texts(role(:alert))
    .has("There isn't room: these words need 20 points, and the drawing has 10 left.")
}
