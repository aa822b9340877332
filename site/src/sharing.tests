import test_tabs { wait }
import ./helpers { caption_of, is_green_at, open_page, paint_row, sample, start_painting }

with test_tabs

test "a friend gets two noodles, which pull into the very same window" {
  set_time_limit(120s)
  tab = open_page()
  expect not tab.is_visible("Copy link for a friend")
  start_painting(tab)
  tab.click("Jade")
  paint_row(tab, 260.0)
  wait(1s)
  painted = sample(tab)
  tab.click("Fold it away")
  tab.click("Copy link for a friend")
  link = tab.copied() else panic("nothing was copied")
  tab.close()

  friend = open_page("/#{link.cut('#').1 else ""}", browser: "friend")
  wait(10s)
  expect caption_of(friend) == "Two noodles of glass"
  friend.click("1,024 strands")
  wait(3s)
  expect is_green_at(friend, 300.0, 260.0) and sample(friend) == painted
}

test "a drawing outlasts a reload, until it's melted down" {
  set_time_limit(120s)
  tab = open_page()
  start_painting(tab)
  paint_row(tab, 260.0)
  wait(1s)
  tab.reload()
  expect tab.is_visible("Copy link for a friend")
  for control in ["Fish", "Melt it down"] { tab.click(control) }
  wait(3s)
  tab.reload()
  expect not tab.is_visible("Copy link for a friend")
}

test "a drawing of quick strokes outlasts a reload that comes straight after them" {
  set_time_limit(120s)
  tab = open_page()
  start_painting(tab)
  tab.click("Jade")
  for row in 0..10 {
    wait(200ms)
    paint_row(tab, 100.0 + 50.0 * F64(row))
  }

  tab.reload()
  expect tab.is_visible("Copy link for a friend")
  start_painting(tab)
  expect is_green_at(tab, 300.0, 100.0) and is_green_at(tab, 300.0, 550.0)
}

test "a link that's opened in the middle of painting puts the brush down" {
  set_time_limit(120s)
  tab = open_page()
  start_painting(tab)
  paint_row(tab, 260.0)
  wait(1s)
  earlier = tab.address()
  paint_row(tab, 400.0)
  wait(1s)
  expect tab.address() != earlier
  tab.visit(earlier)
  wait(1s)
  expect caption_of(tab) == "Two noodles of glass" and tab.is_visible("Play")
  expect tab.address() == earlier
}

test "a broken link says so, and the show goes on" {
  // The first is cut short, and the second has a stroke with no dabs.
  tab = open_page(each("/#AQIBAQIAAQYC", "/#AQIBAQIAAQYCAAAA"))
  expect tab.is_visible("That link's noodles can't be read. It may have been cut short.")
  expect tab.is_visible("Pause")
}

test "a broken link leaves the drawing that's there alone" {
  set_time_limit(120s)
  address = "/#AQIBAQIAAQYCAAACDWFEAASA"
  tab = open_page(address)
  tab.visit("/#AQIBAQIAAQYCAAAA")
  wait(1s)
  expect tab.is_visible("That link's noodles can't be read. It may have been cut short.")
  expect tab.address() == address and tab.is_visible("Copy link for a friend")
}
