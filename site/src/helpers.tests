import test_tabs { BrowserTab, TestColor, css, open_blank_tab, wait }
import ./brush { Brush }
import ./dab { Dab }
import ./geometry { Point }
import ./glass { Hue }
import ./link { from_code, to_code }
import ./picture { Picture }
import ./recipe { Recipe }
import ./stroke { Stroke }
import ./words { Words }

// The fish, with one broad jade stroke from column 150 to column 400 of row 260.
pub const fish_link = "/#AQEAAAIAAQYCAAACDWFEHQFE"

// Every frame has to be drawn in software, so the tests make do with few of them.
pub fn open_page(address: Str = "/", browser: Str = "tab") -> BrowserTab {
  tab = open_blank_tab(browser)
  tab.set_frame_rate(2)
  tab.resize(1000, 640)
  tab.visit(address)
  wait(500ms)
  tab
}

pub fn caption_of(tab: BrowserTab) -> Text { tab.texts(css("figcaption strong")).join("") }

// The labels of all the buttons that can be pressed. A screen writes one as `[Gold, on]`.
pub fn buttons_on(tab: BrowserTab) -> List<Text> {
  labels = tab.screen().split_text("[")[1..].map(it => Text(it.cut(']').0.trim_suffix(", on")))
  labels.filter(label => not label.ends_with(", disabled"))
}

// The colors along a slanted line through both noodles, and on across the floor.
pub fn colors_across_canvas(tab: BrowserTab) -> List<TestColor> {
  List.filled_by(40, i => tab.color_at(css("canvas"), 300.0 + 10.0 * F64(i), 100.0 + 9.0 * F64(i)))
}

pub fn start_painting(tab: BrowserTab) {
  tab.click("Paint")
  wait(3s)
}

// Opens the paintbox on plain blue glass, and then clicks each of `picks`.
pub fn open_plain_glass(address: Str, picks: [Str]) -> BrowserTab {
  tab = open_page(address)
  start_painting(tab)
  tab.click("Plain glass")
  for control in picks { tab.click(control) }
  tab
}

pub fn open_and_type(address: Str, typed: Str) -> BrowserTab {
  tab = open_page(address)
  start_painting(tab)
  tab.click("Words")
  expect tab.is_focused("Your words")
  tab.type("Your words", typed)
  tab
}

// Where a point of the picture is on the canvas, once the window is finished. The picture is 1,024
// wide, and the canvas then shows at least 1,140 by 1,040, centered on row 480.
pub fn on_canvas(tab: BrowserTab, x: F64, y: F64) -> (F64, F64) {
  box = tab.bounding_box(css("canvas"))
  scale = min(box.width / 1140.0, box.height / 1040.0)
  (box.width / 2.0 + (x - 512.0) * scale, box.height / 2.0 + (y - 480.0) * scale)
}

pub fn move_pointer(tab: BrowserTab, x: F64, y: F64) {
  (left, top) = on_canvas(tab, x, y)
  tab.point_at(css("canvas"), left, top)
}

pub const square: List<(F64, F64)> = [
  (200.0, 200.0), (400.0, 200.0), (400.0, 400.0), (200.0, 400.0),
]

// Leaves the pointer down.
pub fn drag_through(tab: BrowserTab, points: [(F64, F64)]) {
  for index, (x, y) in points {
    move_pointer(tab, x, y)
    if index == 0 { tab.pointer_down() }
  }
}

pub fn drag_and_lift(tab: BrowserTab, points: [(F64, F64)]) {
  drag_through(tab, points)
  tab.pointer_up()
}

// Paints a level stroke from column 150 to column 400.
pub fn paint_row(tab: BrowserTab, y: F64) { drag_and_lift(tab, [(150.0, y), (400.0, y)]) }

pub fn click_at(tab: BrowserTab, x: F64, y: F64) { drag_and_lift(tab, [(x, y)]) }

pub fn draw_square(tab: BrowserTab) {
  for control in ["Shape", "Ruby"] { tab.click(control) }
  drag_and_lift(tab, square)
}

// The hue that's nearest to the finished window's color at this point, in the next frame.
pub fn hue_at(tab: BrowserTab, x: F64, y: F64) -> Hue? {
  wait(500ms)
  (left, top) = on_canvas(tab, x, y)
  color = tab.color_at(css("canvas"), left, top)
  Hue.all.min_by(hue => {
    (hue.red - color.r).pow(2) + (hue.green - color.g).pow(2) + (hue.blue - color.b).pow(2)
  })
}

pub fn drawing_in_address(tab: BrowserTab) -> Recipe? {
  code = try tab.address().cut('#').1
  if code.is_empty() { return none }
  from_code(code) else panic("the address can't be read")
}

pub fn picture_in_address(tab: BrowserTab) -> Picture {
  (drawing_in_address(tab) else panic("nothing was painted")).picture()
}

pub fn top_words(tab: BrowserTab) -> Words {
  some(:words(words)) = drawing_in_address(tab)?.marks.last() else panic("no words are on top")
  words
}

// How many points each mark in the address uses, from the bottom up.
pub fn points_per_mark(tab: BrowserTab) -> List<Int> {
  drawing_in_address(tab)?.marks.map(mark => mark.point_count()) else []
}

// The address of plain glass with a dot at (900, 650), which uses this many points.
pub fn link_using(points: Size) -> Text {
  brush = Brush { hue: :jade, breadth: :fine, is_mirrored: false }
  dot = Stroke { brush, dabs: List.filled(points, Dab { x: 900, y: 650 }) }
  "/#{to_code(Recipe { design: :fish, seed: 2, is_plain: true, marks: [:stroke(dot)] })}"
}

// How far someone at `point` would turn, in following the outline once with their eyes.
pub fn angle_turned(outline: [Point], point: Point) -> F64 {
  var angle = 0.0
  for i, from in outline {
    to = outline[(i + 1) % outline.size]
    (a, b) = (Point(from.x - point.x, from.y - point.y), Point(to.x - point.x, to.y - point.y))
    angle += (a.x * b.y - a.y * b.x).atan2(a.x * b.x + a.y * b.y)
  }

  angle
}
