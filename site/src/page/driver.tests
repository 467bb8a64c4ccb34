// What the page's tests share: opening it, reading it back and playing it.
import shading { Vec2, vec2 }
import test_tabs { BrowserTab, css, open_blank_tab, wait }
import ../board { Row }
import ../framing

// ## Opening the page

// In this window, a tile is four pixels square.
const window_width = 888 + framing.button_room
const window_height = 512

// The screen is still blank when this returns.
pub fn load_page(width: Int = window_width, height: Int = window_height) -> BrowserTab {
  tab = open_blank_tab()
  tab.add_gpu()
  tab.resize(width, height)
  tab.visit("/")
  tab.set_gpu_drawing(false)
  tab
}

pub fn open_board(width: Int = window_width, height: Int = window_height) -> BrowserTab {
  tab = load_page(width: width, height: height)
  wait(200ms)
  tab
}

// The board is showing again when this returns.
pub fn reload(tab: BrowserTab) {
  tab.reload()
  tab.set_gpu_drawing(false)
  tab.set_frame_rate(60)
  wait(200ms)
}

// ## Reading the screen

// Drawing is slow in a test, so it's only on for the frames that are looked at.
pub fn draw(tab: BrowserTab) {
  tab.set_gpu_drawing(true)
  wait(34ms)
  tab.set_gpu_drawing(false)
}

// The canvas fills the window, as layout.tests checks.
pub fn window_size(tab: BrowserTab) -> Vec2 {
  canvas = tab.bounding_box(css("canvas"))
  vec2(F32(canvas.width), F32(canvas.height))
}

// Where the middle of a tile's upper leaf is in the window.
pub fn in_window(tab: BrowserTab, x: Int, y: Int) -> (F64, F64) {
  size = window_size(tab)
  view = framing.camera(size)
  across = (F32(x) + 0.5 - view.top_left.x) / view.size.x
  down = (F32(y) + 0.3 - view.top_left.y) / view.size.y
  (F64(across) * F64(size.x), F64(down) * F64(size.y))
}

pub type Hue = dark | white | amber | red | green | blue | other

pub fn hue_at(tab: BrowserTab, x: Int, y: Int) -> Hue {
  (across, down) = in_window(tab, x, y)
  color = tab.color_at(css("canvas"), across, down)
  (r, g, b) = (Int(color.r), Int(color.g), Int(color.b))
  if max(r, max(g, b)) < 120 { return :dark }
  if min(r, min(g, b)) > 175 { return :white }
  if r > 170 and r * 55 / 100 < g < r and b < 120 { return :amber }
  if r > 170 and g <= r * 55 / 100 { return :red }  // This includes orange.
  if b > r + 15 and b > g { return :blue }
  if g > 150 and g > r + 50 { return :green }
  :other
}

// Reads a line of tiles, as "#" for each that has this hue and "." for the others. It looks three
// times, since a passing flake can hide a tile for a moment.
pub fn scan(tab: BrowserTab, hue: Hue, left: Int, y: Int, width: Size) -> Text {
  var seen = List.filled(width, false)
  for _ in 0..3 {
    wait(200ms)
    draw(tab)
    for k in 0..width { seen[k] = seen[k] or hue_at(tab, left + k, y) == hue }
  }

  seen.map(has_hue => if has_hue { "#" } else { "." }).join("")
}

// ## Reading the words

fn only_text(tab: BrowserTab, target: Str) -> Text {
  [text] = tab.texts(target) else panic("the page should have just one {target}")
  text
}

pub fn header_of(tab: BrowserTab) -> Text { only_text(tab, css("h2")) }

pub fn announcement_of(tab: BrowserTab) -> Text { only_text(tab, css("p.sr-only")) }

pub fn rows_of(tab: BrowserTab) -> List<Text> { tab.texts(css("li")) }

pub fn departing(tab: BrowserTab) -> List<Bool> {
  rows_of(tab).map(words => words.ends_with("departing"))
}

// The bests as the page saves them.
pub fn saved_bests(monday: Int, tuesday: Int? = none) -> Text {
  second = if tuesday is some(minutes) { ",[\"tuesday\",{minutes}]" } else { "" }
  "\{\"totals\":[[\"monday\",{monday}]{second}]}"
}

// ## Playing

pub fn point_at(tab: BrowserTab, x: Int, y: Int) {
  (across, down) = in_window(tab, x, y)
  tab.point_at(css("canvas"), across, down)
}

pub fn touch_at(tab: BrowserTab, x: Int, y: Int) {
  (across, down) = in_window(tab, x, y)
  tab.finger_down(css("canvas"), across, down)
}

pub fn slide_finger_to(tab: BrowserTab, x: Int, y: Int) {
  (across, down) = in_window(tab, x, y)
  tab.finger_move(css("canvas"), across, down)
}

pub fn sweep(tab: BrowserTab, row: Row) {
  point_at(tab, 0, board.letter_top(row))
  tab.pointer_down()
  point_at(tab, board.columns - 1, board.letter_top(row))
  tab.pointer_up()
}

pub fn hide_and_show(tab: BrowserTab) {
  tab.hide()
  wait(1s)
  tab.show()
}

// Sweeps the trains as they come, until the report is up. Returns the minutes lost.
pub fn finish_evening(tab: BrowserTab) -> Int {
  tab.set_frame_rate(10)
  while not rows_of(tab)[0].ends_with(" IS OVER") {
    for row in 0..board.row_count { sweep(tab, row) }
    wait(3s)
  }

  rows_of(tab)[1].cut(' ').0.to_int() else panic("the second line has no total")
}

// Sweeps the night train, and waits for the next evening to begin.
pub fn finish_night(tab: BrowserTab) {
  while header_of(tab).contains(": 0 TO GO") {
    if rows_of(tab)[5].ends_with(" late") { sweep(tab, 5) }
    wait(500ms)
  }
}
