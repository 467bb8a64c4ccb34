// What the page's tests share: opening it, reading it back and playing it.
import shading { vec2 }
import test_tabs { BrowserTab, css, open_blank_tab, wait }
import ../board { Row }
import ../framing

// ## Opening the page

// In this window, a tile is four pixels square.
pub const window_width = 888 + framing.button_room
pub const window_height = 512

// The screen is still blank when this returns.
pub fn load_page(width: Int = window_width, height: Int = window_height) -> BrowserTab {
  tab = open_blank_tab()
  tab.add_gpu()
  tab.resize(width, height)
  tab.visit("/")
  tab.set_gpu_drawing(false)
  tab
}

pub fn open_board(width: Int = window_width, height: Int = window_height) -> BrowserTab {
  tab = load_page(width: width, height: height)
  wait(200ms)
  tab
}

// ## Reading the screen

// Drawing is slow in a test, so it's only on for the frames that are looked at.
pub fn draw(tab: BrowserTab) {
  tab.set_gpu_drawing(true)
  wait(34ms)
  tab.set_gpu_drawing(false)
}

// Where the middle of a tile's upper leaf is in the window.
pub fn in_window(
  x: Int,
  y: Int,
  width: Int = window_width,
  height: Int = window_height,
) -> (F64, F64) {
  view = framing.camera(vec2(F32(width), F32(height)))
  across = (F32(x) + 0.5 - view.top_left.x) / view.size.x
  down = (F32(y) + 0.3 - view.top_left.y) / view.size.y
  (F64(across) * F64(width), F64(down) * F64(height))
}

pub type Hue = dark | white | amber | red | green | blue | other

pub fn hue_of_pixel(tab: BrowserTab, pixel: (F64, F64)) -> Hue {
  color = tab.color_at(css("canvas"), pixel.0, pixel.1)
  (r, g, b) = (Int(color.r), Int(color.g), Int(color.b))
  if max(r, max(g, b)) < 120 { return :dark }
  if min(r, min(g, b)) > 175 { return :white }
  if r > 170 and r * 55 / 100 < g < r and b < 120 { return :amber }
  if r > 170 and g <= r * 55 / 100 { return :red }  // This includes orange.
  if b > r + 15 and b > g { return :blue }
  if g > 150 and g > r + 50 { return :green }
  :other
}

pub fn hue_at(tab: BrowserTab, x: Int, y: Int) -> Hue { hue_of_pixel(tab, in_window(x, y)) }

// Reads a line of tiles, as "#" for each that has this hue and "." for the others. It looks three
// times, since a passing flake can hide a tile for a moment.
pub fn scan(tab: BrowserTab, hue: Hue, left: Int, y: Int, width: Size) -> Text {
  var seen = List.filled(width, false)
  for _ in 0..3 {
    wait(200ms)
    draw(tab)
    for k in 0..width { seen[k] = seen[k] or hue_at(tab, left + k, y) == hue }
  }

  seen.map(has_hue => if has_hue { "#" } else { "." }).join("")
}

// ## Reading the words

pub fn header_of(tab: BrowserTab) -> Text { tab.texts(css("h2"))[0] }

pub fn announcement_of(tab: BrowserTab) -> Text { tab.texts(css("p.sr-only"))[0] }

pub fn departing(tab: BrowserTab) -> List<Bool> {
  tab.texts(css("li")).map(words => words.ends_with("departing"))
}

// ## Playing

pub fn point_at(tab: BrowserTab, x: Int, y: Int) {
  (across, down) = in_window(x, y)
  tab.point_at(css("canvas"), across, down)
}

pub fn sweep(tab: BrowserTab, row: Row) {
  point_at(tab, 0, board.letter_top(row))
  tab.pointer_down()
  point_at(tab, board.columns - 1, board.letter_top(row))
  tab.pointer_up()
}

pub fn hide_and_show(tab: BrowserTab) {
  tab.hide()
  wait(1s)
  tab.show()
}

// Sweeps the trains as they come, until the report is up. Returns the minutes lost.
pub fn finish_evening(tab: BrowserTab) -> Int {
  tab.set_frame_rate(10)
  while not tab.texts(css("li"))[0].ends_with(" IS OVER") {
    for row in 0..board.row_count { sweep(tab, row) }
    wait(3s)
  }

  tab.texts(css("li"))[1].cut(' ').0.to_int() else panic("the second line has no total")
}

// Sweeps the night train, and waits for the next evening to begin.
pub fn finish_night(tab: BrowserTab) {
  while header_of(tab).contains(": 0 TO GO") {
    if tab.texts(css("li"))[5].ends_with(" late") { sweep(tab, 5) }
    wait(500ms)
  }
}
