import test_tabs { BrowserTab, css, open_blank_tab, open_tab, wait }
import ./board
import ./framing

with test_tabs

const window_width = 888
const window_height = 512

fn open_board() -> BrowserTab {
  tab = open_blank_tab()
  tab.add_gpu()
  tab.resize(window_width, window_height)
  tab.visit("/")
  tab.set_gpu_drawing(false)
  wait(200ms)
  tab
}

// Drawing is slow in a test, so it's only on for the frames that are looked at.
fn draw(tab: BrowserTab) {
  tab.set_gpu_drawing(true)
  wait(34ms)
  tab.set_gpu_drawing(false)
}

// Where the middle of a tile's upper leaf is in the window.
fn in_window(x: Int, y: Int) -> (F64, F64) {
  view = framing.camera(F32(window_width) / F32(window_height))
  across = (F32(x) + 0.5 - view.top_left.x) / view.size.x
  down = (F32(y) + 0.3 - view.top_left.y) / view.size.y
  (F64(across) * F64(window_width), F64(down) * F64(window_height))
}

type Hue = dark | white | amber | red | green | other

fn hue_at(tab: BrowserTab, x: Int, y: Int) -> Hue {
  (across, down) = in_window(x, y)
  color = tab.color_at(css("canvas"), across, down)
  (r, g, b) = (Int(color.r), Int(color.g), Int(color.b))
  if max(r, max(g, b)) < 120 { return :dark }
  if min(r, min(g, b)) > 175 { return :white }
  if r > 170 and r * 55 / 100 < g < r and b < 120 { return :amber }
  if r > 170 and g < r / 2 { return :red }
  if g > 170 and g > r + 50 { return :green }
  :other
}

// Reads a line of tiles, as "#" for each that has this hue and "." for the others. It looks three
// times, since a passing flake can hide a tile for a moment.
fn scan(tab: BrowserTab, hue: Hue, left: Int, y: Int, width: Size) -> Text {
  var seen = List.filled(width, false)
  for _ in 0..3 {
    wait(200ms)
    draw(tab)
    for k in 0..width { seen[k] = seen[k] or hue_at(tab, left + k, y) == hue }
  }

  seen.map(has_hue => if has_hue { "#" } else { "." }).join("")
}

test "the board shows its headings, times and names in amber tiles" {
  set_time_limit(3m)
  tab = open_board()

  // These are the tops of the D and E of DEPARTURES, and the feet of 17:02's 1 and NETHER's N and
  // E.
  expect scan(tab, :amber, 47, 2, 8) == "##..###."
  expect scan(tab, :amber, 5, board.row_end(0) - 1, 8) == ".######."
  expect scan(tab, :amber, 47, board.row_end(1) - 1, 14) == "##...##.#####."
}

// The page's world has a fixed seed, so a twin of it says where the snow should be.
test "drifts are white, and lie just where the world has them" {
  set_time_limit(3m)
  tab = open_board()
  draw(tab)
  var twin = World(seed)
  for _ in 0..8 { twin.step() }

  drift =
    twin.snow.tiles_where(cell => cell.is_lying()).filter(tile => tile.y == board.letter_top(1) - 2)
  expect drift.size > 20
  for tile in drift { expect hue_at(tab, tile.x, tile.y) == :white }
}

fn point_at(tab: BrowserTab, x: Int, y: Int) {
  (across, down) = in_window(x, y)
  tab.point_at(css("canvas"), across, down)
}

fn sweep(tab: BrowserTab, row: Row) {
  point_at(tab, 0, board.letter_top(row))
  tab.pointer_down()
  point_at(tab, board.columns - 1, board.letter_top(row))
  tab.pointer_up()
}

test "the mitten is drawn in red tiles under the pointer" {
  set_time_limit(3m)
  tab = open_board()
  point_at(tab, 170, 60)
  tab.pointer_down()
  wait(300ms)
  draw(tab)
  expect hue_at(tab, 170, 61) == :red and hue_at(tab, 164, 58) == :red
  expect hue_at(tab, 170, 65) == :white and hue_at(tab, 161, 58) != :red
}

test "a screen reader gets the trains and the announcements, and a key sends the porter" {
  set_time_limit(3m)
  tab = open_board()
  expect tab.texts(css("p.sr-only")) == ["DRAG THE MITTEN ALONG A ROW TO FREE ITS TRAIN"]
  expect tab.count(css("li")) == 6
  expect tab.texts(css("li"))[1] == "17:43 to NETHER MITTENS, 33 minutes late"

  tab.press("2")
  tab.set_frame_rate(10)
  wait(5s)
  expect tab.texts(css("li"))[1].ends_with("to NETHER MITTENS, departing")
  expect tab.texts(css("p.sr-only")) == ["NETHER MITTENS IS NOW DEPARTING. STAND CLEAR."]
}

test "the world carries on from where it was when a lost GPU comes back" {
  set_time_limit(3m)
  tab = open_board()
  tab.set_frame_rate(10)
  tab.press("2")
  wait(200ms)
  tab.lose_gpu(missing_for: 1s)
  wait(3s)
  expect tab.texts(css("p.sr-only")) == ["A PORTER WILL NOW DEMONSTRATE THE MITTEN."]
  tab.set_frame_rate(60)
  expect scan(tab, :amber, 47, 2, 3) == "##."
}

test "sound is off until it's asked for, and plays through a departure" {
  set_time_limit(3m)
  tab = open_board()
  expect tab.attribute("Sound", "aria-pressed") == "false"
  tab.click("Sound")
  expect tab.attribute("Sound", "aria-pressed") == "true"
  sweep(tab, 2)
  wait(300ms)
  expect tab.texts(css("li"))[2].ends_with("departing")
  tab.click("Sound")
  expect tab.attribute("Sound", "aria-pressed") == "false"
}

test "a browser with no GPU gets an apology" {
  tab = open_tab("/")
  expect tab.is_visible("We regret that this board needs WebGPU.")
}
