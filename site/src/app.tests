import shading { vec2 }
import test_tabs { BrowserTab, css, open_blank_tab, open_tab, wait }
import ./board { Tile }
import ./face { Face }
import ./framing
import ./palette

with test_tabs

// In this window, a tile is four pixels square.
const window_width = 888 + framing.button_room
const window_height = 512

// The screen is still blank when this returns.
fn load_page(width: Int = window_width, height: Int = window_height) -> BrowserTab {
  tab = open_blank_tab()
  tab.add_gpu()
  tab.resize(width, height)
  tab.visit("/")
  tab.set_gpu_drawing(false)
  tab
}

fn open_board(width: Int = window_width, height: Int = window_height) -> BrowserTab {
  tab = load_page(width: width, height: height)
  wait(200ms)
  tab
}

// Drawing is slow in a test, so it's only on for the frames that are looked at.
fn draw(tab: BrowserTab) {
  tab.set_gpu_drawing(true)
  wait(34ms)
  tab.set_gpu_drawing(false)
}

// Where the middle of a tile's upper leaf is in the window.
fn in_window(x: Int, y: Int, width: Int = window_width, height: Int = window_height) -> (F64, F64) {
  view = framing.camera(vec2(F32(width), F32(height)))
  across = (F32(x) + 0.5 - view.top_left.x) / view.size.x
  down = (F32(y) + 0.3 - view.top_left.y) / view.size.y
  (F64(across) * F64(width), F64(down) * F64(height))
}

type Hue = dark | white | amber | red | green | blue | other

fn hue_at(tab: BrowserTab, x: Int, y: Int) -> Hue { hue_of_pixel(tab, in_window(x, y)) }

fn hue_of_pixel(tab: BrowserTab, pixel: (F64, F64)) -> Hue {
  color = tab.color_at(css("canvas"), pixel.0, pixel.1)
  (r, g, b) = (Int(color.r), Int(color.g), Int(color.b))
  if max(r, max(g, b)) < 120 { return :dark }
  if min(r, min(g, b)) > 175 { return :white }
  if r > 170 and r * 55 / 100 < g < r and b < 120 { return :amber }
  if r > 170 and g <= r * 55 / 100 { return :red }  // This includes orange.
  if b > r + 15 and b > g { return :blue }
  if g > 150 and g > r + 50 { return :green }
  :other
}

// Reads a line of tiles, as "#" for each that has this hue and "." for the others. It looks three
// times, since a passing flake can hide a tile for a moment.
fn scan(tab: BrowserTab, hue: Hue, left: Int, y: Int, width: Size) -> Text {
  var seen = List.filled(width, false)
  for _ in 0..3 {
    wait(200ms)
    draw(tab)
    for k in 0..width { seen[k] = seen[k] or hue_at(tab, left + k, y) == hue }
  }

  seen.map(has_hue => if has_hue { "#" } else { "." }).join("")
}

test "the board shows its headings, times and names in amber tiles" {
  set_time_limit(5m)
  tab = open_board()

  // These are the tops of the M and O of MON, and the feet of 17:02's 1 and NETHER's N and E.
  expect scan(tab, :amber, 47, 2, 10) == "#...#..##."
  expect scan(tab, :amber, 5, board.row_end(0) - 1, 8) == ".######."
  expect scan(tab, :amber, 47, board.row_end(1) - 1, 14) == "##...##.#####."
}

// The page's world has a fixed seed, so a twin of it says where the snow should be.
test "drifts are white, and lie just where the world has them" {
  set_time_limit(5m)
  tab = open_board()
  draw(tab)
  var twin = World(seed)
  for _ in 0..7 { twin.step() }

  // A stray letter may be in front of part of a drift.
  picture = twin.picture()

  drift = twin.snow
    .tiles_where(cell => cell.is_lying())
    .filter(tile => tile.y == board.letter_top(1) - 2 and palette.drift.has(picture.at(tile)))
  expect drift.size > 20
  for tile in drift { expect hue_at(tab, tile.x, tile.y) == :white }
}

// The rows' tiles that show one of these faces at every tick from `first` to `last`, in a twin.
fn steady_tiles(faces: [Face], first: Int, last: Int) -> List<Tile> {
  var twin = World(seed)
  var tiles = List.filled_by(board.tile_count, index => Tile.from_index(index))
  tiles.retain(tile => board.row_at(tile.y) is not none)
  for tick in 1..=last {
    twin.step()
    if tick < first { continue }
    picture = twin.picture()
    tiles.retain(tile => faces.has(picture.at(tile)))
  }

  tiles
}

test "the first clatter sets off slides, with stray letters and a cloud" {
  set_time_limit(5m)
  tab = open_board()
  wait(1100ms)
  draw(tab)

  // Within the rows, only a half-turned stray has the headings' color.
  (strays, cloud) =
    (steady_tiles([palette.heading], 37, 39), steady_tiles(palette.haze[3..5], 36, 40))
  expect strays[..5].map(tile => hue_at(tab, tile.x, tile.y)) == [Hue.amber; 5]
  expect cloud[..5].map(tile => hue_at(tab, tile.x, tile.y)) == [Hue.blue; 5]
}

test "all over the board, the screen is dark or lit just as the world's picture is" {
  set_time_limit(5m)
  tab = open_board()
  wait(1100ms)
  draw(tab)

  dark = steady_tiles([palette.blank, palette.strip], 32, 40)
  lit = steady_tiles([palette.amber, palette.drift[0]], 32, 40)
  expect dark.size > 5000 and lit.size > 1000
  for k in 0..dark.size by 41 { expect hue_at(tab, dark[k].x, dark[k].y) == :dark }
  for k in 0..lit.size by 23 { expect hue_at(tab, lit[k].x, lit[k].y) is :amber | :white }
}

test "there's a dark gap between one tile and the next" {
  set_time_limit(5m)
  tab = open_board()
  draw(tab)

  // The top of the O in MON is two tiles wide, and each is four pixels.
  (middle, down) = in_window(54, 2)
  (on_tile, on_gap) =
    (tab.color_at(css("canvas"), middle, down), tab.color_at(css("canvas"), middle + 1.5, down))
  expect Int(on_gap.r) + 10 < Int(on_tile.r)
}

test "a tile gets its face by flipping, so the upper half is lit before the lower" {
  set_time_limit(5m)
  tab = open_blank_tab()
  tab.add_gpu()
  tab.resize(window_width, window_height)
  tab.visit("/")

  // This tile is in the top of the O in MON, and starts blank as they all do. Its hinge is one of
  // the stiffer ones, so it's less than half over after its first frame.
  (across, upper) = in_window(54, 2)
  var seen = List<(Bool, Bool)>()
  for _ in 0..8 {
    wait(17ms)
    halves = (
      tab.color_at(css("canvas"), across, upper).r > 70,
      tab.color_at(css("canvas"), across, upper + 2.0).r > 70,
    )
    if seen.last() != halves and halves != (false, false) { seen.push(halves) }
  }

  expect seen == [(true, false), (true, true)]
}

test "nothing is laid over the canvas but the sound button" {
  set_time_limit(5m)
  tab = open_board()
  sweep(tab, 2)
  wait(1s)
  expect tab.texts(css("li"))[2].ends_with("departing")
  expect tab.count(css("canvas")) == 1 and tab.count(css("button")) == 1
  expect tab.count(css("main > *")) == 2 + tab.count(css("main > .sr-only"))
}

// The button is in the bottom right corner, so it's clear if it starts past the last column or
// line.
fn is_button_clear(tab: BrowserTab, width: Int, height: Int) -> Bool {
  button = tab.bounding_box("Sound")
  corner = framing.place_of(vec2(F32(button.x), F32(button.y)), vec2(F32(width), F32(height)))
  is_whole = button.x + button.width <= F64(width) and button.y + button.height <= F64(height)
  is_whole and (corner.x >= F32(board.columns) or corner.y >= F32(board.lines))
}

test "the sound button is clear of the announcement on a phone that's on its side" {
  set_time_limit(5m)
  tab = open_tab("/")
  tab.resize(667, 375)
  expect is_button_clear(tab, 667, 375)
}

test "the sound button covers no tile in a window of any shape, though it's larger for a finger" {
  set_time_limit(5m)
  tab = open_blank_tab()
  if each(false, true) { tab.add_touch_screen() }
  tab.visit("/")
  sizes = [320, 321, 375, 480, 667, 800, 1280, 2560]
  for width in sizes {
    for height in sizes {
      tab.resize(width, height)
      expect (width, height, is_button_clear(tab, width, height)) == (width, height, true)
    }
  }
}

test "flakes fall through the open part of the board" {
  set_time_limit(5m)
  tab = open_board()
  draw(tab)
  flakes = steady_tiles([palette.falling_snow[0]], 5, 7).filter(tile => 150 < tile.x < 190)
  expect flakes.size >= 8
  for tile in flakes { expect hue_at(tab, tile.x, tile.y) == :white }
}

test "the delays and the announcement are spelled out in tiles" {
  set_time_limit(5m)
  tab = open_board()
  wait(1s)

  // These are the foot of the 1 in the second row's +41, and the tops of the D and R of DRAG.
  expect scan(tab, :red, 203, board.row_end(1) - 1, 8) == ".######."
  expect scan(tab, :amber, 17, board.lines - 7, 7) == "##..##."
}

fn point_at(tab: BrowserTab, x: Int, y: Int) {
  (across, down) = in_window(x, y)
  tab.point_at(css("canvas"), across, down)
}

fn sweep(tab: BrowserTab, row: Row) {
  point_at(tab, 0, board.letter_top(row))
  tab.pointer_down()
  point_at(tab, board.columns - 1, board.letter_top(row))
  tab.pointer_up()
}

fn departing(tab: BrowserTab) -> List<Bool> {
  tab.texts(css("li")).map(words => words.ends_with("departing"))
}

test "the mitten is drawn in red tiles under the pointer" {
  set_time_limit(5m)
  tab = open_board()
  point_at(tab, 170, 60)
  tab.pointer_down()
  wait(300ms)
  draw(tab)
  expect hue_at(tab, 170, 61) == :red and hue_at(tab, 164, 58) == :red
  expect hue_at(tab, 170, 65) == :white and hue_at(tab, 161, 58) != :red
}

test "in any window, the whole board shows beside the button, with the mitten under the pointer" {
  set_time_limit(10m)
  (width, height) = each((667, 375), (320, 320), (390, 800), (1280, 720))
  tab = open_board(width: width, height: height)
  (left, top) = in_window(-1, -1, width: width, height: height)
  (right, bottom) = in_window(board.columns, board.lines, width: width, height: height)
  expect left > 0.0 and top > 0.0 and right < F64(width) and bottom < F64(height)
  expect is_button_clear(tab, width, height)

  (_, line) = in_window(0, board.letter_top(2), width: width, height: height)
  tab.point_at(css("canvas"), left, line)
  tab.pointer_down()
  tab.point_at(css("canvas"), right, line)
  tab.pointer_up()

  // The picture and the pointer would differ most near the button. The mitten's fingers are red,
  // and its cuff is white.
  (across, down) = in_window(205, 112, width: width, height: height)
  tab.point_at(css("canvas"), across, down)
  tab.pointer_down()
  wait(300ms)
  draw(tab)
  expect departing(tab) == [false, false, true, false, false, false]
  expect hue_of_pixel(tab, in_window(205, 107, width: width, height: height)) == :red
  expect hue_of_pixel(tab, in_window(206, 117, width: width, height: height)) == :white
}

// Drags at an even pace from column 40 to column 85 of the first row, moving once in each frame.
fn drag_into_first_name(tab: BrowserTab, frames: Int, frames_a_second: Int) {
  ((start, line), (end, _)) = (in_window(40, board.letter_top(0)), in_window(85, 0))
  tab.set_frame_rate(frames_a_second)
  tab.point_at(css("canvas"), start, line)
  tab.pointer_down()
  wait(200ms)
  for frame in 1..=frames {
    tab.point_at(css("canvas"), start + (end - start) * F64(frame) / F64(frames), line)
    wait(1s / frames_a_second)
  }
}

// Flung snow leaves a cloud over the letters that were dragged past, and ploughed snow doesn't.
fn has_left_cloud(tab: BrowserTab) -> Bool {
  tab.set_frame_rate(60)
  wait(200ms)
  draw(tab)
  spots = List.filled_by(20, k => in_window(58 + k, 13))
  spots.count(((across, down)) => tab.color_at(css("canvas"), across, down).b > 70) > 12
}

test "at any frame rate, a slow drag ploughs and one that's twice as quick flings" {
  set_time_limit(15m)
  (frames_a_second, is_quick) = (each(10, 20, 60, 120), each(false, true))
  tab = open_board()
  drag_into_first_name(
    tab,
    if is_quick { frames_a_second / 2 } else { frames_a_second },
    frames_a_second,
  )
  expect has_left_cloud(tab) == is_quick
}

test "a drag that begins with Ctrl held brushes nothing, and the next one does" {
  set_time_limit(5m)
  is_held_throughout = each(true, false)
  tab = open_board()
  tab.set_frame_rate(10)
  point_at(tab, 0, board.letter_top(2))
  tab.key_down("ctrl")
  tab.pointer_down()
  if not is_held_throughout { tab.key_up("ctrl") }
  point_at(tab, board.columns - 1, board.letter_top(2))
  tab.pointer_up()
  if is_held_throughout { tab.key_up("ctrl") }
  wait(1s)

  var untouched = World(seed)
  for _ in 0..36 { untouched.step() }
  expect tab.texts(css("li")) == untouched.rows_in_words()

  sweep(tab, 2)
  wait(500ms)
  expect departing(tab) == [false, false, true, false, false, false]
}

test "a finger sweeps a row too, and leaves no mitten behind" {
  set_time_limit(5m)
  tab = open_board()
  (start, line) = in_window(0, board.letter_top(3))
  tab.finger_down(css("canvas"), start, line)
  tab.finger_move(css("canvas"), in_window(210, 0).0, line)
  tab.finger_up()
  wait(300ms)
  draw(tab)
  expect tab.texts(css("li"))[3].ends_with("departing")
  expect hue_at(tab, 210, board.letter_top(3) + 1) != :red
}

test "a finger that rests off the board stops another from brushing, until it's lifted" {
  set_time_limit(5m)
  tab = open_board(width: 390, height: 800)
  (start, line) = in_window(0, board.letter_top(3), width: 390, height: 800)
  (end, _) = in_window(board.columns - 1, 0, width: 390, height: 800)
  for is_resting in [true, false] {
    if is_resting { tab.finger_down(css("canvas"), 195.0, 700.0, finger: 2) }
    tab.finger_down(css("canvas"), start, line)
    tab.finger_move(css("canvas"), end, line)
    tab.finger_up()
    if is_resting { tab.finger_up(finger: 2) }
    wait(500ms)
    expect departing(tab) == [false, false, false, not is_resting, false, false]
  }

  expect tab.texts(css("li"))[3].ends_with("to LITTLE HOPE HALT, departing")
}

test "a swept name pulls away behind a green engine, with a white plume" {
  set_time_limit(5m)
  tab = open_board()
  sweep(tab, 2)
  wait(2s)
  draw(tab)

  // By now the name has gone 45 tiles, so it begins at column 92, and its engine at column 193.
  line = board.letter_top(2) + 5
  expect hue_at(tab, 8, line) == :green and hue_at(tab, 204, line) == :green
  expect [100, 101, 102, 103, 104, 105, 106].any(x => hue_at(tab, x, line) == :amber)
  expect [50, 54, 58, 62, 66, 70].count(x => hue_at(tab, x, line - 1) == :white) >= 4
}

test "a row that's nearly clear counts its last flakes" {
  set_time_limit(5m)
  tab = open_board()
  point_at(tab, board.columns - 1, board.letter_top(0))
  tab.pointer_down()
  point_at(tab, 16, board.letter_top(0))
  tab.pointer_up()

  // This is the top of the F of FLAKES.
  expect scan(tab, :blue, 165, board.letter_top(0) + 4, 3) == "###"
}

test "a screen reader gets the trains and the announcements, and a key sends the porter" {
  set_time_limit(5m)
  tab = open_board()
  expect tab.texts(css("p.sr-only")) == ["DRAG THE MITTEN ALONG A ROW TO FREE ITS TRAIN"]
  expect tab.texts(css("h2")) == ["MON: 18 TO GO, 0 MINS LOST"]
  expect tab.count(css("li")) == 6
  expect tab.texts(css("li"))[1] == "17:51 to NETHER MITTENS, 41 minutes late"

  tab.press("2")
  wait(1s)
  draw(tab)
  expect hue_at(tab, 25, board.letter_top(1) + 2) == :green

  tab.set_frame_rate(10)
  wait(4s)
  expect tab.texts(css("li"))[1].ends_with("to NETHER MITTENS, departing")
  expect tab.texts(css("h2")) == ["MON: 17 TO GO, 41 MINS LOST"]
  expect tab.texts(css("p.sr-only")) == ["NETHER MITTENS IS NOW DEPARTING. STAND CLEAR."]
}

test "a key sends the porter to a train that's pulling out, which isn't charged again" {
  set_time_limit(5m)
  tab = open_board()
  sweep(tab, 1)
  wait(1s)
  expect announcement_of(tab) == "NETHER MITTENS IS NOW DEPARTING. STAND CLEAR."
  tab.press("2")
  wait(200ms)
  expect announcement_of(tab) == "A PORTER WILL NOW DEMONSTRATE THE MITTEN."
  expect header_of(tab) == "MON: 17 TO GO, 41 MINS LOST"
}

test "the welcome goes on to mention the keys, and an 18-second sweep then frees a train" {
  set_time_limit(10m)
  tab = open_board()
  tab.set_frame_rate(10)
  wait(8s)
  expect tab.texts(css("p.sr-only")) == ["OR PRESS 1 TO 6 TO SEND THE PORTER"]

  point_at(tab, 0, board.letter_top(3))
  tab.pointer_down()
  for frame in 1..=180 {
    wait(100ms)
    point_at(tab, frame * (board.columns - 1) / 180, board.letter_top(3))
  }

  tab.pointer_up()
  wait(300ms)
  expect departing(tab) == [false, false, false, true, false, false]
}

test "the world carries on from where it was when a lost GPU comes back" {
  set_time_limit(5m)
  tab = open_board()
  tab.set_frame_rate(10)
  tab.press("2")
  wait(200ms)
  tab.lose_gpu(missing_for: 1s)
  wait(3s)
  expect tab.texts(css("p.sr-only")) == ["A PORTER WILL NOW DEMONSTRATE THE MITTEN."]
  tab.set_frame_rate(60)
  expect scan(tab, :amber, 47, 2, 5) == "#...#"
}

test "a key that's pressed while the GPU is lost waits for the board" {
  set_time_limit(5m)
  tab = open_board()
  tab.set_frame_rate(10)
  tab.lose_gpu(missing_for: 1s)
  wait(500ms)
  tab.press("2")
  wait(500ms)
  expect announcement_of(tab) == "DRAG THE MITTEN ALONG A ROW TO FREE ITS TRAIN"
  wait(2s)
  expect announcement_of(tab) == "A PORTER WILL NOW DEMONSTRATE THE MITTEN."
  wait(4s)
  expect tab.texts(css("li"))[1].ends_with("to NETHER MITTENS, departing")
}

test "the board carries on if its GPU went and came back while the tab was hidden" {
  set_time_limit(5m)
  tab = open_board()
  tab.hide()
  tab.lose_gpu(missing_for: 1s)
  wait(6s)
  tab.show()
  tab.press("2")
  wait(500ms)
  expect tab.texts(css("p.sr-only")) == ["A PORTER WILL NOW DEMONSTRATE THE MITTEN."]
  expect scan(tab, :amber, 47, 2, 5) == "#...#"
}

test "the same world plays on, whichever part of a GPU's absence the tab is hidden for" {
  set_time_limit(5m)
  (misses_loss, misses_return) = (each(false, true), each(false, true))
  tab = open_board()
  tab.set_frame_rate(4)
  sweep(tab, 0)
  wait(500ms)

  for absence in [0s, 3s] {
    if misses_loss { tab.hide() }
    tab.lose_gpu(missing_for: absence)
    wait(500ms)
    if misses_return { tab.hide() } else { tab.show() }
    wait(absence + 2s)
    tab.show()
    wait(500ms)
  }

  sweep(tab, 3)
  wait(1s)
  expect departing(tab) == [true, false, false, true, false, false]
}

test "a finger that's lifted while the GPU is lost doesn't leave the mitten pressing" {
  set_time_limit(5m)
  tab = open_board()
  tab.set_frame_rate(10)
  (start, line) = in_window(0, board.letter_top(3))
  tab.finger_down(css("canvas"), start, line)
  wait(300ms)
  tab.lose_gpu(missing_for: 1s)
  wait(300ms)
  tab.finger_up()
  wait(3s)

  tab.finger_down(css("canvas"), in_window(214, 0).0, line)
  tab.finger_up()
  wait(500ms)
  expect departing(tab) == [false; 6]
}

test "a hand sweeps nothing that it crossed unseen, and sweeps again once the board is back" {
  set_time_limit(5m)
  (is_pressed_before, is_lifted_between) = (each(false, true), each(false, true))
  tab = open_board()
  tab.set_frame_rate(4)
  line = board.letter_top(3)
  point_at(tab, 0, line)
  if is_pressed_before { tab.pointer_down() }
  wait(500ms)

  tab.lose_gpu(missing_for: 1s)
  wait(500ms)
  if not is_pressed_before { tab.pointer_down() }
  if is_lifted_between { tab.pointer_up() }
  point_at(tab, 214, line)
  if is_lifted_between { tab.pointer_down() }
  wait(3s)

  point_at(tab, 215, line)
  wait(1s)
  expect departing(tab) == [false; 6]
  point_at(tab, 0, line)
  wait(1s)
  expect departing(tab) == [false, false, false, true, false, false]
}

fn hide_and_show(tab: BrowserTab) {
  tab.hide()
  wait(1s)
  tab.show()
}

// A test can't let go unheard, so it fires the buttonless move that would follow, or holds on.
test "a press ends when its tab is hidden, or when the mouse moves with no button down" {
  set_time_limit(5m)
  is_hidden = each(true, false)
  tab = open_board()
  tab.set_frame_rate(10)
  point_at(tab, 0, board.letter_top(2))
  tab.pointer_down()
  wait(200ms)
  if is_hidden { hide_and_show(tab) } else { tab.fire_event(css("canvas"), "pointermove") }
  point_at(tab, 0, board.letter_top(2))
  point_at(tab, board.columns - 1, board.letter_top(2))
  wait(1s)
  expect departing(tab) == [false; 6]

  tab.pointer_up()
  tab.pointer_down()
  point_at(tab, 0, board.letter_top(2))
  wait(500ms)
  expect departing(tab) == [false, false, true, false, false, false]
}

test "sound is off until it's asked for, and plays through a departure" {
  set_time_limit(5m)
  tab = open_board()
  expect tab.attribute("Sound", "aria-pressed") == "false"
  tab.click("Sound")
  expect tab.attribute("Sound", "aria-pressed") == "true"
  sweep(tab, 2)
  wait(300ms)
  expect tab.texts(css("li"))[2].ends_with("departing")
  tab.click("Sound")
  expect tab.attribute("Sound", "aria-pressed") == "false"
}

test "a browser with no GPU gets an apology" {
  tab = open_tab("/")
  expect tab.is_visible("We regret that this board needs WebGPU.")
}

fn header_of(tab: BrowserTab) -> Text { tab.texts(css("h2"))[0] }

test "six sweeps while the page loads leave the board untouched" {
  set_time_limit(5m)
  tab = load_page()
  for row in 0..row_count { sweep(tab, row) }
  wait(230ms)
  expect header_of(tab) == "MON: 18 TO GO, 0 MINS LOST"
  expect tab.texts(css("li")).map(words => "{words.cut_last(',').1 else ""}")
    == [40, 41, 49, 40, 38, 35].map(minutes => " {minutes} minutes late")

  sweep(tab, 1)
  wait(200ms)
  expect header_of(tab) == "MON: 17 TO GO, 41 MINS LOST"
}

test "a press that's held as the board first shows brushes only from then on" {
  set_time_limit(5m)
  tab = load_page()
  point_at(tab, 0, board.letter_top(1))
  tab.pointer_down()
  point_at(tab, board.columns - 1, board.letter_top(1))
  wait(1s)
  expect departing(tab) == [false; 6]

  point_at(tab, 0, board.letter_top(1))
  wait(200ms)
  expect departing(tab) == [false, true, false, false, false, false]
  expect header_of(tab) == "MON: 17 TO GO, 41 MINS LOST"
}

fn meddle(tab: BrowserTab) {
  for row in 0..row_count { sweep(tab, row) }
  (across, down) = in_window(80, board.letter_top(2) - 2)
  tab.finger_down(css("canvas"), across, down)
  tab.finger_up()
  tab.press("4")
}

// What the board says four seconds after it first shows.
fn opening(frames_a_second: Int, while_blank: fn(BrowserTab)) -> Text {
  tab = load_page()
  tab.set_frame_rate(frames_a_second)
  while tab.count(css("h2")) == 0 {
    while_blank(tab)
    wait(500ms / frames_a_second)
  }

  tab.set_frame_rate(10)
  wait(4s)
  words = tab.screen()
  tab.close()
  words
}

test "nothing that's done at any moment before the board first shows makes any difference" {
  set_time_limit(10m)
  frames_a_second = each(4, 60)
  expect opening(frames_a_second, tab => meddle(tab)) == opening(frames_a_second, _ => {})
}

// Sweeps the trains as they come, until the report is up. Returns the minutes lost.
fn finish_evening(tab: BrowserTab) -> Int {
  tab.set_frame_rate(10)
  while not tab.texts(css("li"))[0].ends_with(" IS OVER") {
    for row in 0..row_count { sweep(tab, row) }
    wait(3s)
  }

  tab.texts(css("li"))[1].cut(' ').0.to_int() else panic("the second line has no total")
}

fn mondays_best(minutes: Int) -> Text { `{"totals":[["monday",#]]}`.replace("#", "{minutes}") }

test "Monday ends in a report, whose total is there to beat on the next visit" {
  set_time_limit(15m)
  tab = open_board()
  tab.store(:local, "bests", "nonsense")
  tab.reload()
  tab.set_gpu_drawing(false)
  wait(200ms)
  total = finish_evening(tab)
  expect header_of(tab) == "MON: 0 TO GO, {total} MINS LOST"
  expect tab.texts(css("li"))[4] == "YOUR BEST MONDAY YET"
  expect tab.texts(css("li"))[5].contains(" to TUESDAY, ")
  expect tab.stored(:local, "bests") == mondays_best(total)

  // The second visit is played just as the first was, and the third is left unfinished.
  tab.reload()
  tab.set_gpu_drawing(false)
  tab.set_frame_rate(60)
  wait(200ms)
  expect finish_evening(tab) == total
  expect tab.texts(css("li"))[4] == "BEST MONDAY: {total}"

  tab.reload()
  tab.set_gpu_drawing(false)
  wait(500ms)
  sweep(tab, 1)
  wait(1s)
  expect header_of(tab) == "MON: 17 TO GO, 41 MINS LOST"
  tab.reload()
  expect tab.stored(:local, "bests") == mondays_best(total)
}

test "of two tabs that play at once, the slower shows the quicker one's total" {
  set_time_limit(20m)
  (quick, slow) = (open_board(), open_tab("/"))
  slow.resize(window_width, window_height)
  slow.set_gpu_drawing(false)
  slow.set_frame_rate(4)

  best = finish_evening(quick)
  quick.set_frame_rate(1)
  expect finish_evening(slow) > best
  expect slow.texts(css("li"))[4] == "BEST MONDAY: {best}"
  expect slow.stored(:local, "bests") == mondays_best(best)
}

test "another tab's better total is shown and kept, even if this one never heard of it" {
  set_time_limit(15m)
  tab = open_board()
  theirs = `{"totals":[["monday",150],["friday",900]]}`
  tab.store(:local, "bests", theirs, is_heard: false)
  expect finish_evening(tab) > 150
  expect tab.texts(css("li"))[4] == "BEST MONDAY: 150"
  expect tab.stored(:local, "bests") == theirs

  // A third tab saves at the same moment, without having seen it.
  tab.store(:local, "bests", mondays_best(380))
  wait(200ms)
  expect tab.stored(:local, "bests") == theirs
}

test "the board plays on into Tuesday if the bests can't be saved" {
  set_time_limit(15m)
  tab = open_board()
  tab.set_storage_full(true)
  _ = finish_evening(tab)
  expect tab.texts(css("li"))[4] == "YOUR BEST MONDAY YET"
  expect tab.stored(:local, "bests") is none

  wait(4s)
  sweep(tab, 5)
  wait(5s)
  expect header_of(tab) == "TUE: 18 TO GO, 0 MINS LOST"
  expect tab.texts(css("li"))[0] == "17:02 to WOOLLY BOTTOM, arriving"
}

test "one damaged best loses them all, and bests that are cleared come back while the page is open" {
  set_time_limit(20m)
  tab = open_board()
  tab.store(:local, "bests", `{"totals":[["monday",-1],["friday",900]]}`)
  monday = finish_evening(tab)
  expect tab.stored(:local, "bests") == mondays_best(monday)

  tab.store(:local, "bests", none)
  finish_night(tab)
  expect tab.stored(:local, "bests") is none
  tuesday = finish_evening(tab)
  expect tab.stored(:local, "bests")
    == "\{\"totals\":[[\"monday\",{monday}],[\"tuesday\",{tuesday}]]}"
}

fn announcement_of(tab: BrowserTab) -> Text { tab.texts(css("p.sr-only"))[0] }

fn next_page_of(tab: BrowserTab) -> Text {
  page = announcement_of(tab)
  while announcement_of(tab) == page { wait(500ms) }
  announcement_of(tab)
}

// Sweeps the night train, and waits for the next evening to begin.
fn finish_night(tab: BrowserTab) {
  while header_of(tab).contains(": 0 TO GO") {
    if tab.texts(css("li"))[5].ends_with(" late") { sweep(tab, 5) }
    wait(500ms)
  }
}

fn touch_header(tab: BrowserTab) {
  (across, down) = in_window(108, 4)
  tab.finger_down(css("canvas"), across, down)
  wait(200ms)
}

// Each report takes a whole evening to reach, so one visit tries all the ways to book.
test "R or a tap on the header books Tuesday again, and nothing else does" {
  set_time_limit(30m)
  tab = open_board()
  monday = finish_evening(tab)
  tab.press("r")
  finish_night(tab)
  expect header_of(tab) == "TUE: 18 TO GO, 0 MINS LOST"

  tab.press("r")
  first_try = finish_evening(tab)
  for key in ["ctrl+r", "meta+r", "ctrl+shift+r"] { tab.press(key) }
  wait(200ms)
  expect announcement_of(tab) == "TO TRY AGAIN, PRESS R OR TAP THE TOP LINE."
  expect next_page_of(tab) == "PLEASE SWEEP THE NIGHT TRAIN TO WEDNESDAY."
  tab.press("r")
  wait(200ms)
  expect announcement_of(tab) == "TUESDAY AGAIN, THEN."
  expect tab.texts(css("li"))[5].contains(" to WEDNESDAY, ")

  finish_night(tab)
  expect header_of(tab) == "TUE: 18 TO GO, 0 MINS LOST"
  expect announcement_of(tab) == "WEDNESDAY HAS LEFT WITHOUT US."
  expect tab.texts(css("li"))[0] == "17:02 to WOOLLY BOTTOM, arriving"
  expect tab.texts(css("li"))[5] == "17:39 to KIRKBY TOBOGGAN, arriving"

  best = min(first_try, finish_evening(tab))
  expect tab.stored(:local, "bests") == "\{\"totals\":[[\"monday\",{monday}],[\"tuesday\",{best}]]}"

  touch_header(tab)
  tab.finger_move(css("canvas"), in_window(158, 4).0, in_window(158, 4).1)
  tab.finger_up()
  touch_header(tab)
  tab.cancel_touch()
  touch_header(tab)
  tab.lose_gpu(missing_for: 0s)
  tab.finger_up()
  wait(3s)

  // Only a first booking is announced, so none of those made one.
  expect announcement_of(tab) != "TUESDAY AGAIN, THEN."
  touch_header(tab)
  tab.finger_up()
  wait(200ms)
  expect announcement_of(tab) == "TUESDAY AGAIN, THEN."
}

fn open_tuesdays_report() -> BrowserTab {
  tab = open_board()
  _ = finish_evening(tab)
  finish_night(tab)
  _ = finish_evening(tab)
  tab
}

fn click(tab: BrowserTab) {
  tab.pointer_down()
  tab.pointer_up()
  wait(200ms)
}

// Only a first booking is announced, so this also shows that there hasn't been one.
fn expect_click_to_book(tab: BrowserTab) {
  expect announcement_of(tab) != "TUESDAY AGAIN, THEN."
  point_at(tab, 108, 4)
  click(tab)
  expect announcement_of(tab) == "TUESDAY AGAIN, THEN."
}

test "a tap on the header may last seven seconds" {
  set_time_limit(20m)
  tab = open_tuesdays_report()
  point_at(tab, 108, 4)
  tab.pointer_down()
  wait(7s)
  expect announcement_of(tab) != "TUESDAY AGAIN, THEN."
  tab.pointer_up()
  wait(200ms)
  expect announcement_of(tab) == "TUESDAY AGAIN, THEN."
}

test "a press on the header of a tab that's then hidden books nothing, and lets the porter come" {
  set_time_limit(30m)
  tab = open_tuesdays_report()
  point_at(tab, 108, 4)
  tab.pointer_down()
  hide_and_show(tab)
  tab.pointer_up()
  wait(200ms)
  expect_click_to_book(tab)

  finish_night(tab)
  _ = finish_evening(tab)
  point_at(tab, 108, 4)
  tab.pointer_down()
  hide_and_show(tab)
  wait(30s)
  expect tab.texts(css("li"))[5].ends_with(" late")
  wait(15s)
  expect header_of(tab) == "WED: 18 TO GO, 0 MINS LOST"
}

test "a press on the header books nothing if the screen was blank for any part of it" {
  set_time_limit(30m)
  tab = open_tuesdays_report()
  point_at(tab, 108, 4)
  for is_pressed_before in [false, true] {
    if is_pressed_before { tab.pointer_down() }
    wait(100ms)
    tab.lose_gpu(missing_for: 0s)
    if not is_pressed_before { tab.pointer_down() }
    wait(2500ms)
    tab.pointer_up()
    wait(100ms)
    expect announcement_of(tab) != "TUESDAY AGAIN, THEN."
  }

  expect_click_to_book(tab)

  finish_night(tab)
  _ = finish_evening(tab)
  point_at(tab, 58, 4)
  tab.pointer_down()
  point_at(tab, 80, 4)
  tab.lose_gpu(missing_for: 0s)
  point_at(tab, 107, 4)
  wait(3s)
  point_at(tab, 108, 4)
  wait(200ms)
  tab.pointer_up()
  finish_night(tab)
  expect header_of(tab) == "WED: 18 TO GO, 0 MINS LOST"
}

// Returns whether that booked the evening.
fn slide_along_header(
  tab: BrowserTab,
  width: Int,
  height: Int,
  pixels: F64,
  by_finger: Bool,
) -> Bool {
  tab.resize(width, height)
  (across, down) = in_window(108, 4, width: width, height: height)
  if by_finger {
    tab.finger_down(css("canvas"), across, down)
    tab.finger_move(css("canvas"), across + pixels, down)
    tab.finger_up()
  } else {
    tab.point_at(css("canvas"), across, down)
    tab.pointer_down()
    tab.point_at(css("canvas"), across + pixels, down)
    tab.pointer_up()
  }

  wait(200ms)
  announcement_of(tab) == "TUESDAY AGAIN, THEN."
}

test "a finger's tap on the header may slide ten pixels on a phone, and three tiles on a laptop" {
  set_time_limit(30m)
  tab = open_tuesdays_report()
  expect not slide_along_header(tab, 390, 800, 12.0, by_finger: true)
  expect not slide_along_header(tab, 390, 800, 9.0, by_finger: false)
  expect slide_along_header(tab, 390, 800, 9.0, by_finger: true)

  tab.resize(window_width, window_height)
  finish_night(tab)
  _ = finish_evening(tab)
  expect slide_along_header(tab, 1280, 720, 14.0, by_finger: true)
}

test "R is the same with Shift or Caps Lock, and is left to the browser with Ctrl or Command" {
  (key, shift, ctrl, meta) =
    (each("r", "R"), each(false, true), each(false, true), each(false, true))
  var listener = shortcuts.Listener()
  order = listener.press(KeyEvent { key, shift, ctrl, meta }, commands)
  expect order == (if ctrl or meta { none } else { some(Order.retry) })
}
