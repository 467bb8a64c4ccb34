// What the canvas shows, read back from its pixels.
import test_tabs { css, wait }
import ../app { twin_world }
import ../board { Tile }
import ../face { Face }
import ../palette
import ./driver { Hue, draw, hue_at, in_window, load_page, open_board, point_at, scan, sweep }

with test_tabs

// The rows' tiles that show one of these faces at every tick from `first` to `last`, in a twin.
fn steady_tiles(faces: [Face], first: Int, last: Int) -> List<Tile> {
  var twin = twin_world()
  var tiles = List.filled_by(board.tile_count, index => Tile.from_index(index))
  tiles.retain(tile => board.row_at(tile.y) is not none)
  for tick in 1..=last {
    twin.step()
    if tick < first { continue }
    picture = twin.picture()
    tiles.retain(tile => faces.has(picture.at(tile)))
  }

  tiles
}

// ## The tiles

test "all over the board, the screen is dark or lit just as the world's picture is" {
  set_time_limit(5m)
  tab = open_board()
  wait(1100ms)
  draw(tab)

  dark = steady_tiles([palette.blank, palette.strip], 32, 40)
  lit = steady_tiles([palette.amber, palette.drift[0]], 32, 40)
  expect dark.size > 5000 and lit.size > 1000
  for k in 0..dark.size by 41 { expect hue_at(tab, dark[k].x, dark[k].y) == :dark }
  for k in 0..lit.size by 23 { expect hue_at(tab, lit[k].x, lit[k].y) is :amber | :white }
}

test "there's a dark gap between one tile and the next" {
  set_time_limit(5m)
  tab = open_board()
  draw(tab)

  // The top of the O in MON is two tiles wide, and each is four pixels.
  (middle, down) = in_window(tab, 54, 2)
  (on_tile, on_gap) =
    (tab.color_at(css("canvas"), middle, down), tab.color_at(css("canvas"), middle + 1.5, down))
  expect Int(on_gap.r) + 10 < Int(on_tile.r)
}

test "a tile gets its face by flipping, so the upper half is lit before the lower" {
  set_time_limit(5m)
  tab = load_page()
  tab.set_gpu_drawing(true)

  // This tile is in the top of the O in MON, and starts blank as they all do. Its hinge is one of
  // the stiffer ones, so it's less than half over after its first frame.
  (across, upper) = in_window(tab, 54, 2)
  var seen = List<(Bool, Bool)>()
  for _ in 0..8 {
    wait(17ms)
    halves = (
      tab.color_at(css("canvas"), across, upper).r > 70,
      tab.color_at(css("canvas"), across, upper + 2.0).r > 70,
    )
    if seen.last() != halves and halves != (false, false) { seen.push(halves) }
  }

  expect seen == [(true, false), (true, true)]
}

// ## Lettering

test "the board shows its headings, times and names in amber tiles" {
  set_time_limit(5m)
  tab = open_board()

  // These are the tops of the M and O of MON, and the feet of 17:02's 1 and NETHER's N and E.
  expect scan(tab, :amber, 47, 2, 10) == "#...#..##."
  expect scan(tab, :amber, 5, board.row_end(0) - 1, 8) == ".######."
  expect scan(tab, :amber, 47, board.row_end(1) - 1, 14) == "##...##.#####."
}

test "the delays and the announcement are spelled out in tiles" {
  set_time_limit(5m)
  tab = open_board()
  wait(1s)

  // These are the foot of the 1 in the second row's +41, and the tops of the D and R of DRAG.
  expect scan(tab, :red, 203, board.row_end(1) - 1, 8) == ".######."
  expect scan(tab, :amber, 17, board.lines - 7, 7) == "##..##."
}

test "a row that's nearly clear counts its last flakes" {
  set_time_limit(5m)
  tab = open_board()
  point_at(tab, board.columns - 1, board.letter_top(0))
  tab.pointer_down()
  point_at(tab, 16, board.letter_top(0))
  tab.pointer_up()

  // This is the top of the F of FLAKES.
  expect scan(tab, :blue, 165, board.letter_top(0) + 4, 3) == "###"
}

test "a swept name pulls away behind a green engine, with a white plume" {
  set_time_limit(5m)
  tab = open_board()
  sweep(tab, 2)
  wait(2s)
  draw(tab)

  // By now the name has gone 45 tiles, so it begins at column 92, and its engine at column 193.
  line = board.letter_top(2) + 5
  expect hue_at(tab, 8, line) == :green and hue_at(tab, 204, line) == :green
  expect [100, 101, 102, 103, 104, 105, 106].any(x => hue_at(tab, x, line) == :amber)
  expect [50, 54, 58, 62, 66, 70].count(x => hue_at(tab, x, line - 1) == :white) >= 4
}

// ## Snow

test "drifts are white, and lie just where the world has them" {
  set_time_limit(5m)
  tab = open_board()
  draw(tab)
  var twin = twin_world()
  for _ in 0..7 { twin.step() }

  // A stray letter may be in front of part of a drift.
  picture = twin.picture()

  drift = twin.snow
    .tiles_where(cell => cell.is_lying())
    .filter(tile => tile.y == board.letter_top(1) - 2 and palette.drift.has(picture.at(tile)))
  expect drift.size > 20
  for tile in drift { expect hue_at(tab, tile.x, tile.y) == :white }
}

test "flakes fall through the open part of the board" {
  set_time_limit(5m)
  tab = open_board()
  draw(tab)
  flakes = steady_tiles([palette.falling_snow[0]], 5, 7).filter(tile => 150 < tile.x < 190)
  expect flakes.size >= 8
  for tile in flakes { expect hue_at(tab, tile.x, tile.y) == :white }
}

test "the first clatter sets off slides, with stray letters and a cloud" {
  set_time_limit(5m)
  tab = open_board()
  wait(1100ms)
  draw(tab)

  // Within the rows, only a half-turned stray has the headings' color.
  (strays, cloud) =
    (steady_tiles([palette.heading], 37, 39), steady_tiles(palette.haze[3..5], 36, 40))
  expect strays[..5].map(tile => hue_at(tab, tile.x, tile.y)) == [Hue.amber; 5]
  expect cloud[..5].map(tile => hue_at(tab, tile.x, tile.y)) == [Hue.blue; 5]
}
