// How the board and the sound button share the window.
import shading { vec2 }
import test_tabs { BrowserTab, css, open_blank_tab, open_tab, wait }
import ../board
import ../framing
import ./driver {
  departing, draw, hue_at, in_window, open_board, point_at, rows_of, sweep, window_size,
}

with test_tabs

fn expect_canvas_to_fill(tab: BrowserTab, width: Int, height: Int) {
  expect window_size(tab) == vec2(F32(width), F32(height))
}

// The button is in the bottom right corner, so it's clear if it starts past the last column or
// line.
fn is_button_clear(tab: BrowserTab) -> Bool {
  (button, size) = (tab.bounding_box("Sound"), window_size(tab))
  corner = framing.place_of(vec2(F32(button.x), F32(button.y)), size)
  is_whole = button.x + button.width <= F64(size.x) and button.y + button.height <= F64(size.y)
  is_whole and (corner.x >= F32(board.columns) or corner.y >= F32(board.lines))
}

test "nothing is laid over the canvas but the sound button" {
  set_time_limit(5m)
  tab = open_board()
  sweep(tab, 2)
  wait(1s)
  expect rows_of(tab)[2].ends_with("departing")
  expect tab.count(css("canvas")) == 1 and tab.count(css("button")) == 1
  expect tab.count(css("main > *")) == 2 + tab.count(css("main > .sr-only"))
}

test "the sound button is clear of the announcement on a phone that's on its side" {
  set_time_limit(5m)
  tab = open_tab("/")
  tab.resize(667, 375)
  expect_canvas_to_fill(tab, 667, 375)
  expect is_button_clear(tab)
}

test "the sound button covers no tile in a window of any shape, though it's larger for a finger" {
  set_time_limit(5m)
  tab = open_blank_tab()
  if each(false, true) { tab.add_touch_screen() }
  tab.visit("/")
  sizes = [320, 321, 375, 480, 667, 800, 1280, 2560]
  for width in sizes {
    for height in sizes {
      tab.resize(width, height)
      expect_canvas_to_fill(tab, width, height)
      expect (width, height, is_button_clear(tab)) == (width, height, true)
    }
  }
}

test "in any window, the whole board shows beside the button, with the mitten under the pointer" {
  set_time_limit(10m)
  (width, height) = each((667, 375), (320, 320), (390, 800), (1280, 720))
  tab = open_board(width: width, height: height)
  expect_canvas_to_fill(tab, width, height)
  (left, top) = in_window(tab, -1, -1)
  (right, bottom) = in_window(tab, board.columns, board.lines)
  expect left > 0.0 and top > 0.0 and right < F64(width) and bottom < F64(height)
  expect is_button_clear(tab)

  (_, line) = in_window(tab, 0, board.letter_top(2))
  tab.point_at(css("canvas"), left, line)
  tab.pointer_down()
  tab.point_at(css("canvas"), right, line)
  tab.pointer_up()

  // The picture and the pointer would differ most near the button. The mitten's fingers are red,
  // and its cuff is white.
  point_at(tab, 205, 112)
  tab.pointer_down()
  wait(300ms)
  draw(tab)
  expect departing(tab) == [false, false, true, false, false, false]
  expect hue_at(tab, 205, 107) == :red
  expect hue_at(tab, 206, 117) == :white
}
