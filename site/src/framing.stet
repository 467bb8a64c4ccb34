// Where the board hangs in the window.
import shading { Camera2d, Vec2, clamp, vec2 }
import ./board

pub const board_size: Vec2 = vec2(F32(board.columns), F32(board.lines))

// This much of the casing and the wall always shows on each side, in tiles.
const surround: F32 = 3

// This many CSS pixels are kept for the sound button, which style.css puts in the bottom right
// corner.
pub const button_room = 52

// The part of the world that a window shows, in tiles. Its size is in CSS pixels. The board keeps
// off the right side of a wide window, and the bottom of a tall one, to leave room for the button.
pub fn camera(window_size: Vec2) -> Camera2d {
  kept = if window_size.x > window_size.y { vec2(button_room, 0) } else { vec2(0, button_room) }
  space = (window_size - kept).max(vec2(1, 1))
  view = fit(space.x / space.y)
  Camera2d { ..view, size: view.size * window_size / space }
}

// Centers the board in a space, where `aspect` is its width over its height.
// Tiles stretch a little to fit, and the wall fills what's left.
fn fit(aspect: F32) -> Camera2d {
  needed = board_size + surround * 2
  tile_aspect = clamp(aspect * needed.y / needed.x, 0.55, 1.2)
  height = max(needed.y, needed.x * tile_aspect / aspect)
  size = vec2(height * aspect / tile_aspect, height)
  Camera2d { top_left: (board_size - size) / 2, size }
}

// The place on the board that's under a point of the window.
pub fn place_of(point: Vec2, window_size: Vec2) -> Vec2 {
  size = window_size.max(vec2(1, 1))
  view = camera(size)
  view.top_left + point / size * view.size - 0.5
}

test "the whole board shows in any window" {
  view = camera(vec2(1200 * F32(each(0.3, 1.0, 1.78, 4.0)), 1200))
  expect view.top_left.x < -2.9 and view.top_left.y < -2.9
  expect max(view.top_left.x, view.top_left.y) > -3.1

  beyond = view.top_left + view.size - board_size
  expect beyond.x > 2.9 and beyond.y > 2.9
}
