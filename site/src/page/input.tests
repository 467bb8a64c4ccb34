// How the mouse, a finger and the keys reach the board.
import test_tabs { BrowserTab, css, wait }
import ../app { twin_world }
import ../board
import ./driver {
  announcement_of, departing, draw, header_of, hide_and_show, hue_at, in_window, open_board,
  point_at, rows_of, slide_finger_to, sweep, touch_at,
}

with test_tabs

// ## The mouse

// Drags at an even pace from column 40 to column 85 of the first row, moving once in each frame.
fn drag_into_first_name(tab: BrowserTab, frames: Int, frames_a_second: Int) {
  ((start, line), (end, _)) = (in_window(tab, 40, board.letter_top(0)), in_window(tab, 85, 0))
  tab.set_frame_rate(frames_a_second)
  tab.point_at(css("canvas"), start, line)
  tab.pointer_down()
  wait(200ms)
  for frame in 1..=frames {
    tab.point_at(css("canvas"), start + (end - start) * F64(frame) / F64(frames), line)
    wait(1s / frames_a_second)
  }
}

// Flung snow leaves a cloud over the letters that were dragged past, and ploughed snow doesn't.
fn has_left_cloud(tab: BrowserTab) -> Bool {
  tab.set_frame_rate(60)
  wait(200ms)
  draw(tab)
  spots = List.filled_by(20, k => in_window(tab, 58 + k, 13))
  spots.count(((across, down)) => tab.color_at(css("canvas"), across, down).b > 70) > 12
}

test "the mitten is drawn in red tiles under the pointer" {
  set_time_limit(5m)
  tab = open_board()
  point_at(tab, 170, 60)
  tab.pointer_down()
  wait(300ms)
  draw(tab)
  expect hue_at(tab, 170, 61) == :red and hue_at(tab, 164, 58) == :red
  expect hue_at(tab, 170, 65) == :white and hue_at(tab, 161, 58) != :red
}

test "at any frame rate, a slow drag ploughs and one that's twice as quick flings" {
  set_time_limit(15m)
  (frames_a_second, is_quick) = (each(10, 20, 60, 120), each(false, true))
  tab = open_board()
  drag_into_first_name(
    tab,
    if is_quick { frames_a_second / 2 } else { frames_a_second },
    frames_a_second,
  )
  expect has_left_cloud(tab) == is_quick
}

test "a drag that begins with Ctrl held brushes nothing, and the next one does" {
  set_time_limit(5m)
  is_held_throughout = each(true, false)
  tab = open_board()
  tab.set_frame_rate(10)
  point_at(tab, 0, board.letter_top(2))
  tab.key_down("ctrl")
  tab.pointer_down()
  if not is_held_throughout { tab.key_up("ctrl") }
  point_at(tab, board.columns - 1, board.letter_top(2))
  tab.pointer_up()
  if is_held_throughout { tab.key_up("ctrl") }
  wait(1s)

  var untouched = twin_world()
  for _ in 0..36 { untouched.step() }
  expect rows_of(tab) == untouched.rows_in_words()

  sweep(tab, 2)
  wait(500ms)
  expect departing(tab) == [false, false, true, false, false, false]
}

// A test can't let go unheard, so it fires the buttonless move that would follow, or holds on.
test "a press ends when its tab is hidden, or when the mouse moves with no button down" {
  set_time_limit(5m)
  is_hidden = each(true, false)
  tab = open_board()
  tab.set_frame_rate(10)
  point_at(tab, 0, board.letter_top(2))
  tab.pointer_down()
  wait(200ms)
  if is_hidden { hide_and_show(tab) } else { tab.fire_event(css("canvas"), "pointermove") }
  point_at(tab, 0, board.letter_top(2))
  point_at(tab, board.columns - 1, board.letter_top(2))
  wait(1s)
  expect departing(tab) == [false; 6]

  tab.pointer_up()
  tab.pointer_down()
  point_at(tab, 0, board.letter_top(2))
  wait(500ms)
  expect departing(tab) == [false, false, true, false, false, false]
}

test "the welcome goes on to mention the keys, and an 18-second sweep then frees a train" {
  set_time_limit(10m)
  tab = open_board()
  tab.set_frame_rate(10)
  wait(8s)
  expect announcement_of(tab) == "OR PRESS 1 TO 6 TO SEND THE PORTER"

  point_at(tab, 0, board.letter_top(3))
  tab.pointer_down()
  for frame in 1..=180 {
    wait(100ms)
    point_at(tab, frame * (board.columns - 1) / 180, board.letter_top(3))
  }

  tab.pointer_up()
  wait(300ms)
  expect departing(tab) == [false, false, false, true, false, false]
}

// ## Fingers

test "a finger sweeps a row too, and leaves no mitten behind" {
  set_time_limit(5m)
  tab = open_board()
  touch_at(tab, 0, board.letter_top(3))
  slide_finger_to(tab, 210, board.letter_top(3))
  tab.finger_up()
  wait(300ms)
  draw(tab)
  expect rows_of(tab)[3].ends_with("departing")
  expect hue_at(tab, 210, board.letter_top(3) + 1) != :red
}

test "a finger that rests off the board stops another from brushing, until it's lifted" {
  set_time_limit(5m)
  tab = open_board(width: 390, height: 800)
  for is_resting in [true, false] {
    if is_resting { tab.finger_down(css("canvas"), 195.0, 700.0, finger: 2) }
    touch_at(tab, 0, board.letter_top(3))
    slide_finger_to(tab, board.columns - 1, board.letter_top(3))
    tab.finger_up()
    if is_resting { tab.finger_up(finger: 2) }
    wait(500ms)
    expect departing(tab) == [false, false, false, not is_resting, false, false]
  }

  expect rows_of(tab)[3].ends_with("to LITTLE HOPE HALT, departing")
}

// ## Keys

test "a screen reader gets the trains and the announcements, and a key sends the porter" {
  set_time_limit(5m)
  tab = open_board()
  expect announcement_of(tab) == "DRAG THE MITTEN ALONG A ROW TO FREE ITS TRAIN"
  expect header_of(tab) == "MON: 18 TO GO, 0 MINS LOST"
  expect tab.count(css("li")) == 6
  expect rows_of(tab)[1] == "17:51 to NETHER MITTENS, 41 minutes late"

  tab.press("2")
  wait(1s)
  draw(tab)
  expect hue_at(tab, 25, board.letter_top(1) + 2) == :green

  tab.set_frame_rate(10)
  wait(4s)
  expect rows_of(tab)[1].ends_with("to NETHER MITTENS, departing")
  expect header_of(tab) == "MON: 17 TO GO, 41 MINS LOST"
  expect announcement_of(tab) == "NETHER MITTENS IS NOW DEPARTING. STAND CLEAR."
}

test "a key sends the porter to a train that's pulling out, which isn't charged again" {
  set_time_limit(5m)
  tab = open_board()
  sweep(tab, 1)
  wait(1s)
  expect announcement_of(tab) == "NETHER MITTENS IS NOW DEPARTING. STAND CLEAR."
  tab.press("2")
  wait(200ms)
  expect announcement_of(tab) == "A PORTER WILL NOW DEMONSTRATE THE MITTEN."
  expect header_of(tab) == "MON: 17 TO GO, 41 MINS LOST"
}
