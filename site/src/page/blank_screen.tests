// What happens while the screen is blank, as the page loads or once its GPU is lost.
import test_tabs { BrowserTab, css, wait }
import ../board
import ./driver {
  announcement_of, departing, header_of, load_page, open_board, point_at, rows_of, scan, sweep,
  touch_at,
}

with test_tabs

// ## Before the board first shows

fn meddle(tab: BrowserTab) {
  for row in 0..board.row_count { sweep(tab, row) }
  touch_at(tab, 80, board.letter_top(2) - 2)
  tab.finger_up()
  tab.press("4")
}

// What the board says four seconds after it first shows.
fn opening(frames_a_second: Int, while_blank: fn(BrowserTab)) -> Text {
  tab = load_page()
  tab.set_frame_rate(frames_a_second)
  while tab.count(css("h2")) == 0 {
    while_blank(tab)
    wait(500ms / frames_a_second)
  }

  tab.set_frame_rate(10)
  wait(4s)
  words = tab.screen()
  tab.close()
  words
}

test "six sweeps while the page loads leave the board untouched" {
  set_time_limit(5m)
  tab = load_page()
  for row in 0..board.row_count { sweep(tab, row) }
  wait(230ms)
  expect header_of(tab) == "MON: 18 TO GO, 0 MINS LOST"
  expect rows_of(tab).map(words => "{words.cut_last(',').1 else ""}")
    == [40, 41, 49, 40, 38, 35].map(minutes => " {minutes} minutes late")

  sweep(tab, 1)
  wait(200ms)
  expect header_of(tab) == "MON: 17 TO GO, 41 MINS LOST"
}

test "a press that's held as the board first shows brushes only from then on" {
  set_time_limit(5m)
  tab = load_page()
  point_at(tab, 0, board.letter_top(1))
  tab.pointer_down()
  point_at(tab, board.columns - 1, board.letter_top(1))
  wait(1s)
  expect departing(tab) == [false; 6]

  point_at(tab, 0, board.letter_top(1))
  wait(200ms)
  expect departing(tab) == [false, true, false, false, false, false]
  expect header_of(tab) == "MON: 17 TO GO, 41 MINS LOST"
}

test "nothing that's done at any moment before the board first shows makes any difference" {
  set_time_limit(10m)
  frames_a_second = each(4, 60)
  expect opening(frames_a_second, tab => meddle(tab)) == opening(frames_a_second, _ => {})
}

// ## A lost GPU

test "the world carries on from where it was when a lost GPU comes back" {
  set_time_limit(5m)
  tab = open_board()
  tab.set_frame_rate(10)
  tab.press("2")
  wait(200ms)
  tab.lose_gpu(missing_for: 1s)
  wait(3s)
  expect announcement_of(tab) == "A PORTER WILL NOW DEMONSTRATE THE MITTEN."
  tab.set_frame_rate(60)
  expect scan(tab, :amber, 47, 2, 5) == "#...#"
}

test "the board carries on if its GPU went and came back while the tab was hidden" {
  set_time_limit(5m)
  tab = open_board()
  tab.hide()
  tab.lose_gpu(missing_for: 1s)
  wait(6s)
  tab.show()
  tab.press("2")
  wait(500ms)
  expect announcement_of(tab) == "A PORTER WILL NOW DEMONSTRATE THE MITTEN."
  expect scan(tab, :amber, 47, 2, 5) == "#...#"
}

test "the same world plays on, whichever part of a GPU's absence the tab is hidden for" {
  set_time_limit(5m)
  (misses_loss, misses_return) = (each(false, true), each(false, true))
  tab = open_board()
  tab.set_frame_rate(4)
  sweep(tab, 0)
  wait(500ms)

  for absence in [0s, 3s] {
    if misses_loss { tab.hide() }
    tab.lose_gpu(missing_for: absence)
    wait(500ms)
    if misses_return { tab.hide() } else { tab.show() }
    wait(absence + 2s)
    tab.show()
    wait(500ms)
  }

  sweep(tab, 3)
  wait(1s)
  expect departing(tab) == [true, false, false, true, false, false]
}

test "a finger that's lifted while the GPU is lost doesn't leave the mitten pressing" {
  set_time_limit(5m)
  tab = open_board()
  tab.set_frame_rate(10)
  touch_at(tab, 0, board.letter_top(3))
  wait(300ms)
  tab.lose_gpu(missing_for: 1s)
  wait(300ms)
  tab.finger_up()
  wait(3s)

  touch_at(tab, 214, board.letter_top(3))
  tab.finger_up()
  wait(500ms)
  expect departing(tab) == [false; 6]
}

test "a hand sweeps nothing that it crossed unseen, and sweeps again once the board is back" {
  set_time_limit(5m)
  (is_pressed_before, is_lifted_between) = (each(false, true), each(false, true))
  tab = open_board()
  tab.set_frame_rate(4)
  line = board.letter_top(3)
  point_at(tab, 0, line)
  if is_pressed_before { tab.pointer_down() }
  wait(500ms)

  tab.lose_gpu(missing_for: 1s)
  wait(500ms)
  if not is_pressed_before { tab.pointer_down() }
  if is_lifted_between { tab.pointer_up() }
  point_at(tab, 214, line)
  if is_lifted_between { tab.pointer_down() }
  wait(3s)

  point_at(tab, 215, line)
  wait(1s)
  expect departing(tab) == [false; 6]
  point_at(tab, 0, line)
  wait(1s)
  expect departing(tab) == [false, false, false, true, false, false]
}

test "a key that's pressed while the GPU is lost waits for the board" {
  set_time_limit(5m)
  tab = open_board()
  tab.set_frame_rate(10)
  tab.lose_gpu(missing_for: 1s)
  wait(500ms)
  tab.press("2")
  wait(500ms)
  expect announcement_of(tab) == "DRAG THE MITTEN ALONG A ROW TO FREE ITS TRAIN"
  wait(2s)
  expect announcement_of(tab) == "A PORTER WILL NOW DEMONSTRATE THE MITTEN."
  wait(4s)
  expect rows_of(tab)[1].ends_with("to NETHER MITTENS, departing")
}
