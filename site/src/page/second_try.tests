// How a second try is booked from the page.
import test_tabs { BrowserTab, css, wait }
import ./driver {
  announcement_of, finish_evening, finish_night, header_of, hide_and_show, in_window, open_board,
  point_at, window_height, window_width,
}

with test_tabs

fn open_tuesdays_report() -> BrowserTab {
  tab = open_board()
  _ = finish_evening(tab)
  finish_night(tab)
  _ = finish_evening(tab)
  tab
}

fn next_page_of(tab: BrowserTab) -> Text {
  page = announcement_of(tab)
  while announcement_of(tab) == page { wait(500ms) }
  announcement_of(tab)
}

fn touch_header(tab: BrowserTab) {
  (across, down) = in_window(108, 4)
  tab.finger_down(css("canvas"), across, down)
  wait(200ms)
}

fn click(tab: BrowserTab) {
  tab.pointer_down()
  tab.pointer_up()
  wait(200ms)
}

// Only a first booking is announced, so this also shows that there hasn't been one.
fn expect_click_to_book(tab: BrowserTab) {
  expect announcement_of(tab) != "TUESDAY AGAIN, THEN."
  point_at(tab, 108, 4)
  click(tab)
  expect announcement_of(tab) == "TUESDAY AGAIN, THEN."
}

// Returns whether that booked the evening.
fn slide_along_header(
  tab: BrowserTab,
  width: Int,
  height: Int,
  pixels: F64,
  by_finger: Bool,
) -> Bool {
  tab.resize(width, height)
  (across, down) = in_window(108, 4, width: width, height: height)
  if by_finger {
    tab.finger_down(css("canvas"), across, down)
    tab.finger_move(css("canvas"), across + pixels, down)
    tab.finger_up()
  } else {
    tab.point_at(css("canvas"), across, down)
    tab.pointer_down()
    tab.point_at(css("canvas"), across + pixels, down)
    tab.pointer_up()
  }

  wait(200ms)
  announcement_of(tab) == "TUESDAY AGAIN, THEN."
}

// Each report takes a whole evening to reach, so one visit tries all the ways to book.
test "R or a tap on the header books Tuesday again, and nothing else does" {
  set_time_limit(30m)
  tab = open_board()
  monday = finish_evening(tab)
  tab.press("r")
  finish_night(tab)
  expect header_of(tab) == "TUE: 18 TO GO, 0 MINS LOST"

  tab.press("r")
  first_try = finish_evening(tab)
  for key in ["ctrl+r", "meta+r", "ctrl+shift+r"] { tab.press(key) }
  wait(200ms)
  expect announcement_of(tab) == "TO TRY AGAIN, PRESS R OR TAP THE TOP LINE."
  expect next_page_of(tab) == "PLEASE SWEEP THE NIGHT TRAIN TO WEDNESDAY."
  tab.press("r")
  wait(200ms)
  expect announcement_of(tab) == "TUESDAY AGAIN, THEN."
  expect tab.texts(css("li"))[5].contains(" to WEDNESDAY, ")

  finish_night(tab)
  expect header_of(tab) == "TUE: 18 TO GO, 0 MINS LOST"
  expect announcement_of(tab) == "WEDNESDAY HAS LEFT WITHOUT US."
  expect tab.texts(css("li"))[0] == "17:02 to WOOLLY BOTTOM, arriving"
  expect tab.texts(css("li"))[5] == "17:39 to KIRKBY TOBOGGAN, arriving"

  best = min(first_try, finish_evening(tab))
  expect tab.stored(:local, "bests") == "\{\"totals\":[[\"monday\",{monday}],[\"tuesday\",{best}]]}"

  touch_header(tab)
  tab.finger_move(css("canvas"), in_window(158, 4).0, in_window(158, 4).1)
  tab.finger_up()
  touch_header(tab)
  tab.cancel_touch()
  touch_header(tab)
  tab.lose_gpu(missing_for: 0s)
  tab.finger_up()
  wait(3s)

  // Only a first booking is announced, so none of those made one.
  expect announcement_of(tab) != "TUESDAY AGAIN, THEN."
  touch_header(tab)
  tab.finger_up()
  wait(200ms)
  expect announcement_of(tab) == "TUESDAY AGAIN, THEN."
}

test "a tap on the header may last seven seconds" {
  set_time_limit(20m)
  tab = open_tuesdays_report()
  point_at(tab, 108, 4)
  tab.pointer_down()
  wait(7s)
  expect announcement_of(tab) != "TUESDAY AGAIN, THEN."
  tab.pointer_up()
  wait(200ms)
  expect announcement_of(tab) == "TUESDAY AGAIN, THEN."
}

test "a finger's tap on the header may slide ten pixels on a phone, and three tiles on a laptop" {
  set_time_limit(30m)
  tab = open_tuesdays_report()
  expect not slide_along_header(tab, 390, 800, 12.0, by_finger: true)
  expect not slide_along_header(tab, 390, 800, 9.0, by_finger: false)
  expect slide_along_header(tab, 390, 800, 9.0, by_finger: true)

  tab.resize(window_width, window_height)
  finish_night(tab)
  _ = finish_evening(tab)
  expect slide_along_header(tab, 1280, 720, 14.0, by_finger: true)
}

test "a press on the header of a tab that's then hidden books nothing, and lets the porter come" {
  set_time_limit(30m)
  tab = open_tuesdays_report()
  point_at(tab, 108, 4)
  tab.pointer_down()
  hide_and_show(tab)
  tab.pointer_up()
  wait(200ms)
  expect_click_to_book(tab)

  finish_night(tab)
  _ = finish_evening(tab)
  point_at(tab, 108, 4)
  tab.pointer_down()
  hide_and_show(tab)
  wait(30s)
  expect tab.texts(css("li"))[5].ends_with(" late")
  wait(15s)
  expect header_of(tab) == "WED: 18 TO GO, 0 MINS LOST"
}

test "a press on the header books nothing if the screen was blank for any part of it" {
  set_time_limit(30m)
  tab = open_tuesdays_report()
  point_at(tab, 108, 4)
  for is_pressed_before in [false, true] {
    if is_pressed_before { tab.pointer_down() }
    wait(100ms)
    tab.lose_gpu(missing_for: 0s)
    if not is_pressed_before { tab.pointer_down() }
    wait(2500ms)
    tab.pointer_up()
    wait(100ms)
    expect announcement_of(tab) != "TUESDAY AGAIN, THEN."
  }

  expect_click_to_book(tab)

  finish_night(tab)
  _ = finish_evening(tab)
  point_at(tab, 58, 4)
  tab.pointer_down()
  point_at(tab, 80, 4)
  tab.lose_gpu(missing_for: 0s)
  point_at(tab, 107, 4)
  wait(3s)
  point_at(tab, 108, 4)
  wait(200ms)
  tab.pointer_up()
  finish_night(tab)
  expect header_of(tab) == "WED: 18 TO GO, 0 MINS LOST"
}
