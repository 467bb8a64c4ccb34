// How a second try is booked from the page.
import test_tabs { BrowserTab, css, wait }
import ./driver {
  announcement_of, finish_evening, finish_night, header_of, hide_and_show, in_window, open_board,
  point_at, rows_of, saved_bests,
}

with test_tabs

fn open_tuesdays_report() -> BrowserTab {
  tab = open_board()
  _ = finish_evening(tab)
  finish_night(tab)
  _ = finish_evening(tab)
  tab
}

fn next_page_of(tab: BrowserTab) -> Text {
  page = announcement_of(tab)
  while announcement_of(tab) == page { wait(500ms) }
  announcement_of(tab)
}

// Only a first booking is announced, so one that's announced later shows that none came before.
fn is_booking_announced(tab: BrowserTab) -> Bool { announcement_of(tab) == "TUESDAY AGAIN, THEN." }

type Device = mouse | finger

// Presses the middle of the header, holds still, and then slides so many pixels to the right.
fn press_header(tab: BrowserTab, device: Device, hold: Duration = 0s, slide: F64 = 0.0) {
  (across, down) = in_window(tab, 108, 4)
  if device == :finger {
    tab.finger_down(css("canvas"), across, down)
  } else {
    tab.point_at(css("canvas"), across, down)
    tab.pointer_down()
  }

  wait(hold)
  if slide == 0.0 { return }
  if device == :finger {
    tab.finger_move(css("canvas"), across + slide, down)
  } else {
    tab.point_at(css("canvas"), across + slide, down)
  }
}

// Whether such a press makes the first booking as it's lifted.
fn books(tab: BrowserTab, device: Device, hold: Duration = 0s, slide: F64 = 0.0) -> Bool {
  press_header(tab, device, hold: hold, slide: slide)
  expect not is_booking_announced(tab)
  if device == :finger { tab.finger_up() } else { tab.pointer_up() }
  wait(200ms)
  is_booking_announced(tab)
}

// Each report takes a whole evening to reach, so one visit tries all the ways to book.
test "R or a tap on the header books Tuesday again, and nothing else does" {
  set_time_limit(30m)
  tab = open_board()
  monday = finish_evening(tab)
  tab.press("r")
  finish_night(tab)
  expect header_of(tab) == "TUE: 18 TO GO, 0 MINS LOST"

  tab.press("r")
  first_try = finish_evening(tab)
  for key in ["ctrl+r", "meta+r", "ctrl+shift+r"] { tab.press(key) }
  wait(200ms)
  expect announcement_of(tab) == "TO TRY AGAIN, PRESS R OR TAP THE TOP LINE."
  expect next_page_of(tab) == "PLEASE SWEEP THE NIGHT TRAIN TO WEDNESDAY."
  tab.press("r")
  wait(200ms)
  expect is_booking_announced(tab)
  expect rows_of(tab)[5].contains(" to WEDNESDAY, ")

  finish_night(tab)
  expect header_of(tab) == "TUE: 18 TO GO, 0 MINS LOST"
  expect announcement_of(tab) == "WEDNESDAY HAS LEFT WITHOUT US."
  expect rows_of(tab)[0] == "17:02 to WOOLLY BOTTOM, arriving"
  expect rows_of(tab)[5] == "17:39 to KIRKBY TOBOGGAN, arriving"

  best = min(first_try, finish_evening(tab))
  expect tab.stored(:local, "bests") == saved_bests(monday, tuesday: best)

  expect not books(tab, :finger, hold: 200ms, slide: 200.0)
  press_header(tab, :finger, hold: 200ms)
  tab.cancel_touch()
  press_header(tab, :finger, hold: 200ms)
  tab.lose_gpu(missing_for: 0s)
  tab.finger_up()
  wait(3s)
  expect not is_booking_announced(tab)
  expect books(tab, :finger, hold: 200ms)
}

test "a tap on the header may last seven seconds" {
  set_time_limit(20m)
  expect books(open_tuesdays_report(), :mouse, hold: 7s)
}

test "a finger's tap on the header may slide ten pixels on a phone, and three tiles on a laptop" {
  set_time_limit(30m)
  tab = open_tuesdays_report()
  tab.resize(390, 800)
  expect not books(tab, :finger, slide: 12.0)
  expect not books(tab, :mouse, slide: 9.0)
  expect books(tab, :finger, slide: 9.0)

  tab.resize(1280, 720)
  finish_night(tab)
  _ = finish_evening(tab)
  expect books(tab, :finger, slide: 14.0)
}

test "a press on the header of a tab that's then hidden books nothing, and lets the porter come" {
  set_time_limit(30m)
  tab = open_tuesdays_report()
  press_header(tab, :mouse)
  hide_and_show(tab)
  tab.pointer_up()
  wait(200ms)
  expect books(tab, :mouse)

  finish_night(tab)
  _ = finish_evening(tab)
  press_header(tab, :mouse)
  hide_and_show(tab)
  wait(30s)
  expect rows_of(tab)[5].ends_with(" late")
  wait(15s)
  expect header_of(tab) == "WED: 18 TO GO, 0 MINS LOST"
}

test "a press on the header books nothing if the screen was blank for any part of it" {
  set_time_limit(30m)
  tab = open_tuesdays_report()
  point_at(tab, 108, 4)
  for is_pressed_before in [false, true] {
    if is_pressed_before { tab.pointer_down() }
    wait(100ms)
    tab.lose_gpu(missing_for: 0s)
    if not is_pressed_before { tab.pointer_down() }
    wait(2500ms)
    tab.pointer_up()
    wait(100ms)
    expect not is_booking_announced(tab)
  }

  expect books(tab, :mouse)

  finish_night(tab)
  _ = finish_evening(tab)
  point_at(tab, 58, 4)
  tab.pointer_down()
  point_at(tab, 80, 4)
  tab.lose_gpu(missing_for: 0s)
  point_at(tab, 107, 4)
  wait(3s)
  point_at(tab, 108, 4)
  wait(200ms)
  tab.pointer_up()
  finish_night(tab)
  expect header_of(tab) == "WED: 18 TO GO, 0 MINS LOST"
}
