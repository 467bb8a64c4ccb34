// How the bests are kept between visits and tabs.
import test_tabs { css, open_tab, wait }
import ./driver {
  finish_evening, finish_night, header_of, open_board, sweep, window_height, window_width,
}

with test_tabs

fn mondays_best(minutes: Int) -> Text { `{"totals":[["monday",#]]}`.replace("#", "{minutes}") }

test "Monday ends in a report, whose total is there to beat on the next visit" {
  set_time_limit(15m)
  tab = open_board()
  tab.store(:local, "bests", "nonsense")
  tab.reload()
  tab.set_gpu_drawing(false)
  wait(200ms)
  total = finish_evening(tab)
  expect header_of(tab) == "MON: 0 TO GO, {total} MINS LOST"
  expect tab.texts(css("li"))[4] == "YOUR BEST MONDAY YET"
  expect tab.texts(css("li"))[5].contains(" to TUESDAY, ")
  expect tab.stored(:local, "bests") == mondays_best(total)

  // The second visit is played just as the first was, and the third is left unfinished.
  tab.reload()
  tab.set_gpu_drawing(false)
  tab.set_frame_rate(60)
  wait(200ms)
  expect finish_evening(tab) == total
  expect tab.texts(css("li"))[4] == "BEST MONDAY: {total}"

  tab.reload()
  tab.set_gpu_drawing(false)
  wait(500ms)
  sweep(tab, 1)
  wait(1s)
  expect header_of(tab) == "MON: 17 TO GO, 41 MINS LOST"
  tab.reload()
  expect tab.stored(:local, "bests") == mondays_best(total)
}

test "of two tabs that play at once, the slower shows the quicker one's total" {
  set_time_limit(20m)
  (quick, slow) = (open_board(), open_tab("/"))
  slow.resize(window_width, window_height)
  slow.set_gpu_drawing(false)
  slow.set_frame_rate(4)

  best = finish_evening(quick)
  quick.set_frame_rate(1)
  expect finish_evening(slow) > best
  expect slow.texts(css("li"))[4] == "BEST MONDAY: {best}"
  expect slow.stored(:local, "bests") == mondays_best(best)
}

test "another tab's better total is shown and kept, even if this one never heard of it" {
  set_time_limit(15m)
  tab = open_board()
  theirs = `{"totals":[["monday",150],["friday",900]]}`
  tab.store(:local, "bests", theirs, is_heard: false)
  expect finish_evening(tab) > 150
  expect tab.texts(css("li"))[4] == "BEST MONDAY: 150"
  expect tab.stored(:local, "bests") == theirs

  // A third tab saves at the same moment, without having seen it.
  tab.store(:local, "bests", mondays_best(380))
  wait(200ms)
  expect tab.stored(:local, "bests") == theirs
}

test "the board plays on into Tuesday if the bests can't be saved" {
  set_time_limit(15m)
  tab = open_board()
  tab.set_storage_full(true)
  _ = finish_evening(tab)
  expect tab.texts(css("li"))[4] == "YOUR BEST MONDAY YET"
  expect tab.stored(:local, "bests") is none

  wait(4s)
  sweep(tab, 5)
  wait(5s)
  expect header_of(tab) == "TUE: 18 TO GO, 0 MINS LOST"
  expect tab.texts(css("li"))[0] == "17:02 to WOOLLY BOTTOM, arriving"
}

test "one damaged best loses them all, and bests that are cleared come back while the page is open" {
  set_time_limit(20m)
  tab = open_board()
  tab.store(:local, "bests", `{"totals":[["monday",-1],["friday",900]]}`)
  monday = finish_evening(tab)
  expect tab.stored(:local, "bests") == mondays_best(monday)

  tab.store(:local, "bests", none)
  finish_night(tab)
  expect tab.stored(:local, "bests") is none
  tuesday = finish_evening(tab)
  expect tab.stored(:local, "bests")
    == "\{\"totals\":[[\"monday\",{monday}],[\"tuesday\",{tuesday}]]}"
}
