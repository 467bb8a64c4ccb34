// How the bests are kept between visits and tabs.
import test_tabs { wait }
import ./driver {
  finish_evening, finish_night, header_of, load_page, open_board, reload, rows_of, saved_bests,
  sweep,
}

with test_tabs

test "Monday ends in a report, whose total is there to beat on the next visit" {
  set_time_limit(15m)
  tab = open_board()
  tab.store(:local, "bests", "nonsense")
  reload(tab)
  total = finish_evening(tab)
  expect header_of(tab) == "MON: 0 TO GO, {total} MINS LOST"
  expect rows_of(tab)[4] == "YOUR BEST MONDAY YET"
  expect rows_of(tab)[5].contains(" to TUESDAY, ")
  expect tab.stored(:local, "bests") == saved_bests(total)

  // The second visit is played just as the first was, and the third is left unfinished.
  reload(tab)
  expect finish_evening(tab) == total
  expect rows_of(tab)[4] == "BEST MONDAY: {total}"

  reload(tab)
  sweep(tab, 1)
  wait(1s)
  expect header_of(tab) == "MON: 17 TO GO, 41 MINS LOST"
  tab.reload()
  expect tab.stored(:local, "bests") == saved_bests(total)
}

test "of two tabs that play at once, the slower shows the quicker one's total" {
  set_time_limit(20m)
  (quick, slow) = (open_board(), load_page())
  slow.set_frame_rate(4)

  best = finish_evening(quick)
  quick.set_frame_rate(1)
  expect finish_evening(slow) > best
  expect rows_of(slow)[4] == "BEST MONDAY: {best}"
  expect slow.stored(:local, "bests") == saved_bests(best)
}

test "another tab's better total is shown and kept, even if this one never heard of it" {
  set_time_limit(15m)
  tab = open_board()
  theirs = `{"totals":[["monday",150],["friday",900]]}`
  tab.store(:local, "bests", theirs, is_heard: false)
  expect finish_evening(tab) > 150
  expect rows_of(tab)[4] == "BEST MONDAY: 150"
  expect tab.stored(:local, "bests") == theirs

  // A third tab saves at the same moment, without having seen it.
  tab.store(:local, "bests", saved_bests(380))
  wait(200ms)
  expect tab.stored(:local, "bests") == theirs
}

test "the board plays on into Tuesday if the bests can't be saved" {
  set_time_limit(15m)
  tab = open_board()
  tab.set_storage_full(true)
  _ = finish_evening(tab)
  expect rows_of(tab)[4] == "YOUR BEST MONDAY YET"
  expect tab.stored(:local, "bests") is none

  wait(4s)
  sweep(tab, 5)
  wait(5s)
  expect header_of(tab) == "TUE: 18 TO GO, 0 MINS LOST"
  expect rows_of(tab)[0] == "17:02 to WOOLLY BOTTOM, arriving"
}

test "one damaged best loses them all, and bests that are cleared come back while the page is open" {
  set_time_limit(20m)
  tab = open_board()
  tab.store(:local, "bests", `{"totals":[["monday",-1],["friday",900]]}`)
  monday = finish_evening(tab)
  expect tab.stored(:local, "bests") == saved_bests(monday)

  tab.store(:local, "bests", none)
  finish_night(tab)
  expect tab.stored(:local, "bests") is none
  tuesday = finish_evening(tab)
  expect tab.stored(:local, "bests") == saved_bests(monday, tuesday: tuesday)
}
