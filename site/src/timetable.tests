import ./helpers { heap, snow_for, train_on }

test "a clear row's train is replaced, while a buried one waits" {
  var timetable = Timetable(), snow = Snow()
  heap(edit snow, 50, 20, board.letter_top(1), 2)
  for _ in 0..train.leaving_ticks + 10 { _ = timetable.step(snow) }

  (fresh, buried) = (train_on(timetable, 0), train_on(timetable, 1))
  expect fresh.service.destination == "CHILBLAIN CROSS" and fresh.stage is :arriving(_)
  expect buried.service.destination == "NETHER MITTENS" and buried.delay == 4
}

fn run(edit timetable: Timetable, minutes: [Int], ticks: Int) {
  snow = snow_for(minutes)
  for _ in 0..ticks { _ = timetable.step(snow) }
}

test "two trains that depart at the same tick are both charged then, and never again" {
  var timetable = Timetable()
  run(edit timetable, [5, 28, 5, 40, 5, 5], 30)
  run(edit timetable, [5, 2, 5, 3, 5, 5], 30)
  expect timetable.evening.header() == "MON: 18 TO GO, 0 MINS LOST"
  run(edit timetable, [5, 0, 5, 0, 5, 5], 1)
  expect timetable.evening.header() == "MON: 16 TO GO, 68 MINS LOST"
  run(edit timetable, [5; 6], 300)
  expect timetable.evening.header() == "MON: 16 TO GO, 68 MINS LOST"
}

test "the latest train is one that's waiting" {
  var timetable = Timetable()
  run(edit timetable, [5, 50, 9, 9, 5, 5], 1)
  expect timetable.latest_row() == 1
  run(edit timetable, [5, 0, 9, 9, 5, 5], 1)
  expect timetable.latest_row() == 2
  run(edit timetable, [], each(1, 200))
  expect timetable.latest_row() is none
}
