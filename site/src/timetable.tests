import ./helpers { heap }

test "a clear row's train is replaced, while a buried one waits" {
  var timetable = Timetable(), snow = Snow()
  heap(edit snow, 50, 20, board.letter_top(1), 2)
  for _ in 0..train.leaving_ticks + 10 { _ = timetable.step(snow) }

  (fresh, buried) = (timetable.trains[0], timetable.trains[1])
  expect fresh.service.destination == "CHILBLAIN CROSS" and fresh.stage is :arriving(_)
  expect buried.service.destination == "NETHER MITTENS" and buried.delay == 4
}
