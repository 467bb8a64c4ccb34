import ./helpers { heap, snow_for, train_on }
import ./lettering

test "a clear row's train is replaced, while a buried one waits" {
  var timetable = Timetable(), snow = Snow()
  heap(edit snow, 50, 20, board.letter_top(1), 2)
  for _ in 0..train.leaving_ticks + 10 { _ = timetable.step(snow) }

  (fresh, buried) = (train_on(timetable, 0), train_on(timetable, 1))
  expect fresh.service.destination == "CHILBLAIN CROSS" and fresh.stage is :arriving(_)
  expect buried.service.destination == "NETHER MITTENS" and buried.delay == 4
}

fn run(edit timetable: Timetable, minutes: [Int], ticks: Int) {
  snow = snow_for(minutes)
  for _ in 0..ticks { _ = timetable.step(snow) }
}

test "two trains that depart at the same tick are both charged then, and never again" {
  var timetable = Timetable()
  run(edit timetable, [5, 28, 5, 40, 5, 5], 30)
  run(edit timetable, [5, 2, 5, 3, 5, 5], 30)
  expect timetable.evening.header() == "MON: 18 TO GO, 0 MINS LOST"
  run(edit timetable, [5, 0, 5, 0, 5, 5], 1)
  expect timetable.evening.header() == "MON: 16 TO GO, 68 MINS LOST"
  run(edit timetable, [5; 6], 300)
  expect timetable.evening.header() == "MON: 16 TO GO, 68 MINS LOST"
}

test "the latest train is one that's waiting" {
  var timetable = Timetable()
  run(edit timetable, [5, 50, 9, 9, 5, 5], 1)
  expect timetable.latest_row() == 1
  run(edit timetable, [5, 0, 9, 9, 5, 5], 1)
  expect timetable.latest_row() == 2
  run(edit timetable, [], each(1, 200))
  expect timetable.latest_row() is none
}

fn in_words(timetable: Timetable) -> List<Text> {
  timetable.trains.map(row => row.map(lettering.in_words) else "")
}

test "the night train waits for all 18 to be off the board, whichever is last" {
  last = each(0..row_count)
  var timetable = Timetable()
  run(edit timetable, List.filled_by(row_count, row => if row == last { 9 } else { 0 }), 2000)
  expect timetable.evening.header() == "MON: 1 TO GO, 0 MINS LOST"
  expect in_words(timetable).count(words => words == "") == 5

  run(edit timetable, [], 132)
  expect train_on(timetable, last).stage == :gone and not timetable.is_night()
  run(edit timetable, [], 1)
  expect in_words(timetable) == ["", "", "", "", "", "23:59 to TUESDAY, arriving"]
}

test "the night train costs nothing, and the next evening begins once it's off the board" {
  var timetable = Timetable()
  run(edit timetable, [1, 2, 3, 4, 5, 6], 1)
  run(edit timetable, [], 400)
  expect in_words(timetable)[5] == "19:03 to SLEETHORPE, arriving"

  while not timetable.is_night() { run(edit timetable, [], 1) }
  run(edit timetable, [0, 0, 0, 0, 0, 90], 500)
  expect in_words(timetable)[5] == "01:29 to TUESDAY, 90 minutes late"
  run(edit timetable, [], 132)
  expect timetable.evening.header() == "MON: 0 TO GO, 21 MINS LOST"

  run(edit timetable, [], 1)
  expect timetable.evening.header() == "TUE: 18 TO GO, 0 MINS LOST"
  expect timetable.trains.all(train => train?.stage == :arriving(0))
  expect in_words(timetable)[0] == "17:02 to WOOLLY BOTTOM, arriving"
  expect in_words(timetable)[5] == "17:39 to KIRKBY TOBOGGAN, arriving"
}

test "of equally bad trains, the report names the first to depart, and then the higher row" {
  (first_to_go, worst) = each(
    ([9, 40, 9, 0, 9, 9], "WORST: +40 LITTLE HOPE HALT"),
    ([9, 0, 9, 0, 9, 9], "WORST: +40 NETHER MITTENS"),
  )
  var timetable = Timetable()
  run(edit timetable, [9, 40, 9, 40, 9, 9], 1)
  run(edit timetable, first_to_go, 1)
  while not timetable.is_night() { run(edit timetable, [], 1) }
  expect timetable.evening.report(none)[1..4] == ["116 MINS LOST", worst, "12 LEFT ON TIME"]
}

// Runs an evening and its night, and returns its trains in the order that they came. Until the
// others have gone, a train is held on each of the rows that have minutes.
fn play_evening(edit timetable: Timetable, minutes: [Int], is_booked: Bool) -> List<Text> {
  (snow, bare) = (snow_for(minutes), Snow())
  var came = List<Text>(), ticks = 0
  while not timetable.is_night() {
    for row in timetable.trains {
      train = row else continue
      name = "{lettering.time(train, 0).text} {train.service.destination}"
      if train.delay == 0 and not came.has(name) { came.push(name) }
    }

    _ = timetable.step(if ticks < 1000 { snow } else { bare })
    ticks += 1
  }

  charged = timetable.evening.charges.map(charge => charge.destination)
  expect charged.sorted() == came.map(name => "{name[6..]}").sorted()
  while timetable.is_night() { _ = timetable.step(bare, is_booked: is_booked) }
  came
}

test "each try at an evening has the same 18 trains, whichever rows they come in on" {
  var timetable = Timetable()
  _ = play_evening(edit timetable, [], false)
  first_try = play_evening(edit timetable, [], true)
  expect first_try.size == 18 and first_try[0] == "17:02 WOOLLY BOTTOM"
  expect first_try[5] == "17:39 KIRKBY TOBOGGAN" and first_try[17] == "19:03 HAILSTONE HEATH"

  for (minutes, is_booked) in [([9, 0, 9, 9, 0, 9], true), ([0, 5, 0, 0, 0, 0], false)] {
    expect timetable.evening.header() == "TUE: 18 TO GO, 0 MINS LOST"
    expect play_evening(edit timetable, minutes, is_booked) == first_try
  }

  expect timetable.evening.header() == "WED: 18 TO GO, 0 MINS LOST"
  expect in_words(timetable)[0] == "17:02 to TARRY-BY-THE-WAY, arriving"
  expect in_words(timetable)[5] == "17:39 to SLUSH-ON-SEA, arriving"
}
