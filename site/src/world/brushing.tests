import ../helpers { heap, mouse_moves, tile, train_on }

// ## Sweeping and tapping

test "one sweep frees a train in the thick of the storm, and no other" {
  set_time_limit(2m)
  stormy = World(1)
  for (row, tiles_a_tick, lower) in [
    (0, 1, 0), (1, 3, 4), (2, 8, 2), (3, 27, 0), (4, 3, -5), (5, 4, 3),
  ] {
    var world = copy stormy
    sweep(edit world, row, ticks: board.columns / tiles_a_tick, lower: lower)
    for other in 0..row_count { expect world.timetable.is_waiting(other) == (other != row) }
  }
}

test "a slow sweep frees its train, and no other" {
  set_time_limit(5m)
  (row, seconds) = (Row(each(0..row_count)), each(18, 30))
  var world = World(1)
  run(edit world, 8 * ticks_a_second)
  sweep(edit world, row, ticks: seconds * ticks_a_second, end: board.columns - 1)
  expect train_on(world.timetable, row).stage is :leaving(_) and world.departures == 1
}

test "on Friday, a four-second sweep frees a train, or leaves few enough flakes to be counted" {
  set_time_limit(10m)
  var stormy = evening_of(:friday)
  for _ in 0..5 {
    run(edit stormy, 400)
    for row in 0..row_count {
      expect stormy.timetable.is_waiting(row)
      var world = copy stormy
      sweep(edit world, row, ticks: 4 * ticks_a_second, end: board.columns - 1)

      picture = World { ..world, strays: [] }.picture()
      word = Label { text: "FLAKE", font: :small, left: 165, top: board.letter_top(row) + 4 }
      is_counted = word.tiles().all(dot => picture.at(dot) == palette.ice)
      expect train_on(world.timetable, row).stage is :leaving(_) or is_counted
    }
  }
}

test "what's swept off one row makes the next one later" {
  var swept = dusted_world()
  heap(edit swept.snow, 47, 95, board.letter_top(2), 4)
  var left_alone = copy swept
  sweep(edit swept, 2, ticks: 108)
  run(edit left_alone, swept.tick)
  expect swept.snow.load_on(3) > left_alone.snow.load_on(3) + 40
}

test "a tap on a row's last flake frees its train, however brief it is" {
  var world = bare_monday()
  heap(edit world.snow, 49, 1, board.letter_top(5), 1)
  world.step()
  expect train_on(world.timetable, 5).stage == :waiting
  tap(edit world, tile(49, board.letter_top(5) - 1), each(0, 1, 2, 5))
  expect train_on(world.timetable, 5).stage is :leaving(_)
}

test "after wild brushing, the storm keeps going and snow keeps leaving" {
  set_time_limit(5m)
  var world = World(2), dice = Dice(3)
  var hands = List<Hand>()
  for _ in 0..150 {
    place = vec2(dice.between(-40, 260), dice.between(-30, 150))
    hands.push(if dice.chance(0.7) { :pressing(place) } else { :over(place) })
  }

  play(edit world, mouse_moves(hands + [:away]), ticks_apart: 1)
  spilled = world.snow.spilled
  run(edit world, 900)
  expect world.snow.spilled > spilled + 1000
  expect world.timetable.trains.all(row => row is some(train) and train.delay > 0)
}

// ## Warmth

type Afterward = nothing | second_press | porter

test "a time stays warm through a long press and ten seconds more, whatever happens elsewhere" {
  set_time_limit(5m)
  afterward = each(Afterward.all)
  var world = World(1)
  time = lettering.time(train_on(world.timetable, 0), 0)
  drag(edit world, on_tops(0, 0), on_tops(0, 36), 10)
  world.move_hand(:pressing(vec2(36, 0)))
  for _ in 0..20 * ticks_a_second {
    world.step()
    expect not warmth_of(world, time).has(false)
  }

  world.move_hand(:away)
  for second in 1..=11 {
    run(edit world, ticks_a_second)
    if second <= 9 { expect not warmth_of(world, time).has(false) }
    if second == 1 and afterward == :second_press { world.move_hand(:pressing(vec2(36, 0))) }
    if second == 8 and afterward == :porter { world.send_porter(5) }
  }

  expect (world.porter is :sweeping(5, _)) == (afterward == :porter)
  expect not warmth_of(world, time).has(true)
}

test "the next train comes in cold, and is caught by the snow in its turn" {
  var world = World(1)
  sweep(edit world, 0, ticks: 8)
  run(edit world, 260)
  expect train_on(world.timetable, 0).service.destination == "CHILBLAIN CROSS"
  expect train_on(world.timetable, 0).stage == :waiting and delay(world, 0) > 0
}

test "the next train comes in cold even in the middle of a press" {
  set_time_limit(2m)
  var world = World(1)
  drag(edit world, on_tops(1, 0), on_tops(1, 230), each(1, 10, 100))
  run(edit world, 10)
  expect world.departures == 1
  while train_on(world.timetable, 1).stage != :waiting { world.step() }
  expect is_cold(world, 1)
}

test "brushing an empty row doesn't warm the letters that haven't come in yet" {
  set_time_limit(2m)
  var world = World(1)

  // The mitten scrubs to and fro from the departure on, but keeps off the new time once that shows.
  drag(edit world, on_tops(1, 0), on_tops(1, 230), 1)
  expect world.departures == 1
  while train_on(world.timetable, 1).stage != :arriving(100) {
    left = if train_on(world.timetable, 1).stage is :arriving(_) { 45 } else { 0 }
    for x in [left, 230] { world.move_hand(:pressing(on_tops(1, x))) }
    world.step()
  }

  while train_on(world.timetable, 1).stage != :waiting { world.step() }
  expect is_cold(world, 1)
}

// ## The porter

test "left alone, the porter frees the latest train" {
  set_time_limit(2m)
  var world = World(1)
  while not world.porter.is_impatient() { world.step() }
  row = world.timetable.latest_row() else panic("six trains are waiting")
  expect world.timetable.trains.all(
    other => other is some(train) and train.delay <= delay(world, row)
  )
  expect world.departures == 0

  run(edit world, 130)
  expect train_on(world.timetable, row).stage is :leaving(_) and world.departures == 1
}

test "the porter stays away while the viewer is at work" {
  var world = dusted_world()
  world.move_hand(:pressing(vec2(170, 5)))
  for _ in 0..600 {
    world.step()
    expect world.porter is :resting(_)
  }
}

test "the porter stays away from a viewer who only taps" {
  var world = dusted_world()
  for _ in 0..6 {
    tap(edit world, tile(170, 5), 0)
    run(edit world, 99)
    expect world.porter is :resting(_)
  }
}

test "the porter and the viewer can sweep at the same time" {
  var world = World(1)
  world.send_porter(4)
  world.send_porter(0)
  sweep(edit world, 3, ticks: 108)
  run(edit world, 15)
  expect world.timetable.trains.map(train => train?.stage is some(:leaving(_)))
    == [false, false, false, true, true, false]
}

test "a key for a blank row does nothing, and left alone the porter goes to the one train" {
  set_time_limit(2m)
  var world = down_to_last_train()
  before = copy world
  for row in [0, 1, 2, 4, 5] { world.send_porter(Row(row)) }
  expect world == before

  while world.porter is :resting(_) { world.step() }
  expect world.porter is :sweeping(3, _)
}

test "the porter waits for the night train to pull in, and then comes out for it" {
  var world = bare_monday()
  skip_ahead(edit world)
  world.porter = :resting(0)
  while not world.timetable.is_waiting(5) {
    world.step()
    expect world.porter.is_impatient()
  }

  world.step()
  expect world.porter is :sweeping(5, _)
}
