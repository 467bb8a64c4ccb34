import ../helpers { heap, train_on }

test "a drift delays its train, whose clatter hands the delay down to the next" {
  var world = dusted_world()
  heap(edit world.snow, 47, 95, board.letter_top(2), 8)
  run(edit world, 1)
  expect delay(world, 2) == 76 and delay(world, 3) == 1

  var latest_below = 0, heaviest_below = 0
  for _ in 0..100 {
    world.step()
    latest_below = max(latest_below, delay(world, 3))
    heaviest_below = max(heaviest_below, world.snow.load_on(3))
  }

  expect delay(world, 2) < 40 and heaviest_below > 200 and latest_below > 12
}

test "a row that's buried to its top is late by all of that snow" {
  var world = dusted_world()
  heap(edit world.snow, 47, 95, board.row_end(2), board.row_height)
  world.step()
  expect world.snow.load_on(2) == 1615 and delay(world, 2) == 162
}

test "on every row, and however late in the day, a clatter brings down both ends of a deep drift" {
  set_time_limit(2m)
  row = Row(each(0..row_count))
  var world = World { ..dusted_world(), tick: row * 200_000 }
  heap(edit world.snow, 6, 105, board.letter_top(row), 8)

  // A crack runs a tile a tick for up to 80 tiles, and its powder takes a while to fall.
  var most_below = 0
  for _ in 0..95 {
    world.step()
    powder = world.snow.tiles_where(cell => cell is :flying(flight) and flight.is_powder())
    most_below = max(most_below, powder.count(flake => flake.y >= board.row_end(row)))
  }

  expect most_below > 50
  lying =
    world.snow.tiles_where(cell => cell.is_lying()).filter(flake => board.row_at(flake.y) == row)
  expect lying.count(flake => flake.x < 41) < 35 * 4
  expect lying.count(flake => 76 <= flake.x < 111) < 35 * 4
  expect train_on(world.timetable, row).stage == :waiting
}

test "a departing name trails a plume of real snow" {
  var world = World(1)
  sweep(edit world, 2, ticks: 54)
  while train_on(world.timetable, 2).stage is :leaving(ticks) and ticks < 90 { world.step() }

  tail = lettering.name(train_on(world.timetable, 2), 2).left
  powder = world.snow.tiles_where(cell => cell is :flying(flight) and flight.is_powder())
  expect tail == 150
  expect powder.count(flake => tail - 45 < flake.x < tail and board.row_at(flake.y) == 2) > 60
}

test "a slide shakes stray letters from the report, and none from a blank row" {
  var world = down_to_last_train()
  expect world.words_on(0) is none and world.words_on(3) == "LITTLE HOPE HALT"
  skip_ahead(edit world)
  expect world.words_on(0) == "MONDAY IS OVER" and world.words_on(5) == "TUESDAY"
}
