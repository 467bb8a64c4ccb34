import ./helpers { heap }

fn run(edit world: World, ticks: Int) {
  for _ in 0..ticks { world.step() }
}

fn delay(world: World, row: Int) -> Int { world.timetable.trains[row].delay }

// Each train is held by a little snow, and there's none in the air.
fn dusted_world() -> World {
  var world = World { dice: Dice(1) }
  for row in 0..row_count { heap(edit world.snow, 49, 10, board.letter_top(row), 1) }
  world
}

test "a drift delays its train, whose clatter hands the delay down to the next" {
  var world = dusted_world()
  heap(edit world.snow, 47, 95, board.letter_top(2), 8)
  run(edit world, 1)
  expect delay(world, 2) == 76 and delay(world, 3) == 1

  var latest_below = 0
  for _ in 0..100 {
    world.step()
    latest_below = max(latest_below, delay(world, 3))
  }

  expect delay(world, 2) < 40 and latest_below > 20
}

test "every train begins under a drift" {
  world = World(1)
  for row in 0..row_count { expect world.snow.load_on(row) > 150 }
}
