// ## The report and the night

test "the report holds snow, and its words stay when that's swept off" {
  set_time_limit(2m)
  var world = monday_night()
  lines = [
    "MONDAY IS OVER",
    "0 MINS LOST",
    "WORST: +0 GREAT SHIVERING",
    "18 LEFT ON TIME",
    "YOUR BEST MONDAY YET",
  ]
  for row in 0..lines.size { expect world.snow.load_on(Row(row)) > 50 }

  // Past the end of its words, the drift on the longer line below reaches up into the row.
  sweep(edit world, 1, ticks: 54)
  lying = world.snow.tiles_where(cell => cell.is_lying())
  expect not lying.any(flake => board.row_at(flake.y) == 1 and flake.x < 100)
  for _ in 0..15 {
    run(edit world, 10)
    expect has_header(world, "MON: 0 TO GO, 0 MINS LOST")
    expect not world.picture().faces.has(palette.ice)
    for row, line in lines {
      ink = if row == 1 { palette.gleam } else { palette.amber }
      expect shows(world, at_margin(line, Row(row)), ink)
    }
  }
}

test "the next evening's trains come in cold in the middle of a press, under last night's snow" {
  set_time_limit(2m)
  var world = monday_night()
  drag(edit world, on_tops(0, 230), on_tops(0, -15), 30)
  drag(edit world, on_tops(5, -15), on_tops(5, 230), 30)
  expect not warmth_of(world, at_margin("MONDAY IS OVER", 0)).has(false)

  while not world.timetable.is_waiting(0) {
    (entered, spilled) = (world.snow.entered, world.snow.spilled)
    world.step()
    expect entered <= world.snow.entered and spilled <= world.snow.spilled
    expect world.snow.cells.count(cell => cell.has_flake())
      == world.snow.entered - world.snow.spilled
  }

  expect has_header(world, "TUE: 18 TO GO, 0 MINS LOST") and world.report().is_empty()
  for row in 0..row_count { expect is_cold(world, row) }
}

test "the announcer sees each night in and out, and after Friday it's always Friday" {
  var world = bare_monday()
  for (destination, day, greeting) in [
    ("TUESDAY", "TUE", "WELCOME TO TUESDAY. A FRESH START FOR US ALL!"),
    ("WEDNESDAY", "WED", "GOOD EVENING. IT IS, SOMEHOW, ONLY WEDNESDAY."),
    ("THURSDAY", "THU", "THURSDAY. I SLEPT IN LOST PROPERTY AGAIN."),
    ("FRIDAY", "FRI", "FRIDAY. SNOW. TRAINS. YOU KNOW THE REST."),
    ("THE WEEKEND", "FRI", "THE WEEKEND HAS LEFT WITHOUT US."),
    ("THE WEEKEND", "FRI", "THE WEEKEND HAS LEFT WITHOUT US."),
  ] {
    skip_ahead(edit world)
    request = "PLEASE SWEEP THE NIGHT TRAIN TO {destination}."
    expect said(world) == (if destination == "TUESDAY" { request } else { offer })
    skip_ahead(edit world)
    expect said(world) == greeting and has_header(world, "{day}: 18 TO GO, 0 MINS LOST")
  }
}

// This is an hour of the board's time. The costs are worked out afresh, from what's posted.
test "left alone, the porter gets through the week, and every report adds up" {
  set_time_limit(30m)
  var world = World(1)
  var worst = List<Text>()
  for (day, total, tomorrow) in [
    ("MONDAY", 1339, "TUESDAY"),
    ("TUESDAY", 1357, "WEDNESDAY"),
    ("WEDNESDAY", 1377, "THURSDAY"),
    ("THURSDAY", 1400, "FRIDAY"),
    ("FRIDAY", 1428, "THE WEEKEND"),
  ] {
    var highest = [0; row_count], costs = List<Int>()
    while world.report().is_empty() {
      world.step()
      for row in 0..row_count {
        train = world.timetable.trains[row] else continue
        if train.stage is :waiting { highest[row] = max(highest[row], train.delay) }
        if train.stage == :leaving(0) { costs.push(replace(edit highest[row], 0)) }
      }
    }

    expect costs.size == 18 and costs.sum() == total
    expect world.report()[..2] == ["{day} IS OVER", "{total} MINS LOST"]
    worst.push(world.report()[2])
    expect world.rows_in_words()[5..] == ["23:59 to {tomorrow}, arriving"]
    while not world.report().is_empty() { world.step() }
  }

  expect worst[0] == "WORST: +86 SLUSH-ON-SEA" and worst[4] == "WORST: +92 FROSTWICK SANDS"
  expect has_header(world, "FRI: 18 TO GO, 0 MINS LOST") and world.departures == 5 * 19
  expect said(world) == "THE WEEKEND HAS LEFT WITHOUT US."
}

// ## Bests

test "each day keeps its own lowest total" {
  var world = bare_monday()
  for (minutes, verdict) in [
    (412, "YOUR BEST MONDAY YET"),
    (398, "YOUR BEST MONDAY YET"),
    (398, "BEST MONDAY: 398"),
    (450, "BEST MONDAY: 398"),
  ] {
    world = World { dice: Dice(1), bests: world.bests }
    finish_evening(edit world, minutes)
    expect world.report()[1] == "{minutes} MINS LOST" and world.report()[4] == verdict
  }

  skip_ahead(edit world)
  finish_evening(edit world, 500)
  expect world.report()[4] == "YOUR BEST TUESDAY YET"
  expect Day.all.map(day => world.bests.on(day)) == [398, 500, none, none, none]
}

test "an unfinished evening records nothing" {
  var world = down_to_last_train()
  run(edit world, 200)
  expect world.report().is_empty() and world.bests == Bests()
}
