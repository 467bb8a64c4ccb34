import shading { Vec2, vec2 }
import ./face { Face }
import ./helpers { heap, mouse_moves, snow_for, tile, train_on }
import ./pointer { Move }

fn run(edit world: World, ticks: Int) {
  for _ in 0..ticks { world.step() }
}

fn delay(world: World, row: Int) -> Int { train_on(world.timetable, row).delay }

// Each train is held by a little snow, and there's none in the air.
fn dusted_world() -> World {
  var world = World { dice: Dice(1) }
  for row in 0..row_count { heap(edit world.snow, 49, 10, board.letter_top(row), 1) }
  world
}

test "a drift delays its train, whose clatter hands the delay down to the next" {
  var world = dusted_world()
  heap(edit world.snow, 47, 95, board.letter_top(2), 8)
  run(edit world, 1)
  expect delay(world, 2) == 76 and delay(world, 3) == 1

  var latest_below = 0, heaviest_below = 0
  for _ in 0..100 {
    world.step()
    latest_below = max(latest_below, delay(world, 3))
    heaviest_below = max(heaviest_below, world.snow.load_on(3))
  }

  expect delay(world, 2) < 40 and heaviest_below > 200 and latest_below > 12
}

test "a row that's buried to its top is late by all of that snow" {
  var world = dusted_world()
  heap(edit world.snow, 47, 95, board.row_end(2), board.row_height)
  world.step()
  expect world.snow.load_on(2) == 1615 and delay(world, 2) == 162
}

test "every train begins under a drift" {
  world = World(1)
  for row in 0..row_count { expect world.snow.load_on(row) > 150 }
}

// Drags the mitten along a row, `lower` tiles below the tops of its letters.
fn sweep(edit world: World, row: Row, tiles_a_tick: Int, lower: Int = 0) {
  for step in 0..=board.columns / tiles_a_tick {
    world.move_hand(:pressing(vec2(F32(step * tiles_a_tick), F32(board.letter_top(row) + lower))))
    world.step()
  }

  world.move_hand(:away)
  run(edit world, 10)
}

test "one sweep frees a train in the thick of the storm, and no other" {
  set_time_limit(2m)
  stormy = World(1)
  for (row, tiles_a_tick, lower) in [
    (0, 1, 0), (1, 3, 4), (2, 8, 2), (3, 27, 0), (4, 3, -5), (5, 4, 3),
  ] {
    var world = copy stormy
    sweep(edit world, row, tiles_a_tick, lower: lower)
    for other in 0..row_count { expect world.timetable.is_waiting(other) == (other != row) }
  }
}

// Drags at an even pace, and leaves the mitten pressed.
fn drag(edit world: World, from: Vec2, to: Vec2, ticks: Int) {
  for tick in 0..=ticks {
    world.move_hand(:pressing(from.mix(to, F32(tick) / F32(ticks))))
    world.step()
  }
}

fn on_tops(row: Row, x: Int) -> Vec2 { vec2(F32(x), F32(board.letter_top(row))) }

test "a slow sweep frees its train, and no other" {
  set_time_limit(5m)
  (row, seconds) = (Row(each(0..row_count)), each(18, 30))
  var world = World(1)
  run(edit world, 8 * ticks_a_second)
  drag(edit world, on_tops(row, 0), on_tops(row, board.columns - 1), seconds * ticks_a_second)
  world.move_hand(:away)
  run(edit world, 10)
  expect train_on(world.timetable, row).stage is :leaving(_) and world.departures == 1
}

// Whether each of a label's tiles is warm.
fn warmth_of(world: World, label: Label) -> List<Bool> {
  var warmth = List<Bool>()
  label.each_tile(dot => warmth.push(world.ledges.is_warm(dot)))
  warmth
}

type Afterward = nothing | second_press | porter

test "a time stays warm through a long press and ten seconds more, whatever happens elsewhere" {
  set_time_limit(5m)
  afterward = each(Afterward.all)
  var world = World(1)
  time = lettering.time(train_on(world.timetable, 0), 0)
  drag(edit world, on_tops(0, 0), on_tops(0, 36), 10)
  world.move_hand(:pressing(vec2(36, 0)))
  for _ in 0..20 * ticks_a_second {
    world.step()
    expect not warmth_of(world, time).has(false)
  }

  world.move_hand(:away)
  for second in 1..=11 {
    run(edit world, ticks_a_second)
    if second <= 9 { expect not warmth_of(world, time).has(false) }
    if second == 1 and afterward == :second_press { world.move_hand(:pressing(vec2(36, 0))) }
    if second == 8 and afterward == :porter { world.send_porter(5) }
  }

  expect (world.porter is :sweeping(5, _)) == (afterward == :porter)
  expect not warmth_of(world, time).has(true)
}

test "what's swept off one row makes the next one later" {
  var swept = dusted_world()
  heap(edit swept.snow, 47, 95, board.letter_top(2), 4)
  var left_alone = copy swept
  sweep(edit swept, 2, 2)
  run(edit left_alone, swept.tick)
  expect swept.snow.load_on(3) > left_alone.snow.load_on(3) + 40
}

test "a departing name trails a plume of real snow" {
  var world = World(1)
  sweep(edit world, 2, 4)
  while train_on(world.timetable, 2).stage is :leaving(ticks) and ticks < 90 { world.step() }

  tail = lettering.name(train_on(world.timetable, 2), 2).left
  powder = world.snow.tiles_where(cell => cell is :flying(flight) and flight.is_powder())
  expect tail == 150
  expect powder.count(flake => tail - 45 < flake.x < tail and board.row_at(flake.y) == 2) > 60
}

test "without the porter, no train gets away in over five minutes of squalls and lulls" {
  set_time_limit(5m)
  var world = World { ..World(1), porter: :resting(1_000_000) }
  run(edit world, 9300)
  expect world.departures == 0
}

test "left alone, the porter frees the latest train" {
  set_time_limit(2m)
  var world = World(1)
  while not world.porter.is_impatient() { world.step() }
  row = world.timetable.latest_row() else panic("six trains are waiting")
  expect world.timetable.trains.all(
    other => other is some(train) and train.delay <= delay(world, row)
  )
  expect world.departures == 0

  run(edit world, 130)
  expect train_on(world.timetable, row).stage is :leaving(_) and world.departures == 1
}

test "the porter stays away while the viewer is at work" {
  var world = dusted_world()
  world.move_hand(:pressing(vec2(170, 5)))
  for _ in 0..600 {
    world.step()
    expect world.porter is :resting(_)
  }
}

fn play(edit world: World, moves: [Move], ticks_apart: Int = 0) {
  for move in moves {
    world.move_hand(move.hand, outcome: move.outcome)
    run(edit world, ticks_apart)
  }
}

// With no ticks, the press is over before the world next steps, as a trackpad's can be.
fn tap(edit world: World, spot: Tile, ticks: Int) {
  world.move_hand(:pressing(spot.place()))
  run(edit world, ticks)
  world.move_hand(:away, outcome: :tap)
  world.step()
}

test "a tap on a row's last flake frees its train, however brief it is" {
  var world = World { dice: Dice(1) }
  heap(edit world.snow, 49, 1, board.letter_top(5), 1)
  world.step()
  expect train_on(world.timetable, 5).stage == :waiting
  tap(edit world, tile(49, board.letter_top(5) - 1), each(0, 1, 2, 5))
  expect train_on(world.timetable, 5).stage is :leaving(_)
}

test "the porter stays away from a viewer who only taps" {
  var world = dusted_world()
  for _ in 0..6 {
    tap(edit world, tile(170, 5), 0)
    run(edit world, 99)
    expect world.porter is :resting(_)
  }
}

test "the porter and the viewer can sweep at the same time" {
  var world = World(1)
  world.send_porter(4)
  world.send_porter(0)
  sweep(edit world, 3, 2)
  run(edit world, 15)
  expect world.timetable.trains.map(train => train?.stage is some(:leaving(_)))
    == [false, false, false, true, true, false]
}

test "the next train comes in cold, and is caught by the snow in its turn" {
  var world = World(1)
  sweep(edit world, 0, 27)
  run(edit world, 260)
  expect train_on(world.timetable, 0).service.destination == "CHILBLAIN CROSS"
  expect train_on(world.timetable, 0).stage == :waiting and delay(world, 0) > 0
}

fn is_cold(world: World, row: Row) -> Bool {
  labels = lettering.standing(train_on(world.timetable, row), row)
  labels.size == 3 and labels.all(label => not warmth_of(world, label).has(true))
}

test "the next train comes in cold even in the middle of a press" {
  set_time_limit(2m)
  var world = World(1)
  drag(edit world, on_tops(1, 0), on_tops(1, 230), each(1, 10, 100))
  run(edit world, 10)
  expect world.departures == 1
  while train_on(world.timetable, 1).stage != :waiting { world.step() }
  expect is_cold(world, 1)
}

test "brushing an empty row doesn't warm the letters that haven't come in yet" {
  set_time_limit(2m)
  var world = World(1)

  // The mitten scrubs to and fro from the departure on, but keeps off the new time once that shows.
  drag(edit world, on_tops(1, 0), on_tops(1, 230), 1)
  expect world.departures == 1
  while train_on(world.timetable, 1).stage != :arriving(100) {
    left = if train_on(world.timetable, 1).stage is :arriving(_) { 45 } else { 0 }
    for x in [left, 230] { world.move_hand(:pressing(on_tops(1, x))) }
    world.step()
  }

  while train_on(world.timetable, 1).stage != :waiting { world.step() }
  expect is_cold(world, 1)
}

test "after wild brushing, the storm keeps going and snow keeps leaving" {
  set_time_limit(5m)
  var world = World(2), dice = Dice(3)
  var hands = List<Hand>()
  for _ in 0..150 {
    place = vec2(dice.between(-40, 260), dice.between(-30, 150))
    hands.push(if dice.chance(0.7) { :pressing(place) } else { :over(place) })
  }

  play(edit world, mouse_moves(hands + [:away]), ticks_apart: 1)
  spilled = world.snow.spilled
  run(edit world, 900)
  expect world.snow.spilled > spilled + 1000
  expect world.timetable.trains.all(row => row is some(train) and train.delay > 0)
}

test "a storm works its way down an empty board from the top" {
  var world = World { dice: Dice(1), tick: each(0, 4990, 1_000_000) }
  for ticks in 1..=30 {
    world.step()
    expect world.snow.tiles_where(cell => cell.has_flake()).all(flake => flake.y <= ticks)
  }

  expect world.snow.tiles_where(cell => cell.has_flake()).count(flake => flake.y > 2) > 30
}

test "on every row, and however late in the day, a clatter brings down both ends of a deep drift" {
  set_time_limit(2m)
  row = Row(each(0..row_count))
  var world = World { ..dusted_world(), tick: row * 200_000 }
  heap(edit world.snow, 6, 105, board.letter_top(row), 8)

  // A crack runs a tile a tick for up to 80 tiles, and its powder takes a while to fall.
  var most_below = 0
  for _ in 0..95 {
    world.step()
    powder = world.snow.tiles_where(cell => cell is :flying(flight) and flight.is_powder())
    most_below = max(most_below, powder.count(flake => flake.y >= board.row_end(row)))
  }

  expect most_below > 50
  lying =
    world.snow.tiles_where(cell => cell.is_lying()).filter(flake => board.row_at(flake.y) == row)
  expect lying.count(flake => flake.x < 41) < 35 * 4
  expect lying.count(flake => 76 <= flake.x < 111) < 35 * 4
  expect train_on(world.timetable, row).stage == :waiting
}

// Whether a label's tiles are lit, and the others around them aren't. Tiles with snow don't count.
fn reads(world: World, picture: Picture, label: Label) -> Bool {
  var ink = Set<Tile>()
  label.each_tile(dot => ink.add(dot))
  for y in label.top..label.top + board.letter_height {
    for x in label.left - 3..label.right() + 3 {
      spot = tile(x, y)
      if world.snow.has_flake(spot) { continue }
      if palette.is_background(picture.at(spot)) == ink.has(spot) { return false }
    }
  }

  true
}

test "the picture spells out the time and the delay that a row's flakes come to" {
  (row, width, depth, time, late) = each(
    (0, 31, 1, "17:06", "+4"),
    (1, 100, 8, "18:30", "+80"),
    (2, 89, 9, "18:39", "+81"),
    (3, 100, 10, "19:03", "+100"),
    (4, 130, 17, "21:12", "+221"),
    (5, 100, 3, "18:09", "+30"),
  )
  var world = World { dice: Dice(1) }
  heap(edit world.snow, 45, width, board.row_end(row), depth)
  for _ in 0..30 { _ = world.timetable.step(world.snow) }

  (picture, top) = (world.picture(), board.letter_top(row))
  expect reads(world, picture, Label { text: time, font: :tall, left: 6, top })
  expect reads(world, picture, lettering.flush_right(late, :tall, top))
}

test "the time can be read all the while that the next train pulls in" {
  var world = World(1)
  sweep(edit world, 1, 27)
  while train_on(world.timetable, 1).stage is not :arriving(_) { world.step() }
  loop {
    bare = World { ..world, snow: Snow(), powder: Powder(), strays: [] }
    (picture, train) = (bare.picture(), train_on(world.timetable, 1))
    expect reads(bare, picture, lettering.time(train, 1))
    if train.stage == :waiting {
      name = Label { text: "CHILBLAIN CROSS", font: :tall, left: 47, top: board.letter_top(1) }
      expect reads(bare, picture, name)
      break
    }

    world.step()
  }
}

test "a row that looks swept counts the flakes on its delay too, and they hold its train" {
  (on_name, on_delay, count) = each((0, 48, "48"), (25, 30, "55"), (26, 0, ""))
  top = board.letter_top(2)
  var world = World { dice: Dice(1) }
  heap(edit world.snow, 50, on_name, top, 1)
  heap(edit world.snow, 204, 6, top, on_delay / 6)
  for _ in 0..30 { _ = world.timetable.step(world.snow) }
  expect train_on(world.timetable, 2).stage == :waiting

  var wanted = Picture.filled(palette.blank)
  if count != "" {
    wanted.write(Label { text: count, font: :small, left: 165, top: top - 2 }, palette.ice)
    wanted.write(Label { text: "FLAKES", font: :small, left: 165, top: top + 4 }, palette.ice)
  }

  (lit, unlit) = (world.picture(), World { ..world, tick: 10 }.picture())
  expect ice_in(unlit) == ice_in(wanted)
  expect (ice_in(lit) != ice_in(unlit)) == (count != "")
}

fn ice_in(picture: Picture) -> List<Bool> { picture.faces.map(shown => shown == palette.ice) }

test "the picture shows each flake where it is, and no others" {
  snowy = World(1)
  (picture, bare) = (snowy.picture(), World { ..snowy, snow: Snow() }.picture())
  for y in 0..board.footer_top {
    for x in 0..board.columns {
      spot = tile(x, y)
      if palette.is_background(bare.at(spot)) {
        expect palette.is_background(picture.at(spot)) == not snowy.snow.has_flake(spot)
      } else if snowy.snow.is_lying(spot) {
        expect picture.at(spot) != bare.at(spot)
      }
    }
  }
}

// Whether the tiles of this ink on a label's lines, left of column `end`, are just the label's.
fn shows(world: World, label: Label, ink: Face, end: Int = board.columns) -> Bool {
  picture = World { ..world, snow: Snow(), powder: Powder(), strays: [] }.picture()
  var inked = List<Tile>()
  for y in label.top..label.top + label.font.height {
    for x in label.left - 3..end {
      if picture.at(tile(x, y)) == ink { inked.push(tile(x, y)) }
    }
  }

  inked == label.tiles().sorted_by(dot => dot.index())
}

fn at_margin(text: Str, row: Row) -> Label {
  Label { text, font: :tall, left: 6, top: board.letter_top(row) }
}

fn has_header(world: World, text: Str) -> Bool {
  shows(world, Label { text, font: :small, left: 47, top: 2 }, palette.heading, end: 172)
}

test "a train pulls out with its cost in green, however quickly it was swept" {
  set_time_limit(2m)
  var world = World(1)
  expect has_header(world, "MON: 18 TO GO, 0 MINS LOST")
  run(edit world, 8 * ticks_a_second)
  expect delay(world, 1) == 41

  drag(edit world, on_tops(1, 0), on_tops(1, board.columns - 1), each(1, 4) * ticks_a_second)
  world.move_hand(:away)
  run(edit world, 10)
  expect shows(world, at_margin("+41", 1), palette.green, end: 47)
  expect has_header(world, "MON: 17 TO GO, 41 MINS LOST")
}

// The evening's other 17 trains have gone.
fn down_to_last_train() -> World {
  var world = World { dice: Dice(1) }
  heap(edit world.snow, 49, 10, board.letter_top(3), 1)
  for _ in 0..1000 { _ = world.timetable.step(world.snow) }
  world
}

test "a row stays blank once all 18 trains have come" {
  world = down_to_last_train()
  expect has_header(world, "MON: 1 TO GO, 0 MINS LOST")
  expect world.rows_in_words() == ["17:24 to LITTLE HOPE HALT, 1 minute late"]

  picture = world.picture()
  for row in 0..row_count {
    faces = picture.faces[board.row_top(row) * board.columns..board.row_end(row) * board.columns]
    expect faces.all(palette.is_background) == (row != 3)
  }
}

test "a key for a blank row does nothing, and left alone the porter goes to the one train" {
  set_time_limit(2m)
  var world = down_to_last_train()
  before = copy world
  for row in [0, 1, 2, 4, 5] { world.send_porter(Row(row)) }
  expect world == before

  while world.porter is :resting(_) { world.step() }
  expect world.porter is :sweeping(3, _)
}

// Runs the trains as if there were no snow, and steps the whole world only for the tick at which
// the night begins or ends.
fn skip_ahead(edit world: World) {
  bare = Snow()
  loop {
    var ahead = world.timetable
    _ = ahead.step(bare, is_booked: world.is_booked)
    if ahead.is_night() != world.timetable.is_night() { return world.step() }
    world.timetable = ahead
  }
}

test "the announcer sees each night in and out, and after Friday it's always Friday" {
  var world = World { dice: Dice(1) }
  for (destination, day, greeting) in [
    ("TUESDAY", "TUE", "WELCOME TO TUESDAY. A FRESH START FOR US ALL!"),
    ("WEDNESDAY", "WED", "GOOD EVENING. IT IS, SOMEHOW, ONLY WEDNESDAY."),
    ("THURSDAY", "THU", "THURSDAY. I SLEPT IN LOST PROPERTY AGAIN."),
    ("FRIDAY", "FRI", "FRIDAY. SNOW. TRAINS. YOU KNOW THE REST."),
    ("THE WEEKEND", "FRI", "THE WEEKEND HAS LEFT WITHOUT US."),
    ("THE WEEKEND", "FRI", "THE WEEKEND HAS LEFT WITHOUT US."),
  ] {
    skip_ahead(edit world)
    request = "PLEASE SWEEP THE NIGHT TRAIN TO {destination}."
    expect world.announcer.page.text == (if destination == "TUESDAY" { request } else { offer })
    skip_ahead(edit world)
    expect world.announcer.page.text == greeting
      and has_header(world, "{day}: 18 TO GO, 0 MINS LOST")
  }
}

test "the porter waits for the night train to pull in, and then comes out for it" {
  var world = World { dice: Dice(1) }
  skip_ahead(edit world)
  world.porter = :resting(0)
  while not world.timetable.is_waiting(5) {
    world.step()
    expect world.porter.is_impatient()
  }

  world.step()
  expect world.porter is :sweeping(5, _)
}

// Monday's trains all left on time, and it has been snowing on the report for ten seconds.
fn monday_night() -> World {
  var world = World(1)
  skip_ahead(edit world)
  run(edit world, 10 * ticks_a_second)
  world
}

test "the report holds snow, and its words stay when that's swept off" {
  set_time_limit(2m)
  var world = monday_night()
  lines = [
    "MONDAY IS OVER",
    "0 MINS LOST",
    "WORST: +0 GREAT SHIVERING",
    "18 LEFT ON TIME",
    "YOUR BEST MONDAY YET",
  ]
  for row in 0..lines.size { expect world.snow.load_on(Row(row)) > 50 }

  // Past the end of its words, the drift on the longer line below reaches up into the row.
  sweep(edit world, 1, 4)
  lying = world.snow.tiles_where(cell => cell.is_lying())
  expect not lying.any(flake => board.row_at(flake.y) == 1 and flake.x < 100)
  for _ in 0..15 {
    run(edit world, 10)
    expect has_header(world, "MON: 0 TO GO, 0 MINS LOST")
    expect not world.picture().faces.has(palette.ice)
    for row, line in lines {
      ink = if row == 1 { palette.gleam } else { palette.amber }
      expect shows(world, at_margin(line, Row(row)), ink)
    }
  }
}

test "the next evening's trains come in cold in the middle of a press, under last night's snow" {
  set_time_limit(2m)
  var world = monday_night()
  drag(edit world, on_tops(0, 230), on_tops(0, -15), 30)
  drag(edit world, on_tops(5, -15), on_tops(5, 230), 30)
  expect not warmth_of(world, at_margin("MONDAY IS OVER", 0)).has(false)

  while not world.timetable.is_waiting(0) {
    (entered, spilled) = (world.snow.entered, world.snow.spilled)
    world.step()
    expect entered <= world.snow.entered and spilled <= world.snow.spilled
    expect world.snow.cells.count(cell => cell.has_flake())
      == world.snow.entered - world.snow.spilled
  }

  expect has_header(world, "TUE: 18 TO GO, 0 MINS LOST") and world.report().is_empty()
  for row in 0..row_count { expect is_cold(world, row) }
}

test "a slide shakes stray letters from the report, and none from a blank row" {
  var world = down_to_last_train()
  expect world.words_on(0) is none and world.words_on(3) == "LITTLE HOPE HALT"
  skip_ahead(edit world)
  expect world.words_on(0) == "MONDAY IS OVER" and world.words_on(5) == "TUESDAY"
}

// Four of the evening's first trains lose these minutes between them, and the rest leave on time.
fn finish_evening(edit world: World, minutes: Int) {
  snow = snow_for([minutes / 4, minutes / 4, minutes / 4, minutes - minutes / 4 * 3])
  for _ in 0..120 { _ = world.timetable.step(snow) }
  skip_ahead(edit world)
}

test "each day keeps its own lowest total" {
  var world = World { dice: Dice(1) }
  for (minutes, verdict) in [
    (412, "YOUR BEST MONDAY YET"),
    (398, "YOUR BEST MONDAY YET"),
    (398, "BEST MONDAY: 398"),
    (450, "BEST MONDAY: 398"),
  ] {
    world = World { dice: Dice(1), bests: world.bests }
    finish_evening(edit world, minutes)
    expect world.report()[1] == "{minutes} MINS LOST" and world.report()[4] == verdict
  }

  skip_ahead(edit world)
  finish_evening(edit world, 500)
  expect world.report()[4] == "YOUR BEST TUESDAY YET"
  expect Day.all.map(day => world.bests.on(day)) == [398, 500, none, none, none]
}

test "an unfinished evening records nothing" {
  var world = down_to_last_train()
  run(edit world, 200)
  expect world.report().is_empty() and world.bests == Bests()
}

// The day's first trains are about to pull in, and the porter is kept away.
fn evening_of(day: Day) -> World {
  var world = World { ..World(1), porter: :resting(1_000_000) }
  while world.timetable.evening.day != day { skip_ahead(edit world) }
  world
}

fn snowfall_on(day: Day) -> Int {
  var world = evening_of(day)
  before = world.snow.entered
  run(edit world, 5 * 60 * ticks_a_second)
  world.snow.entered - before
}

// This many flakes came in over the first five minutes before there were any other days.
const mondays_snowfall = 44_983

test "Monday's storm is as it always was" {
  set_time_limit(5m)
  expect snowfall_on(:monday) == mondays_snowfall
}

test "the later evenings get 1.5, 2, 3 and 4 times Monday's snow, to within a fifth" {
  set_time_limit(10m)
  (day, halves) = each((Day.tuesday, 3), (:wednesday, 4), (:thursday, 6), (:friday, 8))
  wanted = mondays_snowfall * halves / 2
  expect (snowfall_on(day) - wanted).abs() < wanted / 5
}

// Monday's share is 89%. The rest is riffling, or behind snow, powder or a stray letter.
test "through a squall and a lull, over 82% of Friday's lettering shows in its own ink" {
  set_time_limit(5m)
  inks = [palette.amber, palette.orange, palette.red]
  var world = evening_of(:friday), is_inked = List<Bool>()
  for _ in 0..100 {
    run(edit world, 25)
    picture = world.picture()
    for label in world.standing_labels() {
      label.each_tile(dot => is_inked.push(inks.has(picture.at(dot))))
    }
  }

  expect is_inked.count(it => it) * 100 / is_inked.size > 82
}

test "on Friday, a four-second sweep frees a train, or leaves few enough flakes to be counted" {
  set_time_limit(10m)
  var stormy = evening_of(:friday)
  for _ in 0..5 {
    run(edit stormy, 400)
    for row in 0..row_count {
      expect stormy.timetable.is_waiting(row)
      var world = copy stormy
      drag(edit world, on_tops(row, 0), on_tops(row, board.columns - 1), 4 * ticks_a_second)
      world.move_hand(:away)
      run(edit world, 10)

      picture = World { ..world, strays: [] }.picture()
      word = Label { text: "FLAKE", font: :small, left: 165, top: board.letter_top(row) + 4 }
      is_counted = word.tiles().all(dot => picture.at(dot) == palette.ice)
      expect train_on(world.timetable, row).stage is :leaving(_) or is_counted
    }
  }
}

// This is an hour of the board's time. The costs are worked out afresh, from what's posted.
test "left alone, the porter gets through the week, and every report adds up" {
  set_time_limit(30m)
  var world = World(1)
  var worst = List<Text>()
  for (day, total, tomorrow) in [
    ("MONDAY", 1339, "TUESDAY"),
    ("TUESDAY", 1357, "WEDNESDAY"),
    ("WEDNESDAY", 1377, "THURSDAY"),
    ("THURSDAY", 1400, "FRIDAY"),
    ("FRIDAY", 1428, "THE WEEKEND"),
  ] {
    var highest = [0; row_count], costs = List<Int>()
    while world.report().is_empty() {
      world.step()
      for row in 0..row_count {
        train = world.timetable.trains[row] else continue
        if train.stage is :waiting { highest[row] = max(highest[row], train.delay) }
        if train.stage == :leaving(0) { costs.push(replace(edit highest[row], 0)) }
      }
    }

    expect costs.size == 18 and costs.sum() == total
    expect world.report()[..2] == ["{day} IS OVER", "{total} MINS LOST"]
    worst.push(world.report()[2])
    expect world.rows_in_words()[5..] == ["23:59 to {tomorrow}, arriving"]
    while not world.report().is_empty() { world.step() }
  }

  expect worst[0] == "WORST: +86 SLUSH-ON-SEA" and worst[4] == "WORST: +92 FROSTWICK SANDS"
  expect has_header(world, "FRI: 18 TO GO, 0 MINS LOST") and world.departures == 5 * 19
  expect world.announcer.page.text == "THE WEEKEND HAS LEFT WITHOUT US."
}

test "left to the porter, a second Tuesday beats the first" {
  set_time_limit(20m)
  var world = World(1)
  while world.report().first() != "TUESDAY IS OVER" { world.step() }
  world.book_retry()
  while not world.report().is_empty() { world.step() }
  while world.report().is_empty() { world.step() }
  expect world.report()[1..3] == ["1331 MINS LOST", "WORST: +87 FLURRY ST EDMUND"]
  expect world.report()[4] == "YOUR BEST TUESDAY YET"
}

// The day's report has just gone up, over a bare board.
fn report_of(day: Day) -> World {
  var world = World { dice: Dice(1), porter: :resting(1_000_000) }
  while world.timetable.evening.day != day or not world.timetable.is_night() {
    skip_ahead(edit world)
  }

  world
}

const offer = "TO TRY AGAIN, PRESS R OR TAP THE TOP LINE."

// Snow on its time will hold the night train.
fn snowy_report_of(day: Day) -> World {
  var world = report_of(day)
  heap(edit world.snow, 6, 30, board.letter_top(5), 1)
  world
}

test "from Tuesday on, a report opens with the offer of another try, and then asks for a sweep" {
  set_time_limit(2m)
  (day, destination) = each(
    (Day.monday, "TUESDAY"),
    (:tuesday, "WEDNESDAY"),
    (:wednesday, "THURSDAY"),
    (:thursday, "FRIDAY"),
    (:friday, "THE WEEKEND"),
  )
  request = "PLEASE SWEEP THE NIGHT TRAIN TO {destination}."
  var world = snowy_report_of(day)
  for _ in 0..134 {
    expect world.announcer.page.text == (if day == :monday { request } else { offer })
    world.step()
  }

  expect world.announcer.page.text != offer
    and (world.announcer.page.text == request) == (day != :monday)
}

test "the porter sets off unannounced during the offer, but is announced at Monday's report" {
  set_time_limit(2m)
  (day, page, tomorrow) = each(
    (Day.monday, "A PORTER WILL NOW DEMONSTRATE THE MITTEN.", "TUE"),
    (Day.tuesday, offer, "WED"),
  )
  var world = snowy_report_of(day)
  run(edit world, ticks_a_second)
  world.send_porter(5)
  run(edit world, 2 * ticks_a_second)
  expect world.porter is :sweeping(5, _) and world.announcer.page.text == page

  skip_ahead(edit world)
  expect has_header(world, "{tomorrow}: 18 TO GO, 0 MINS LOST")
}

type Deed = nothing | key | impatience | sweep | booking

fn act(edit world: World, deed: Deed) {
  match deed {
    :nothing => {}
    :key => world.send_porter(5)
    :impatience => world.porter = :resting(0)
    :sweep => for hand in [Hand.pressing(on_tops(5, 0)), :pressing(on_tops(5, 215)), :away] {
      world.move_hand(hand)
    }
    :booking => world.book_retry()
  }
}

test "only a booking or the departure cuts the offer short, and the request follows if still needed" {
  set_time_limit(10m)
  (deed, deeds_tick) = (each(Deed.all), each(1, 60, 115, 133))
  var world = snowy_report_of(:wednesday), has_porter_come = false
  for tick in 1..=200 {
    if tick == deeds_tick { act(edit world, deed) }
    world.step()
    has_porter_come = has_porter_come or world.porter is :sweeping(_, _)
    is_settled = world.is_booked or world.departures > 0
    expect (world.announcer.page.text == offer) == (tick < 134 and not is_settled)
    expect (world.announcer.page.text == "PLEASE SWEEP THE NIGHT TRAIN TO THURSDAY.")
      == (tick >= 134 and not is_settled and not has_porter_come)
  }

  expect has_porter_come == (deed is :key | :impatience)
}

test "a booking replaces the offer at once, and the next report makes it again" {
  var world = snowy_report_of(:tuesday)
  run(edit world, ticks_a_second)
  world.book_retry()
  expect world.announcer.page.text == "TUESDAY AGAIN, THEN."
  for _ in 0..2 { skip_ahead(edit world) }
  expect world.report()[0] == "TUESDAY IS OVER" and world.announcer.page.text == offer
}

test "a booking in the tick of the night train's departure goes unannounced, but holds" {
  set_time_limit(2m)
  var world = snowy_report_of(:tuesday)
  run(edit world, 4 * ticks_a_second)
  expect world.timetable.is_waiting(5)
  act(edit world, :sweep)
  act(edit world, :booking)
  world.step()
  expect world.announcer.page.text == "WEDNESDAY IS NOW DEPARTING. STAND CLEAR."
    and world.departures == 1
  while world.timetable.is_night() {
    expect world.announcer.page.text != "TUESDAY AGAIN, THEN."
    world.step()
  }

  expect has_header(world, "TUE: 18 TO GO, 0 MINS LOST")
  expect world.announcer.page.text == "WEDNESDAY HAS LEFT WITHOUT US."
}

test "a booking brings the same evening back once, and then the week goes on" {
  set_time_limit(2m)
  (day, night_train, again, following) = each(
    (Day.tuesday, "WEDNESDAY", "WOOLLY BOTTOM", "TARRY-BY-THE-WAY"),
    (:wednesday, "THURSDAY", "TARRY-BY-THE-WAY", "SLEETHORPE"),
    (:thursday, "FRIDAY", "SLEETHORPE", "HAILSTONE HEATH"),
    (:friday, "THE WEEKEND", "HAILSTONE HEATH", "DITHERING MAGNA"),
  )
  var world = report_of(day), unbooked = report_of(day)
  world.book_retry()
  expect world.announcer.page.text == "{day.title} AGAIN, THEN."
  expect world.rows_in_words()[5] == "23:59 to {night_train}, arriving"

  skip_ahead(edit world)
  expect has_header(world, "{day.title.first_bytes(3)}: 18 TO GO, 0 MINS LOST")
  expect world.announcer.page.text == "{night_train} HAS LEFT WITHOUT US."
  expect world.rows_in_words()[0] == "17:02 to {again}, arriving"
  expect world.weather().strength == unbooked.weather().strength

  for _ in 0..2 { skip_ahead(edit world) }
  skip_ahead(edit unbooked)
  expect world.timetable == unbooked.timetable
    and world.announcer.page.text == unbooked.announcer.page.text
  expect world.rows_in_words()[0] == "17:02 to {following}, arriving"
}

test "booking twice changes nothing more" {
  var world = report_of(:wednesday)
  world.book_retry()
  run(edit world, 20)
  once = copy world
  world.book_retry()
  expect world == once
}

test "nothing can be booked on Monday, or at any tick of Tuesday before its report" {
  set_time_limit(2m)
  var world = World { dice: Dice(1) }
  (dusting, bare) = (snow_for([0, 0, 1]), Snow())
  var ticks = 0
  while world.timetable.evening.day == :monday or not world.timetable.is_night() {
    announcer = copy world.announcer
    world.book_retry()
    expect not world.is_booked and world.announcer == announcer

    // The third row lags, so that the trains don't all leave together.
    _ = world.timetable.step(if ticks % 500 < 400 { dusting } else { bare })
    ticks += 1
  }
}

test "an evening can still be booked at its report's last tick" {
  var world = report_of(:tuesday)
  while train_on(world.timetable, 5).stage != :gone { _ = world.timetable.step(Snow()) }
  world.book_retry()
  world.step()
  expect has_header(world, "TUE: 18 TO GO, 0 MINS LOST")
}

test "every try competes for its day's best" {
  var world = report_of(:monday)
  mondays = world.bests.on(:monday)
  for (minutes, verdict) in [
    (300, "YOUR BEST TUESDAY YET"),
    (240, "YOUR BEST TUESDAY YET"),
    (260, "BEST TUESDAY: 240"),
  ] {
    world.book_retry()
    skip_ahead(edit world)
    finish_evening(edit world, minutes)
    expect world.report()[1] == "{minutes} MINS LOST" and world.report()[4] == verdict
  }

  expect Day.all.map(day => world.bests.on(day)) == [mondays, 240, none, none, none]
}

test "a tap anywhere on the header books the evening, however brief it is" {
  set_time_limit(2m)
  var world = report_of(:tuesday)
  tap(edit world, each(tile(0, 0), tile(108, 4), tile(215, 8)), each(0, 5))
  expect world.announcer.page.text == "TUESDAY AGAIN, THEN." and world.is_booked
}

test "a tap may wobble by three tiles, and books nothing until it's lifted" {
  var world = report_of(:tuesday)
  moves = mouse_moves([
    :pressing(vec2(20, 4)),
    :pressing(vec2(70, 4)),
    :over(vec2(70, 4)),
    :pressing(vec2(100, 4)),
    :pressing(vec2(103, 4)),
    :over(vec2(103, 4)),
  ])
  play(edit world, moves[..5], ticks_apart: 1)
  expect not world.is_booked
  play(edit world, moves[5..])
  expect world.is_booked
}

test "a tap elsewhere, a drag, a hover and a press that's cut off book nothing" {
  set_time_limit(2m)
  tuesday = report_of(:tuesday)
  middle = Hand.pressing(vec2(108, 4))
  paths: List<List<Hand>> = [
    [:pressing(on_tops(1, 108)), :away],
    [:pressing(vec2(108, 9)), :away],
    [:pressing(vec2(108, -1)), :away],
    [:pressing(vec2(216, 4)), :away],
    [:pressing(vec2(58, 4)), middle, :away],
    [:pressing(vec2(104, 4)), middle, :over(vec2(108, 4))],
    [middle, :pressing(vec2(158, 4)), middle, :away],
    [:over(vec2(108, 4)), :away],
  ]
  cut_off: List<Move> = [Move { hand: middle }, Move { hand: :away }]
  cancelled = mouse_moves([middle, :away], ending: :cancelled)
  ticks_apart = each(0, 1)
  for gesture in paths.map(path => mouse_moves(path)) + [cut_off, cancelled] {
    var world = copy tuesday
    play(edit world, gesture, ticks_apart: ticks_apart)
    world.step()
    expect (gesture, world.is_booked) == (gesture, false)
  }
}

test "a tap on the header books nothing at Monday's report, or while the 18th train pulls out" {
  var world = report_of(:monday)
  tap(edit world, tile(108, 4), 1)
  skip_ahead(edit world)
  while world.timetable.evening.to_go() > 0 { _ = world.timetable.step(Snow()) }
  tap(edit world, tile(108, 4), 1)
  expect has_header(world, "TUE: 0 TO GO, 0 MINS LOST") and world.report().is_empty()

  for _ in 0..2 { skip_ahead(edit world) }
  expect has_header(world, "WED: 18 TO GO, 0 MINS LOST")
}

test "a tap as the night train pulls out and two presses of R are one booking" {
  var world = report_of(:wednesday)
  while train_on(world.timetable, 5).stage != :leaving(60) { _ = world.timetable.step(Snow()) }
  tap(edit world, tile(108, 4), 3)
  expect world.announcer.page.text == "WEDNESDAY AGAIN, THEN."
  announcer = copy world.announcer
  for _ in 0..2 { world.book_retry() }
  expect world.announcer == announcer

  skip_ahead(edit world)
  expect world.rows_in_words()[0] == "17:02 to TARRY-BY-THE-WAY, arriving"
  for _ in 0..2 { skip_ahead(edit world) }
  expect has_header(world, "THU: 18 TO GO, 0 MINS LOST")
  expect world.rows_in_words()[0] == "17:02 to SLEETHORPE, arriving"
}

// The booked day's night train has gone, and its report is under snow of this depth.
fn leaving_report(day: Day, depth: Int) -> World {
  var world = report_of(day)
  world.book_retry()
  while train_on(world.timetable, 5).stage != :gone { _ = world.timetable.step(Snow()) }
  for row in 0..5 {
    heap(edit world.snow, 6, 120, board.letter_top(Row(row)), depth)
  }

  world
}

// Snow that has lain on something, or been moved by something.
fn stale_flakes(world: World) -> List<Tile> {
  world.snow.tiles_where(
    cell => cell is :lying(_) or (cell is :flying(flight) and flight.kind is not :fresh)
  )
}

fn outbound_flakes(world: World) -> List<Tile> {
  world.snow.tiles_where(cell => cell is :flying(flight) and flight.kind is :outbound)
}

type Burial = frozen_layer | fridays_squall | every_tile
type Meddling = nobody | porter | still_hand | wild_hand

test "a retry pours the report's snow over the edges before its trains are in, whoever meddles" {
  set_time_limit(10m)
  (burial, meddling) = (each(Burial.all), each(Meddling.all))
  var world = World { ..leaving_report(:friday, 1), tick: 1400 }, dice = Dice(5)
  world.follow_lettering()
  match burial {
    :frozen_layer => {}
    :fridays_squall => for _ in 0..600 { world.move_snow(world.weather()) }
    :every_tile => heap(edit world.snow, 0, board.columns, board.footer_top, board.footer_top)
  }

  world.step()
  gathered = stale_flakes(world).size
  expect gathered > 400

  world.step()
  expect outbound_flakes(world) == stale_flakes(world)
  if meddling == :porter { world.send_porter(4) }

  // The trains are in after 111 ticks, and other dice may need a few more than these.
  for _ in 0..90 {
    if meddling == :still_hand { world.move_hand(:pressing(on_tops(5, 20))) }
    if meddling == :wild_hand {
      world.move_hand(:pressing(vec2(dice.between(0, 215), dice.between(0, 121))))
    }

    // A flake that landed or was caught would no longer be outbound.
    inland = outbound_flakes(world).count(flake => 8 <= flake.x < 208 and flake.y < 114)
    world.step()
    expect outbound_flakes(world).size >= inland
  }

  expect outbound_flakes(world).is_empty() and world.snow.spilled >= gathered
}

test "a retry's trains get the storm's snow and none of the report's, unlike the next evening's" {
  set_time_limit(5m)
  var bare = leaving_report(:tuesday, 0), buried = leaving_report(:tuesday, 8)
  var unbooked = World { ..buried, is_booked: false }
  run(edit bare, 113)
  run(edit buried, 113)
  run(edit unbooked, 113)
  expect lying_flakes(bare) > 0 and lying_flakes(buried) < lying_flakes(bare) * 2
  expect lying_flakes(unbooked) > 500
}

fn lying_flakes(world: World) -> Int { world.snow.cells.count(cell => cell.is_lying()) }

test "a retry leaves the falling snow alone, so the storm can still catch its first six" {
  set_time_limit(5m)
  var world = report_of(:wednesday)
  heap(edit world.snow, 6, 30, board.letter_top(5), 1)
  run(edit world, 20 * ticks_a_second)
  world.book_retry()
  sweep(edit world, 5, 8)
  while not world.timetable.is_waiting(0) { world.step() }
  world.step()
  expect has_header(world, "WED: 18 TO GO, 0 MINS LOST") and outbound_flakes(world).is_empty()
}
