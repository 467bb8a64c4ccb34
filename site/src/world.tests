// The storm's tests are at the end of this file, and each part of the world has its own beside it.
// The helpers that they share come first.
import shading { Vec2, vec2 }
import ./face { Face }
import ./helpers { heap, snow_for, tile, train_on }
import ./pointer { Move }
import ./train { Stage }

// ## Passing time

fn run(edit world: World, ticks: Int) {
  for _ in 0..ticks { world.step() }
}

// Runs the trains as if there were no snow, and steps the whole world only for the tick at which
// the night begins or ends.
fn skip_ahead(edit world: World) {
  bare = Snow()
  loop {
    var ahead = world.timetable
    _ = ahead.step(bare, is_booked: world.is_booked)
    if ahead.is_night() != world.timetable.is_night() { return world.step() }
    world.timetable = ahead
  }
}

// Moves only the night train on, as if there were no snow.
fn skip_night_train_to(edit world: World, stage: Stage) {
  while train_on(world.timetable, 5).stage != stage { _ = world.timetable.step(Snow()) }
}

// Four of the evening's first trains lose these minutes between them, and the rest leave on time.
fn finish_evening(edit world: World, minutes: Int) {
  snow = snow_for([minutes / 4, minutes / 4, minutes / 4, minutes - minutes / 4 * 3])
  for _ in 0..120 { _ = world.timetable.step(snow) }
  skip_ahead(edit world)
}

// ## Worlds to start from

// No snow has come in yet.
fn bare_monday() -> World { World { dice: Dice(1) } }

// Each train is held by a little snow, and there's none in the air.
fn dusted_world() -> World {
  var world = bare_monday()
  for row in 0..row_count { heap(edit world.snow, 49, 10, board.letter_top(row), 1) }
  world
}

// The evening's other 17 trains have gone.
fn down_to_last_train() -> World {
  var world = bare_monday()
  heap(edit world.snow, 49, 10, board.letter_top(3), 1)
  for _ in 0..1000 { _ = world.timetable.step(world.snow) }
  world
}

// The porter is kept away from these.
fn skipped_to(take world: World, day: Day, is_night: Bool) -> World {
  world.porter = :resting(1_000_000)
  while world.timetable.evening.day != day or world.timetable.is_night() != is_night {
    skip_ahead(edit world)
  }

  world
}

// The day's first trains are about to pull in, under the opening blizzard's snow.
fn evening_of(day: Day) -> World { skipped_to(World(1), day, is_night: false) }

// The day's report has just gone up, over a bare board.
fn report_of(day: Day) -> World { skipped_to(bare_monday(), day, is_night: true) }

// Snow on its time will hold the night train.
fn snowy_report_of(day: Day) -> World {
  var world = report_of(day)
  heap(edit world.snow, 6, 30, board.letter_top(5), 1)
  world
}

// The booked day's night train has gone, and its report is under snow of this depth.
fn leaving_report(day: Day, depth: Int) -> World {
  var world = report_of(day)
  world.book_retry()
  skip_night_train_to(edit world, :gone)
  for row in 0..5 {
    heap(edit world.snow, 6, 120, board.letter_top(Row(row)), depth)
  }

  world
}

// Monday's trains all left on time, and it has been snowing on the report for ten seconds.
fn monday_night() -> World {
  var world = skipped_to(World(1), :monday, is_night: true)
  run(edit world, 10 * ticks_a_second)
  world
}

// ## Using the mitten

fn on_tops(row: Row, x: Int) -> Vec2 { vec2(F32(x), F32(board.letter_top(row))) }

// Drags at an even pace, and leaves the mitten pressed.
fn drag(edit world: World, from: Vec2, to: Vec2, ticks: Int) {
  for tick in 0..=ticks {
    world.move_hand(:pressing(from + (to - from) * F32(tick) / F32(ticks)))
    world.step()
  }
}

// Drags the mitten along a whole row, `lower` tiles below the tops of its letters, and lifts it.
fn sweep(edit world: World, row: Row, ticks: Int, lower: Int = 0, end: Int = board.columns) {
  down = vec2(0, F32(lower))
  drag(edit world, on_tops(row, 0) + down, on_tops(row, end) + down, ticks)
  world.move_hand(:away)
  run(edit world, 10)
}

// With no ticks, the press is over before the world next steps, as a trackpad's can be.
fn tap(edit world: World, spot: Tile, ticks: Int) {
  world.move_hand(:pressing(spot.place()))
  run(edit world, ticks)
  world.move_hand(:away, outcome: :tap)
  world.step()
}

fn play(edit world: World, moves: [Move], ticks_apart: Int = 0) {
  for move in moves {
    world.move_hand(move.hand, outcome: move.outcome)
    run(edit world, ticks_apart)
  }
}

// ## Reading the board

const offer = "TO TRY AGAIN, PRESS R OR TAP THE TOP LINE."

fn said(world: World) -> Text { world.announcer.page.text }

fn delay(world: World, row: Int) -> Int { train_on(world.timetable, row).delay }

// Whether each of a label's tiles is warm.
fn warmth_of(world: World, label: Label) -> List<Bool> {
  var warmth = List<Bool>()
  label.each_tile(dot => warmth.push(world.ledges.is_warm(dot)))
  warmth
}

fn is_cold(world: World, row: Row) -> Bool {
  labels = lettering.standing(train_on(world.timetable, row), row)
  labels.size == 3 and labels.all(label => not warmth_of(world, label).has(true))
}

fn at_margin(text: Str, row: Row) -> Label {
  Label { text, font: :tall, left: 6, top: board.letter_top(row) }
}

// Whether the tiles of this ink on a label's lines, left of column `end`, are just the label's.
fn shows(world: World, label: Label, ink: Face, end: Int = board.columns) -> Bool {
  picture = World { ..world, snow: Snow(), powder: Powder(), strays: [] }.picture()
  var inked = List<Tile>()
  for y in label.top..label.top + label.font.height {
    for x in label.left - 3..end {
      if picture.at(tile(x, y)) == ink { inked.push(tile(x, y)) }
    }
  }

  inked == label.tiles().sorted_by(dot => dot.index())
}

fn has_header(world: World, text: Str) -> Bool {
  shows(world, Label { text, font: :small, left: 47, top: 2 }, palette.heading, end: 172)
}

// ## The storm

test "every train begins under a drift" {
  world = World(1)
  for row in 0..row_count { expect world.snow.load_on(row) > 150 }
}

test "a storm works its way down an empty board from the top" {
  var world = World { dice: Dice(1), tick: each(0, 4990, 1_000_000) }
  for ticks in 1..=30 {
    world.step()
    expect world.snow.tiles_where(cell => cell.has_flake()).all(flake => flake.y <= ticks)
  }

  expect world.snow.tiles_where(cell => cell.has_flake()).count(flake => flake.y > 2) > 30
}

test "without the porter, no train gets away in over five minutes of squalls and lulls" {
  set_time_limit(5m)
  var world = World { ..World(1), porter: :resting(1_000_000) }
  run(edit world, 9300)
  expect world.departures == 0
}

fn snowfall_on(day: Day) -> Int {
  var world = evening_of(day)
  before = world.snow.entered
  run(edit world, 5 * 60 * ticks_a_second)
  world.snow.entered - before
}

// This many flakes come in over Monday's first five minutes.
const mondays_snowfall = 44_983

test "Monday gets the snowfall that the other days are measured against" {
  set_time_limit(5m)
  expect snowfall_on(:monday) == mondays_snowfall
}

test "the later evenings get 1.5, 2, 3 and 4 times Monday's snow, to within a fifth" {
  set_time_limit(10m)
  (day, halves) = each((Day.tuesday, 3), (:wednesday, 4), (:thursday, 6), (:friday, 8))
  wanted = mondays_snowfall * halves / 2
  expect (snowfall_on(day) - wanted).abs() < wanted / 5
}
