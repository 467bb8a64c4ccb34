// The trains on the board, at most one to a row, each held to the snow that lies on that row.
import ./board { Row, Tile, columns, row_count }
import ./evening { Charge, Evening, trains_an_evening }
import ./services
import ./snow { Cell, Snow }
import ./train { Change, Stage, Train }

pub const night_row: Row = row_count - 1

pub type Timetable {
  pub readonly trains: List<Train?>,
  pub readonly evening: Evening = Evening { day: :monday },
  next_number: Int = row_count,
} where trains.size == row_count
  claim @next_number >= 1
  // Each of the evening's trains so far has either been charged once, or has yet to depart.
  claim @evening.charges.size + @trains.count(is_yet_to_pay) == @have_come()
  // Until all 18 have come, every row has one of them.
  claim @have_come() == 18 or every train in @trains { is_evening_train(train) }
  // The night train has the board to itself.
  claim every row in 0..night_row {
    @trains[row] is none or (is_evening_train(@trains[row]) and not @is_night())
  }

spec fn Timetable.have_come(self) -> Int { (@next_number - 1) % 18 + 1 }

spec fn is_evening_train(row: Train?) -> Bool {
  row is some(train) and not train.service.is_night_train
}

spec fn is_yet_to_pay(row: Train?) -> Bool {
  is_evening_train(row) and row is some(train) and train.stage is :arriving(_) | :waiting
}

// All 18 have been charged, and are off the board.
pub spec fn Timetable.is_finished(self) -> Bool {
  @evening.charges.size == 18 and every train in @trains { not is_evening_train(train) }
}

pub fn Timetable.new() -> Timetable {
  Timetable {
    trains: List.filled_by(row_count, row => some(Train.waiting(services.numbered(row)))),
  }
}

pub fn Timetable.is_waiting(self, row: Row) -> Bool {
  @trains[row] is some(train) and train.stage is :waiting
}

// The evening is over, and its night train is still on the board.
pub fn Timetable.is_night(self) -> Bool {
  @trains[night_row] is some(train) and train.service.is_night_train
}

// A retry's first six trains are just about to pull in.
pub fn Timetable.is_starting_over(self) -> Bool {
  @evening.is_retry and @trains.all(train => train?.stage == :arriving(0))
}

// The row of the latest train that's waiting, if any is.
pub fn Timetable.latest_row(self) -> Row? {
  claim if result is some(row) {
    @is_waiting(row)
  } else {
    every row in 0..row_count { not @is_waiting(row) }
  }

  var latest: Row? = none, longest = -1
  for row in 0..row_count {
    if @trains[row] is some(train) and train.stage is :waiting and train.delay > longest {
      (latest, longest) = (row, train.delay)
    }
  }

  latest
}

// The rows are 17 lines each, under a header of 9. That's spelled out here, so that the claims
// share no mistake with the count that the code goes by.
spec fn cells_of(snow: Snow, row: Row) -> [Cell] {
  snow.cells[(9 + 17 * row) * columns..(26 + 17 * row) * columns]
}

spec fn is_clear(snow: Snow, row: Row) -> Bool {
  every cell in cells_of(snow, row) { cell is not :lying(_) }
}

// A row's delay goes by the flakes that lie on it, and a new train starts on time.
pub spec fn Timetable.is_timed_by(self, before: Timetable, snow: Snow, row: Row) -> Bool {
  train = @trains[row] else return true
  if before.trains[row] is some(was) and was.stage is not :gone {
    return train.is_timed_by(was, cells_of(snow, row).count(cell => cell is :lying(_)))
  }

  train.delay == 0 and train.cost == 0 and train.clatter == 0
}

pub spec fn Timetable.leaves_if_clear(self, snow: Snow, row: Row) -> Bool {
  @trains[row] is some(train)
    and train.stage == (if is_clear(snow, row) { Stage.leaving(0) } else { Stage.waiting })
}

// A flake on top of a row's letters is on its eighth line, so the row isn't clear.
pub proof fn one_flake_holds(timetable: Timetable, snow: Snow, row: Row, tile: Tile) {
  claim if timetable.leaves_if_clear(snow, row)
      and tile.y == board.letter_top(row) - 1
      and snow.is_lying(tile) {
    timetable.is_waiting(row)
  }
}

// No train stalls on its way in or out, and it keeps its row exactly until it has gone.
pub spec fn Timetable.keeps_running(self, before: Timetable, row: Row) -> Bool {
  if before.trains[row] is some(was) and was.stage is not :gone {
    return @trains[row] is some(train) and train.has_moved_on(was) and train.service == was.service
  }

  train = @trains[row] else return true
  train.stage is :arriving(_)
}

// What a row owes: its train's cost, if that's one of the 18 and is about to depart.
spec fn Timetable.due_on(self, snow: Snow, row: Row) -> [Charge] {
  train = @trains[row] else return []
  if train.service.is_night_train or train.stage is not :waiting or not is_clear(snow, row) {
    return []
  }

  [Charge { destination: train.service.destination, minutes: train.cost }]
}

spec fn Timetable.due_above(self, snow: Snow, end: Int) -> [Charge] {
  require 0 <= end <= row_count

  if end == 0 { [] } else { @due_above(snow, end - 1) + @due_on(snow, end - 1) }
}

pub spec fn Timetable.has_night_train_gone(self) -> Bool {
  @is_night() and @trains[night_row]?.stage == :gone
}

// The account gains just the trains that depart, and is only wiped once the night train has gone.
// The day then moves on, unless it was booked again.
pub spec fn Timetable.is_charged_by(self, before: Timetable, snow: Snow, is_booked: Bool) -> Bool {
  if before.has_night_train_gone() {
    return @evening.charges.is_empty()
      and @evening.is_retry == is_booked
      and Int(@evening.day) == min(Int(before.evening.day) + (if is_booked { 0 } else { 1 }), 4)
      and every train in @trains { is_evening_train(train) and train?.stage == :arriving(0) }
  }

  @evening.day == before.evening.day
    and @evening.is_retry == before.evening.is_retry
    and @evening.charges == before.evening.charges + before.due_above(snow, row_count)
}

// The evening's trains are the 18 that are numbered from this one on.
spec fn Timetable.first_number(self) -> Int { @next_number - @have_come() }

// How many of the rows above this one are ready for another train.
spec fn Timetable.vacant_above(self, end: Int) -> Int {
  require 0 <= end <= row_count
  claim 0 <= result <= end

  if end == 0 {
    0
  } else {
    @vacant_above(end - 1) + Int(@trains[end - 1]?.stage == :gone)
  }
}

spec fn Timetable.has_numbered(self, row: Row, number: Int) -> Bool {
  @trains[row] is some(train) and train.service == services.numbered(number)
}

// Each vacant row gets the next of the evening's 18, so none is skipped or comes twice. The evening
// after has the next 18, or the same 18 if it was booked.
pub spec fn Timetable.takes_trains_in_turn(self, before: Timetable, is_booked: Bool) -> Bool {
  end = before.first_number() + 18
  if before.has_night_train_gone() {
    return @first_number() == (if is_booked { before.first_number() } else { end })
      and @have_come() == 6
      and every row in 0..row_count { @has_numbered(row, @first_number() + row) }
  }

  @first_number() == before.first_number()
    and @next_number == min(before.next_number + before.vacant_above(row_count), end)
    and every row in 0..row_count {
      number = before.next_number + before.vacant_above(row)
      if before.trains[row]?.stage == :gone and number < end { @has_numbered(row, number) }
    }
}

// Nobody is kept waiting on a clear row. Take any 112 ticks that go as World.step claims, with the
// timetable and the snow after each. If a row stays clear, a train that was pulling in has left.
pub proof fn clear_row_is_left(timetables: [Timetable], snows: [Snow], row: Row) {
  require timetables.size == 113 and snows.size == 113
  require every tick in 1..113 {
    (before, now) = (timetables[tick - 1], timetables[tick])
    now.keeps_running(before, row)
      and if before.is_waiting(row) { now.leaves_if_clear(snows[tick], row) }
  }

  require timetables[0].trains[row]?.stage is some(:arriving(_))
  require every snow in snows { is_clear(snow, row) }
  claim any timetable in timetables { timetable.trains[row]?.stage == :leaving(0) }

  if timetables[0].trains[row]?.stage is some(:arriving(ticks)) {
    to_go = max(110 - ticks, 0)
    pulls_in(timetables, row, ticks, to_go)

    // It waits for one tick, and leaves at the next.
    prove timetables[to_go + 1].is_waiting(row)
      and timetables[to_go + 2].trains[row]?.stage == :leaving(0)
  }
}

proof fn pulls_in(timetables: [Timetable], row: Row, start: Int, ticks: Int) {
  require 0 <= ticks < timetables.size and ticks <= max(110 - start, 0)
  require every tick in 1..timetables.size {
    timetables[tick].keeps_running(timetables[tick - 1], row)
  }

  require timetables[0].trains[row]?.stage is some(:arriving(first)) and first == start
  claim timetables[ticks].trains[row]?.stage is some(:arriving(now)) and now == start + ticks

  if ticks > 0 { pulls_in(timetables, row, start, ticks - 1) }
}

// Moves every train on by a tick, and returns what happened on each row. If the night train has
// gone, `is_booked` says whether its evening is run again.
pub fn Timetable.step(edit self, snow: Snow, is_booked: Bool = false) -> List<Change?> {
  claim result.size == row_count
  claim every row in 0..row_count {
    (result[row] == :departed) == ((old self).is_waiting(row) and is_clear(snow, row))
  }

  claim every row in 0..row_count { @keeps_running(old self, row) }
  claim every row in 0..row_count { @is_timed_by(old self, snow, row) }
  claim every row in 0..row_count {
    if (old self).is_waiting(row) { @leaves_if_clear(snow, row) }
  }

  claim @is_charged_by(old self, snow, is_booked)
  claim @takes_trains_in_turn(old self, is_booked)
  claim @is_starting_over() == (is_booked and (old self).has_night_train_gone())
  claim any train in @trains { train is not none }

  was_night = @is_night()
  var changes = List<Change?>()
  for row in 0..row_count {
    invariant @evening.charges == (old @evening).charges + (old self).due_above(snow, row)
    invariant @next_number
      == min(old @next_number + (old self).vacant_above(row), (old self).first_number() + 18)
    invariant every done in 0..row { @keeps_running(old self, done) }
    invariant every later in row..row_count { @trains[later] == (old @trains)[later] }

    changes.push(@step_row(row, snow))
  }

  if @trains.all(train => train is none) {
    if was_night { @begin_evening(is_booked) } else { @begin_night() }
  }

  changes
}

fn Timetable.begin_night(edit self) {
  proved require every train in @trains { train is none }

  @trains[night_row] = Train.arriving(services.night_train(@evening.day))
}

fn Timetable.begin_evening(edit self, is_retry: Bool) {
  proved require @have_come() == 18

  @evening = Evening { day: if is_retry { @evening.day } else { @evening.day.next() }, is_retry }
  if is_retry { @next_number -= trains_an_evening }
  for row in 0..row_count {
    @trains[row] = Train.arriving(services.numbered(@next_number + row))
  }

  @next_number += row_count
}

// Once a row's train has gone, the evening's next one pulls in, if there is one.
fn Timetable.step_row(edit self, row: Row, snow: Snow) -> Change? {
  spec was_waiting = (old self).is_waiting(row)

  claim (result == :departed) == (was_waiting and is_clear(snow, row))
  claim if was_waiting { @leaves_if_clear(snow, row) }
  claim @keeps_running(old self, row)
  claim @is_timed_by(old self, snow, row)
  claim @trains[row]?.stage != :arriving(0)

  claim @evening.charges == (old @evening).charges + (old self).due_on(snow, row)
  claim @evening.day == (old @evening).day and @evening.is_retry == (old @evening).is_retry
  claim if (old @trains)[row]?.stage == :gone and (old self).have_come() == 18 {
    @trains[row] is none
  }

  claim if (old @trains)[row]?.stage == :gone and (old self).have_come() < 18 {
    @has_numbered(row, old @next_number) and @next_number == old @next_number + 1
  } else {
    @next_number == old @next_number
  }

  claim every other in 0..row_count { other == row or @trains[other] == (old @trains)[other] }

  var train = try @trains[row]
  if train.stage is :gone {
    if @next_number % trains_an_evening == 0 {
      @trains[row] = none
      return none
    }

    train = Train.arriving(services.numbered(@next_number))
    @next_number += 1
  }

  change = train.step(snow.load_on(row))
  if change == :departed and not train.service.is_night_train {
    @evening.charges.push(Charge { destination: train.service.destination, minutes: train.cost })
  }

  @trains[row] = train
  change
}
