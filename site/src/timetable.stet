// The trains on the board, one to a row, each held to the snow that lies on that row.
import ./board { Row, columns, row_count }
import ./services
import ./snow { Snow }
import ./train { Change, Stage, Train }

pub type Timetable { pub readonly trains: List<Train>, next_number: Int = row_count }
  where trains.size == row_count

pub fn Timetable.new() -> Timetable {
  Timetable { trains: List.filled_by(row_count, row => Train.waiting(services.numbered(row))) }
}

pub fn Timetable.latest_row(self) -> Row {
  var latest: Row = 0
  for row in 1..row_count {
    if @trains[row].delay > @trains[latest].delay { latest = row }
  }

  latest
}

// This looks at each tile, so that it shares no mistake with the count that the code goes by.
spec fn is_clear(snow: Snow, row: Row) -> Bool {
  every i in board.row_top(row) * columns..board.row_end(row) * columns {
    snow.cells[i] is not :lying(_)
  }
}

// Moves one row on by a tick. Once its train has gone, the next one pulls in.
pub fn Timetable.step_row(edit self, row: Row, snow: Snow) -> Change? {
  spec was_waiting = old @trains[row].stage is :waiting

  claim (result == :departed) == (was_waiting and is_clear(snow, row))
  claim if was_waiting {
    @trains[row].stage == (if is_clear(snow, row) { Stage.leaving(0) } else { Stage.waiting })
  }

  claim every other in 0..row_count { other == row or @trains[other] == (old @trains)[other] }

  if @trains[row].stage is :gone {
    @trains[row] = Train.arriving(services.numbered(@next_number))
    @next_number += 1
  }

  @trains[row].step(snow.load_on(row))
}
