// Everything that happens inside the board, tick by tick, and the picture that it makes.
import ./paint_rows
import ./picture { Picture }
import ./timetable { Timetable }

pub const ticks_a_second = 30

pub type World { pub readonly timetable: Timetable = Timetable(), tick: Int = 0 }

pub fn World.new() -> World { World {} }

pub fn World.step(edit self) { @tick += 1 }

pub fn World.picture(self) -> Picture {
  var picture = paint_rows.empty_board()
  for row, train in @timetable.trains { paint_rows.paint_train(edit picture, train, row) }
  picture
}
