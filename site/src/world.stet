// Everything that happens inside the board, tick by tick, and the picture that it makes.
import ./dice { Dice }
import ./falling
import ./paint_rows
import ./paint_snow
import ./picture { Picture }
import ./snow { Snow }
import ./timetable { Timetable }
import ./weather { Weather }

pub const ticks_a_second = 30

pub type World {
  pub readonly timetable: Timetable = Timetable(),
  snow: Snow = Snow(),
  dice: Dice,
  tick: Int = 0,
}

pub fn World.new(seed: u32) -> World { World { dice: Dice(seed) } }

pub fn World.step(edit self) {
  @tick += 1
  weather = Weather.at(@tick)
  weather.let_snow_in(edit @snow, edit @dice)
  falling.step(edit @snow, weather, edit @dice)
}

pub fn World.picture(self) -> Picture {
  var picture = paint_rows.empty_board()
  for row, train in @timetable.trains { paint_rows.paint_train(edit picture, train, row) }
  paint_snow.paint(edit picture, @snow)
  picture
}
