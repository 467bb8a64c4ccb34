// What the board shows, as a picture and in words.
part of world

pub fn World.picture(self) -> Picture {
  var picture = paint_rows.empty_board(@timetable.evening.header())
  for row in 0..row_count {
    train = @timetable.trains[row] else continue
    paint_rows.paint_train(edit picture, train, row, @ledges)
  }

  paint_rows.paint_report(edit picture, @report(), @ledges)
  paint_snow.paint(edit picture, @snow)
  @powder.paint(edit picture, @tick)
  for row in 0..row_count {
    if @timetable.is_waiting(row) { stragglers.point_out(edit picture, @snow, row, @tick) }
  }

  for stray in @strays { stray.paint(edit picture) }
  @announcer.paint(edit picture)
  @porters_mitten.paint(edit picture, palette.green_wool)
  @mitten.paint(edit picture, palette.red_wool)
  picture
}

// A blank row is left out.
pub fn World.rows_in_words(self) -> List<Text> {
  @report() + @timetable.trains.filter_map(train => train.map(lettering.in_words))
}
