// Paints the board's headings and its trains.
import ./board { Row, row_count }
import ./face { Face }
import ./font { Label }
import ./lettering
import ./palette
import ./picture { Picture }
import ./train { Train }

const heading_top = 2

pub fn empty_board() -> Picture {
  var picture = Picture.filled(palette.blank)
  for row in 0..row_count {
    picture.fill_lines(board.letter_top(row), board.row_end(row), palette.strip)
  }

  headings = [
    Label { text: "EXPECTED", font: :small, left: lettering.margin, top: heading_top },
    Label { text: "DEPARTURES", font: :small, left: lettering.name_left, top: heading_top },
    lettering.flush_right("MINS LATE", :small, heading_top),
  ]
  for heading in headings { picture.write(heading, palette.heading) }
  picture
}

pub fn paint_train(edit picture: Picture, train: Train, row: Row) {
  is_leaving = train.stage is :leaving(_) | :gone
  ink = if is_leaving { palette.green } else { palette.amber }
  picture.write(lettering.time(train, row), ink)
  picture.write(lettering.name(train, row), palette.amber)
  if not is_leaving {
    picture.write(lettering.delay(train, row), delay_ink(train.delay))
  }
}

table delay_ink(minutes: Size) -> Face {
  0..=29  => palette.amber
  30..=59 => palette.orange
  else    => palette.red
}
