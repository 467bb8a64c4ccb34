// The last few flakes on a row are easy to miss, so the board counts them and blinks at them.
import ./board { Row, Tile, columns }
import ./font { Label }
import ./palette
import ./picture { Picture }
import ./snow { Snow }

// A row looks swept once no more than this many flakes lie on it, apart from those in its last
// columns, where the delay is.
const most_on_swept_row = 25
const delay_columns = 40

const count_left = 165
const blink_ticks = 10

pub fn point_out(edit picture: Picture, snow: Snow, row: Row, tick: Int) {
  flakes = lying_on(snow, row)
  if flakes.count(flake => flake.x < columns - delay_columns) > most_on_swept_row { return }
  for label in tally(flakes.size, row) { picture.write(label, palette.ice) }

  if tick / blink_ticks % 2 == 1 { return }
  for flake in flakes {
    for (right, down) in [(-1, 0), (1, 0), (0, -1), (0, 1)] {
      if flake.shifted(right, down) is some(tile) { picture.set(tile, palette.ice) }
    }
  }
}

fn lying_on(snow: Snow, row: Row) -> List<Tile> {
  var flakes = List<Tile>()
  for y in board.row_top(row)..board.row_end(row) {
    for x in 0..columns {
      if snow.is_lying(Tile { x, y }) { flakes.push(Tile { x, y }) }
    }
  }

  flakes
}

fn tally(load: Size, row: Row) -> List<Label> {
  count = Label { text: "{load}", font: :small, left: count_left, top: board.letter_top(row) - 2 }
  [count, Label { ..count, text: if load == 1 { "FLAKE" } else { "FLAKES" }, top: count.top + 6 }]
}
