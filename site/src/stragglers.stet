// The last few flakes on a row are easy to miss, so the board counts them and blinks at them.
import ./board { Row }
import ./font { Label }
import ./palette
import ./picture { Picture }
import ./snow { Snow }

const most_to_point_out = 25
const count_left = 165
const blink_ticks = 10

pub fn point_out(edit picture: Picture, snow: Snow, row: Row, tick: Int) {
  load = snow.load_on(row)
  if load > most_to_point_out { return }
  for label in tally(load, row) { picture.write(label, palette.ice) }

  if tick / blink_ticks % 2 == 1 { return }
  for flake in snow.tiles_where(cell => cell.is_lying()) {
    if board.row_at(flake.y) != row { continue }
    for (right, down) in [(-1, 0), (1, 0), (0, -1), (0, 1)] {
      if flake.shifted(right, down) is some(tile) { picture.set(tile, palette.ice) }
    }
  }
}

fn tally(load: Size, row: Row) -> List<Label> {
  count = Label { text: "{load}", font: :small, left: count_left, top: board.letter_top(row) - 2 }
  [count, Label { ..count, text: if load == 1 { "FLAKE" } else { "FLAKES" }, top: count.top + 6 }]
}
