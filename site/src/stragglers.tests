import shading { Vec2 }
import ./helpers { heap, put, tile }
import ./snow { Flight }

fn pointed_out(flakes: Int, tick: Int) -> Picture {
  var snow = Snow(), picture = Picture.filled(palette.blank)
  heap(edit snow, 60, flakes, 34, 1)
  point_out(edit picture, snow, 1, tick)
  picture
}

test "a last flake blinks and is counted, but a drift isn't" {
  expect pointed_out(1, 0).at(tile(60, 32)) == palette.ice
  expect pointed_out(1, blink_ticks).at(tile(60, 32)) == palette.blank
  expect pointed_out(1, blink_ticks).at(tile(count_left, 38)) == palette.ice
  expect tally(1, 1).map(label => label.text) == ["1", "FLAKE"]
  expect not pointed_out(26, 0).faces.has(palette.ice)
}

// These keep the drawn snow near the limit of 25, the last 40 columns and the ends of the row.
type OnName = Int where 20 <= it <= 27
type NearDelay = Int where 174 <= it < 178
type BelowTop = Int where -1 <= it <= 17
data Flake { x: NearDelay, below_top: BelowTop, is_lying: Bool }

test "all of a row's flakes are pointed out exactly when at most 25 lie left of column 176" (
  row: Row,
  on_name: OnName,
  has_snowy_delay: Bool,
  others: List<Flake>,
) {
  var snow = Snow()
  heap(edit snow, 50, on_name, board.letter_top(row), 1)
  if has_snowy_delay { heap(edit snow, 200, 16, board.letter_top(row), 3) }
  for flake in others {
    spot = tile(flake.x, board.row_top(row) + flake.below_top)
    put(
      edit snow,
      spot,
      if flake.is_lying { :lying(1) } else { :flying(Flight { velocity: Vec2.zero() }) },
    )
  }

  lying = snow.tiles_where(cell => cell.is_lying()).filter(spot => board.row_at(spot.y) == row)
  var count = Picture.filled(palette.blank)
  var lit = copy count, unlit = copy count
  point_out(edit lit, snow, row, 0)
  point_out(edit unlit, snow, row, blink_ticks)
  if lying.count(spot => spot.x < 176) <= 25 {
    for label in tally(lying.size, row) { count.write(label, palette.ice) }
    expect lying.all(spot => lit.at(tile(spot.x, spot.y - 1)) == palette.ice)
  } else {
    expect lit == unlit
  }

  expect unlit == count
}
