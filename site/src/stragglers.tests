import ./helpers { heap, tile }

fn pointed_out(flakes: Int, tick: Int) -> Picture {
  var snow = Snow(), picture = Picture.filled(palette.blank)
  heap(edit snow, 60, flakes, 34, 1)
  point_out(edit picture, snow, 1, tick)
  picture
}

test "a last flake blinks and is counted, but a drift isn't" {
  expect pointed_out(1, 0).at(tile(60, 32)) == palette.ice
  expect pointed_out(1, blink_ticks).at(tile(60, 32)) == palette.blank
  expect pointed_out(1, blink_ticks).at(tile(count_left, 38)) == palette.ice
  expect tally(1, 1).map(label => label.text) == ["1", "FLAKE"]
  expect not pointed_out(26, 0).faces.has(palette.ice)
}
