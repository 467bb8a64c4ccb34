import ./helpers { heap, put, tile }

const still = Flight { velocity: Vec2.zero() }

test "a tile has room for one flake" {
  var snow = Snow()
  snow.enter(7, still)
  snow.enter(7, still)
  expect snow.entered == 1 and snow.has_flake(tile(7, 0))
}

test "only a flake that's there is counted as spilled" {
  var snow = Snow()
  put(edit snow, tile(0, 40), :flying(still))
  snow.spill(Tile { x: 0, y: 40 })
  snow.spill(Tile { x: 0, y: 40 })
  expect snow.spilled == 1
}

test "a row's load is what lies in its own lines" {
  var snow = Snow()
  heap(edit snow, 0, 5, board.row_end(1) + 1, 3)
  put(edit snow, tile(50, board.letter_top(1)), :flying(still))
  expect (snow.load_on(0), snow.load_on(1), snow.load_on(2)) == (0, 10, 5)
}
