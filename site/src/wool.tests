fn stitches_around(center: Vec2) -> List<(Tile, Stitch)> {
  var stitches = List<(Tile, Stitch)>()
  each_stitch(center, (tile, stitch) => stitches.push((tile, stitch)))
  stitches
}

test "the mitten is whole in the very middle of the board" {
  expect stitches_around(vec2(107.5, 60.5)).size == 173
}

test "wherever the hand is, the mitten is the same shape, around the nearest tile" (
  column: u8,
  line: u8,
) {
  (x, y) = (Int(column) - 12, Int(line) / 2 - 3)
  nudge = F32(each(-0.25, 0.0, 0.25, 0.5))
  moved = stitches_around(vec2(100, 60))
    .filter_map(((tile, stitch)) => (try tile.shifted(x - 100, y - 60), stitch))
  expect stitches_around(vec2(F32(x), F32(y)) + nudge) == moved
}
