fn stitches_around(center: Vec2) -> List<(Tile, Stitch)> {
  var stitches = List<(Tile, Stitch)>()
  each_stitch(center, (tile, stitch) => stitches.push((tile, stitch)))
  stitches
}

test "the mitten is whole in the very middle of the board" {
  expect stitches_around(vec2(107.5, 60.5)).size == 173
}
