fn dots_of(label: Label) -> List<(Int, Int)> {
  var dots = List<(Int, Int)>()
  label.each_tile(tile => dots.push((tile.x, tile.y)))
  dots
}

test "letters are set a tile apart, and cut off at the edge" {
  label = Label { text: ". :", font: :small, left: 10, top: 20 }
  expect dots_of(label) == [(10, 24), (15, 21), (15, 23)] and label.right() == 16
  expect dots_of(Label { ..label, left: -1 }) == [(4, 21), (4, 23)]
}

test "both fonts have every letter and digit, at their full height" {
  font = each(Font.all)
  for character in "ABCDEFGHIJKLMNOPQRSTUVWXYZ0123456789".bytes {
    heights = font.glyph(character).dots.map(dot => dot.1)
    expect heights.min() == 0 and heights.max() == font.height - 1
  }
}
