import ./helpers { heap, ledges_under, tile }

const letters = "HHHHHHHHHHHHHH"
const width = 97

// Shakes a drift on the second row from end to end, and returns how many flakes still lie there.
fn left_after_clatter(depth: Int, sag: Int = 0) -> Int {
  var snow = Snow(), slides = Slides(), dice = Dice(1)
  ledges = ledges_under(letters, 50, board.letter_top(1))
  heap(edit snow, 50, width, board.letter_top(1) + sag, depth + sag)
  for x in 0..board.columns { slides.shake(snow, 1, x, edit dice) }
  for _ in 0..80 { _ = slides.step(edit snow, ledges, edit dice) }
  snow.load_on(1)
}

test "a clatter brings down a deep drift, sifts a thin one, and leaves the frozen layer" {
  expect width <= left_after_clatter(8) < width * 3
  expect width * 2 < left_after_clatter(3) < width * 3
  expect left_after_clatter(1) == width
}

test "loose snow can't land again on the row that it came from" (seed: u32) {
  var snow = Snow(), dice = Dice(seed)
  heap(edit snow, 50, 1, board.letter_top(1), 1)
  flake = tile(50, board.letter_top(1) - 1)
  throw(edit snow, flake, Vec2.zero(), edit dice)
  expect snow.at(flake) is :flying(flight) and flight.lands_from >= board.row_top(2)
}

test "a clatter clears the letters' faces, even under the frozen layer" {
  expect left_after_clatter(1, sag: 4) < width * 5 / 2
}

test "the dice spare about five columns in six" {
  var dice = Dice(each(1, 2, 3)), spared = 0
  for _ in 0..10_000 { spared += Int(is_spared(0, 0, edit dice)) }
  expect 8250 < spared < 8550
}
