import ./falling
import ./helpers { heap, ledges_under, put, tile }
import ./weather { Weather }

fn lying_tiles(snow: Snow) -> List<Tile> { snow.tiles_where(cell => cell.is_lying()) }

fn drop_on(edit snow: Snow, ledges: Ledges, flakes: Int, lands_from: Int) {
  var dice = Dice(1)
  for tick in 0..flakes + 60 {
    flight = Flight { velocity: vec2(0, 0.7), lands_from }
    if tick < flakes {
      put(edit snow, tile(55 + dice.below(16), 25), :flying(flight))
    }

    falling.step(edit snow, ledges, Weather {}, edit dice)
    hold_or_drop(edit snow, ledges)
  }
}

test "a little snow lies on top of the letters" {
  var snow = Snow()
  drop_on(edit snow, ledges_under("HHHH", 50, 40), 6, lands_from: 0)
  expect lying_tiles(snow).size == 6 and lying_tiles(snow).all(flake => flake.y is 38 | 39)
}

test "a lot of snow heaps up, and sags over their faces" {
  var snow = Snow()
  drop_on(edit snow, ledges_under("HHHH", 50, 40), 250, lands_from: 0)
  expect lying_tiles(snow).any(flake => flake.y < 35)
    and lying_tiles(snow).any(flake => flake.y > 41)
}

test "a sagging drift leaves alone a flake that's flying underneath it" {
  var snow = Snow(), dice = Dice(u32(each(0..10)))
  flight = Flight { velocity: vec2(0, 0.7) }
  heap(edit snow, 50, 13, 40, 6)
  put(edit snow, tile(55, 40), :flying(flight))
  put(edit snow, tile(55, 33), :flying(flight))
  expect try_to_land(edit snow, ledges_under("HH", 50, 40), tile(55, 33), flight, edit dice)
  expect snow.tiles_where(cell => cell is :flying(_)) == [tile(55, 40)]
}

test "snow that's bound for a lower row passes both the letters and their drift" {
  var snow = Snow()
  heap(edit snow, 50, 27, 40, 3)
  drop_on(edit snow, ledges_under("HHHH", 50, 40), 10, lands_from: 60)
  expect lying_tiles(snow).size == 81
  expect snow.tiles_where(cell => cell is :flying(_)).count(flake => flake.y > 49) == 10
}

test "a cornice reaches seven tiles, and falls when its letter goes" {
  var snow = Snow()
  heap(edit snow, 49, 30, 40, 2)
  for _ in 0..30 { hold_or_drop(edit snow, ledges_under("H", 50, 40)) }
  expect lying_tiles(snow).map(flake => flake.x).max() == 56 + 7

  for _ in 0..30 { hold_or_drop(edit snow, Ledges()) }
  expect lying_tiles(snow).is_empty()
}

test "snow doesn't hang from a letter's foot into the row below" {
  var snow = Snow()
  heap(edit snow, 50, 6, board.row_end(1) + 1, 4)
  for _ in 0..30 {
    hold_or_drop(edit snow, ledges_under("L", 50, board.letter_top(1)))
  }

  expect snow.load_on(1) == 18 and snow.load_on(2) == 0
}
