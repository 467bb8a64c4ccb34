import ./helpers { put, tile }

fn blow(edit snow: Snow, weather: Weather, ticks: Int) {
  var dice = Dice(1)
  for _ in 0..ticks { step(edit snow, Ledges(), weather, edit dice) }
}

fn flakes(snow: Snow) -> List<Tile> { snow.tiles_where(cell => cell.has_flake()) }

test "a flake sinks at its own speed, and goes with the wind" {
  var snow = Snow()
  put(edit snow, tile(100, 10), :flying(Flight { velocity: vec2(-0.6, 0.5), weight: 0.5 }))
  blow(edit snow, Weather { wind: -0.6 }, 40)
  expect flakes(snow) is [flake] and flake.y == 30 and 68 < flake.x < 84
}

test "a flake that's thrown at an edge goes over it" {
  (start, velocity) =
    each((tile(3, 50), vec2(-2, 0)), (tile(212, 50), vec2(2, 0)), (tile(100, 118), vec2(0, 2)))
  var snow = Snow()
  put(edit snow, start, :flying(Flight { velocity }))
  blow(edit snow, Weather {}, 1)
  expect snow.spilled == 0
  blow(edit snow, Weather {}, 2)
  expect snow.spilled == 1 and flakes(snow).is_empty()
}

test "however hard a flake is thrown, it can't get from inland to beyond an edge in a tick" {
  (start, velocity, end) = each(
    (tile(8, 50), vec2(-900, 0), tile(0, 50)),
    (tile(207, 50), vec2(900, 0), tile(215, 50)),
    (tile(100, 8), vec2(0, -900), tile(100, 0)),
    (tile(100, 113), vec2(0, 900), tile(100, 121)),
  )
  var snow = Snow()
  put(edit snow, start, :flying(Flight { velocity }))
  blow(edit snow, Weather {}, 1)
  expect flakes(snow) == [end]
  blow(edit snow, Weather {}, 1)
  expect snow.spilled == 1
}
