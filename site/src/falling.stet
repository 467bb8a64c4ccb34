// Moves the flakes that are in the air, from tile to tile.
import shading { Vec2, abs, vec2 }
import ./board { Tile }
import ./dice { Dice }
import ./snow { Flight, Snow }
import ./weather { Weather }

// At each tick, a flake's velocity goes this share of the way to that of the air.
const drag: F32 = 0.075

pub fn step(edit snow: Snow, weather: Weather, edit dice: Dice) {
  // They're listed first so that none moves twice, and the lowest go first to make room for the
  // rest.
  for tile in reverse snow.tiles_where(cell => cell is :flying(_)) {
    fly(edit snow, tile, weather, edit dice)
  }
}

fn fly(edit snow: Snow, start: Tile, weather: Weather, edit dice: Dice) {
  :flying(before) = snow.at(start) else return
  var flight = before, tile = start
  air = vec2(weather.wind_at(tile) + dice.between(-0.5, 0.5), flight.weight)
  flight.velocity = flight.velocity.mix(air, drag)
  flight.progress += flight.velocity

  while next_step(flight.progress) is some((right, down)) {
    flight.progress -= vec2(F32(right), F32(down))
    ahead = tile.shifted(right, down) else return snow.spill(tile)
    if snow.has_flake(ahead) {
      // Flakes that meet glance off each other, which is what makes a fall billow.
      flight.velocity.x += dice.between(-0.3, 0.3)
    } else {
      snow.swap(tile, ahead)
      tile = ahead
    }
  }

  snow.change(tile, :flying(flight))
}

// Which neighbor a flake has got more than halfway to, if any.
fn next_step(progress: Vec2) -> (Int, Int)? {
  if max(abs(progress.x), abs(progress.y)) <= 0.5 { return none }
  if abs(progress.x) > abs(progress.y) {
    return (if progress.x > 0 { 1 } else { -1 }, 0)
  }

  (0, if progress.y > 0 { 1 } else { -1 })
}
