// Moves the flakes that are in the air, from tile to tile.
import shading { Vec2, abs, vec2 }
import ./board { Tile }
import ./dice { Dice }
import ./drifts
import ./ledges { Ledges }
import ./snow { Flight, Snow }
import ./weather { Weather }

// At each tick, a flake's velocity goes this share of the way to that of the air.
const drag: F32 = 0.075

pub fn step(edit snow: Snow, ledges: Ledges, weather: Weather, edit dice: Dice) {
  // They're listed first so that none moves twice, and the lowest go first to make room.
  for tile in reverse snow.tiles_where(cell => cell is :flying(_)) {
    :flying(flight) = snow.at(tile) else continue
    air = vec2(weather.wind_at(tile) + dice.between(-0.5, 0.5), flight.weight)
    velocity = flight.velocity.mix(air, drag)
    fly(
      edit snow,
      ledges,
      tile,
      Flight { ..flight, velocity, progress: flight.progress + velocity },
      edit dice,
    )
  }
}

// Takes a flake as many tiles on as its progress has earned.
fn fly(edit snow: Snow, ledges: Ledges, start: Tile, take flight: Flight, edit dice: Dice) {
  var tile = start
  while next_step(flight.progress) is some((right, down)) {
    flight.progress -= vec2(F32(right), F32(down))
    ahead = tile.shifted(right, down) else return snow.spill(tile)
    can_land = down > 0 and tile.y >= flight.lands_from
    if can_land and drifts.try_to_land(edit snow, ledges, tile, flight, edit dice) { return }

    next = if down > 0 and not can_land { past_drift(snow, ahead) } else { ahead }
    if snow.has_flake(next) {
      // Flakes that meet glance off each other, which is what makes a fall billow.
      flight.velocity.x += dice.between(-0.3, 0.3)
    } else {
      snow.swap(tile, next)
      tile = next
    }
  }

  snow.change(tile, :flying(flight))
}

// A flake that's passing a drift is lost against it, and comes out underneath.
fn past_drift(snow: Snow, top: Tile) -> Tile {
  var tile = top
  while snow.is_lying(tile) and tile.shifted(0, 1) is some(below) { tile = below }
  tile
}

// Which neighbor a flake has got more than halfway to, if any.
fn next_step(progress: Vec2) -> (Int, Int)? {
  if max(abs(progress.x), abs(progress.y)) <= 0.5 { return none }
  if abs(progress.x) > abs(progress.y) {
    return (if progress.x > 0 { 1 } else { -1 }, 0)
  }

  (0, if progress.y > 0 { 1 } else { -1 })
}
