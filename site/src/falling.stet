// Moves the flakes that are in the air, from tile to tile.
import shading { Vec2, abs, vec2 }
import ./board { Tile, tile_count }
import ./dice { Dice }
import ./drifts
import ./inland { flakes_in, flakes_inland }
import ./ledges { Ledges }
import ./snow { Cell, Flight, Snow }
import ./weather { Weather }

// At each tick, a flake's velocity goes this share of the way to that of the air.
const drag: F32 = 0.075

// This is a little more than the hardest fling earns in a tick.
const most_moves = 8

pub fn step(edit snow: Snow, ledges: Ledges, weather: Weather, edit dice: Dice) {
  claim snow.carries_on_from(old snow)
  claim snow.has_drifts_of(old snow)
  claim fly.calls.size <= (old snow).cells.count(cell => cell is :flying(_))

  // Only a flake that's near an edge can go over it.
  claim flakes_in(snow.cells) >= flakes_inland(old snow)

  // They're listed first so that none moves twice, and the lowest go first to make room.
  flying = snow.tiles_where(cell => cell is :flying(_))
  for at, tile in reverse flying {
    invariant flakes_in(snow.cells)
      >= flakes_inland(old snow) + inland.near_edges(old snow, index_or_end(flying, at))

    proof inland.more_tiles_hold_more(old snow, tile.index() + 1, index_or_end(flying, at + 1))
    :flying(flight) = snow.at(tile) else continue
    air = vec2(weather.wind_at(tile) + dice.between(-0.5, 0.5), flight.weight)
    velocity = flight.velocity.mix(air, drag)
    fly(
      edit snow,
      ledges,
      tile,
      Flight { ..flight, velocity, progress: flight.progress + velocity },
      edit dice,
    )
  }
}

spec fn index_or_end(tiles: [Tile], at: Int) -> Int {
  if tiles.get(at) is some(tile) { Int(tile.index()) } else { tile_count }
}

// Takes a flake as many tiles on as its progress has earned.
fn fly(edit snow: Snow, ledges: Ledges, start: Tile, take flight: Flight, edit dice: Dice) {
  // However fast it's going, it moves eight times at most, and may then roll three tiles.
  claim Snow.swap.calls.size <= 11
  claim if old flight.lands_from >= board.lines { drifts.try_to_land never called }
  claim old snow.spilled <= snow.spilled <= old snow.spilled + 1
  claim if inland.has(start.index()) { snow.spilled == old snow.spilled }
  claim snow.entered == old snow.entered
  claim if not (old snow).is_lying(start) { snow.has_drifts_of(old snow) }

  var tile = start
  for moves in 0..most_moves {
    invariant Snow.swap.calls.size <= moves
    invariant (old snow).is_lying(start)
      or (snow.has_drifts_of(old snow) and not snow.is_lying(tile))
    invariant start.x - moves <= tile.x <= start.x + moves
    invariant start.y - moves <= tile.y <= max(start.y, board.footer_top) + moves

    (right, down) = next_step(flight.progress) else break
    flight.progress -= vec2(F32(right), F32(down))
    ahead = tile.shifted(right, down) else return snow.spill(tile)
    can_land = down > 0 and tile.y >= flight.lands_from
    if can_land and drifts.try_to_land(edit snow, ledges, tile, flight, edit dice) { return }

    next = if down > 0 and not can_land { past_drift(snow, ahead) } else { ahead }
    if snow.has_flake(next)
        and not (down > 0 and next == ahead and overtakes(flight, snow.at(next))) {
      // Flakes that meet glance off each other, which is what makes a fall billow.
      flight.velocity.x += dice.between(-0.3, 0.3)
    } else {
      snow.swap(tile, next)
      tile = next
    }
  }

  snow.change(tile, :flying(flight))
}

// Outbound snow has a train to beat, so it changes places with any other that's falling in its way.
fn overtakes(flight: Flight, ahead: Cell) -> Bool {
  flight.kind is :outbound and ahead is :flying(other) and other.kind is not :outbound
}

// A flake that's passing a drift is lost against it, and comes out underneath. There are no drifts
// below the last row.
fn past_drift(snow: Snow, top: Tile) -> Tile {
  var tile = top
  while snow.is_lying(tile) and tile.y < board.footer_top { tile.y += 1 }
  tile
}

// Which neighbor a flake has got more than halfway to, if any.
fn next_step(progress: Vec2) -> (Int, Int)? {
  if max(abs(progress.x), abs(progress.y)) <= 0.5 { return none }
  if abs(progress.x) > abs(progress.y) {
    return (if progress.x > 0 { 1 } else { -1 }, 0)
  }

  (0, if progress.y > 0 { 1 } else { -1 })
}
