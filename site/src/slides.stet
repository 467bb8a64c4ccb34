// Avalanches. A clatter sifts a little snow off a thin drift, and cracks a deep one. A crack runs
// on through the snow, and what it loosens drops past its own row onto the ones below.
import shading { Vec2, vec2 }
import ./board { Row, Tile }
import ./dice { Dice }
import ./ledges { Ledges }
import ./snow { Flight, Snow }

// A drift that's no deeper than this is too light to crack.
const safe_depth = 5

// `reach` is about how many more tiles the crack can run.
data Crack { tile: Tile, reach: F32 }

pub type Slides { cracks: List<Crack> = [] }

pub fn Slides.new() -> Slides { Slides {} }

pub fn Slides.crack(edit self, tile: Tile, reach: F32) { @cracks.push(Crack { tile, reach }) }

pub spec fn Slides.has_crack_at(self, tile: Tile) -> Bool {
  any crack in @cracks { crack.tile == tile }
}

// There's a crack at this tile, or above it in the same row.
pub spec fn Slides.has_crack_over(self, tile: Tile, row: Row) -> Bool {
  any crack in @cracks {
    crack.tile.x == tile.x and board.row_top(row) <= crack.tile.y <= tile.y
  }
}

pub spec fn Slides.has_cracks_of(self, before: Slides) -> Bool {
  every crack in before.cracks { @has_crack_at(crack.tile) }
}

pub spec fn is_in_row(tile: Tile, row: Row) -> Bool {
  board.row_top(row) <= tile.y < board.row_end(row)
}

// The highest flake that lies in a column of a row.
pub spec fn is_surface(snow: Snow, row: Row, tile: Tile) -> Bool {
  is_in_row(tile, row)
    and snow.is_lying(tile)
    and every y in board.row_top(row)..tile.y { not snow.is_lying(Tile { ..tile, y }) }
}

// Shakes one column of a row, as a clatter passes it.
pub fn Slides.shake(edit self, snow: Snow, row: Row, x: Int, edit dice: Dice) {
  // The top flake cracks, unless a throw of the dice spares it.
  claim is_spared(row, x) returned true or every tile: Tile {
    if tile.x == x and is_surface(snow, row, tile) { @has_crack_at(tile) }
  }

  claim is_spared(row, x) returned true or every tile: Tile {
    if tile.x == x and is_in_row(tile, row) and snow.is_lying(tile) { @has_crack_over(tile, row) }
  }

  claim @has_cracks_of(old self)

  var stack = List<Tile>()
  for y in board.row_top(row)..board.row_end(row) {
    tile = Tile.at(x, y) else return
    if not snow.is_lying(tile) { continue }
    stack.push(tile)

    // Little can stay on the face of a letter while it riffles.
    if y > board.letter_top(row) and dice.chance(0.9) { @crack(tile, 0) }
  }

  surface = stack.first() else return
  if dice.chance(F32(stack.size - safe_depth) * 0.02) {
    @crack(surface, dice.between(4, 10) * F32(stack.size))
  } else if not is_spared(row, x, edit dice) {
    @crack(surface, 0)
  }
}

// The column is only passed so that a claim can say which one was spared.
fn is_spared(_row: Row, _x: Int, edit dice: Dice) -> Bool {
  claim if result { Dice.chance(probability: 0.16) returned false }

  not dice.chance(0.16)
}

// It's in the air, and can't land again until it has dropped below its row.
pub spec fn is_bound_below(snow: Snow, tile: Tile) -> Bool {
  snow.at(tile) is :flying(flight)
    and flight.kind is :powder
    and if board.row_at(tile.y) is some(row) { flight.lands_from >= board.row_end(row) }
}

// Runs each crack on by a tile, and returns the tiles whose snow came loose.
pub fn Slides.step(edit self, edit snow: Snow, ledges: Ledges, edit dice: Dice) -> List<Tile> {
  claim snow.has_flakes_of(old snow)

  // A cracked flake comes loose unless it's frozen on, and no other is touched.
  claim every tile: Tile {
    if (old self).has_crack_at(tile)
        and (old snow).is_lying(tile)
        and not is_frozen_on(ledges, tile) {
      is_bound_below(snow, tile)
    } else {
      identical(snow.at(tile), (old snow).at(tile))
    }
  }

  var loosened = List<Tile>()
  for crack in replace(edit @cracks, []) {
    if not snow.is_lying(crack.tile) or is_frozen_on(ledges, crack.tile) { continue }
    loosen(edit snow, crack.tile, edit dice)
    loosened.push(crack.tile)
    if crack.reach > 0 { @spread(crack, edit dice) }
  }

  loosened
}

fn Slides.spread(edit self, crack: Crack, edit dice: Dice) {
  for (right, down) in [(-1, 0), (1, 0), (0, -1), (0, 1), (-1, -1), (1, -1), (-1, 1), (1, 1)] {
    if crack.tile.shifted(right, down) is some(neighbor) {
      @crack(neighbor, crack.reach - dice.between(0.5, 1.5))
    }
  }
}

// The layer that touches the top of a letter can't be shaken off. That takes a mitten.
pub fn is_frozen_on(ledges: Ledges, tile: Tile) -> Bool {
  not ledges.holds(tile) and tile.shifted(0, 1) is some(below) and ledges.holds(below)
}

pub spec fn keeps_frozen_layer(before: Snow, now: Snow, ledges: Ledges) -> Bool {
  every tile: Tile {
    if before.is_lying(tile) and is_frozen_on(ledges, tile) { now.is_lying(tile) }
  }
}

pub fn loosen(edit snow: Snow, tile: Tile, edit dice: Dice) {
  throw(edit snow, tile, vec2(dice.between(-0.6, 0.6), dice.between(-0.7, 0.2)), edit dice)
}

// Sends a flake flying as powder. Most of that lands on the next row down, and some goes further.
pub fn throw(edit snow: Snow, tile: Tile, velocity: Vec2, edit dice: Dice) {
  var lands_from = if board.row_at(tile.y) is some(row) { Int(board.row_end(row)) } else { 0 }
  while lands_from < board.lines and dice.chance(0.4) { lands_from += board.row_height }
  weight = dice.between(0.45, 1)
  snow.change(tile, :flying(Flight { velocity, weight, lands_from, kind: :powder }))
}
