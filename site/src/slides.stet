// Avalanches. A clatter sifts a little snow off a thin drift, and cracks a deep one. A crack runs
// on through the snow, and what it loosens drops past its own row onto the ones below.
import shading { Vec2, vec2 }
import ./board { Row, Tile }
import ./dice { Dice }
import ./ledges { Ledges }
import ./snow { Flight, Snow }

// A drift that's no deeper than this is too light to crack.
const safe_depth = 5

// `reach` is about how many more tiles the crack can run.
data Crack { tile: Tile, reach: F32 }

pub type Slides { cracks: List<Crack> = [] }

pub fn Slides.new() -> Slides { Slides {} }

pub fn Slides.crack(edit self, tile: Tile, reach: F32) { @cracks.push(Crack { tile, reach }) }

// Shakes one column of a row, as a clatter passes it.
pub fn Slides.shake(edit self, snow: Snow, row: Row, x: Int, edit dice: Dice) {
  var stack = List<Tile>()
  for y in board.row_top(row)..board.row_end(row) {
    tile = Tile.at(x, y) else return
    if not snow.is_lying(tile) { continue }
    stack.push(tile)

    // Little can stay on the face of a letter while it riffles.
    if y > board.letter_top(row) and dice.chance(0.9) { @crack(tile, 0) }
  }

  surface = stack.first() else return
  if dice.chance(F32(stack.size - safe_depth) * 0.02) {
    @crack(surface, dice.between(4, 10) * F32(stack.size))
  } else if dice.chance(0.16) {
    @crack(surface, 0)
  }
}

// Runs each crack on by a tile, and returns the tiles whose snow came loose.
pub fn Slides.step(edit self, edit snow: Snow, ledges: Ledges, edit dice: Dice) -> List<Tile> {
  var loosened = List<Tile>()
  for crack in replace(edit @cracks, []) {
    if not snow.is_lying(crack.tile) or is_frozen_on(ledges, crack.tile) { continue }
    throw(edit snow, crack.tile, vec2(dice.between(-0.6, 0.6), dice.between(-0.7, 0.2)), edit dice)
    loosened.push(crack.tile)
    if crack.reach > 0 { @spread(crack, edit dice) }
  }

  loosened
}

fn Slides.spread(edit self, crack: Crack, edit dice: Dice) {
  for (right, down) in [(-1, 0), (1, 0), (0, -1), (0, 1), (-1, -1), (1, -1), (-1, 1), (1, 1)] {
    if crack.tile.shifted(right, down) is some(neighbor) {
      @crack(neighbor, crack.reach - dice.between(0.5, 1.5))
    }
  }
}

// The layer that touches the top of a letter can't be shaken off. That takes a mitten.
pub fn is_frozen_on(ledges: Ledges, tile: Tile) -> Bool {
  not ledges.holds(tile) and tile.shifted(0, 1) is some(below) and ledges.holds(below)
}

// Sends a flake flying as powder. Most of that lands on the next row down, and some goes further.
pub fn throw(edit snow: Snow, tile: Tile, velocity: Vec2, edit dice: Dice) {
  var lands_from = if board.row_at(tile.y) is some(row) { Int(board.row_end(row)) } else { 0 }
  while lands_from < board.lines and dice.chance(0.4) { lands_from += board.row_height }
  weight = dice.between(0.45, 1)
  snow.change(tile, :flying(Flight { velocity, weight, lands_from, is_powder: true }))
}
