// How snow lies: where a flake comes to rest, how far a cornice can reach, and when it gives way.
import shading { Vec2, vec2 }
import ./board { Tile }
import ./dice { Dice }
import ./ledges { Ledges }
import ./slides
import ./snow { Flight, Snow }

// A flake on a ledge has this grip, and so does a stack on top of it. Each tile of overhang costs
// one.
pub const full_grip = 8

// Once a drift is this deep, its weight starts to press it down over the faces of the letters.
const sagging_depth = 4

fn can_rest_on(snow: Snow, ledges: Ledges, tile: Tile?) -> Bool {
  tile is some(under) and (snow.is_lying(under) or ledges.holds(under))
}

fn grip_of(snow: Snow, tile: Tile?) -> Int {
  if tile is some(neighbor) and snow.at(neighbor) is :lying(grip) { grip } else { 0 }
}

// The grip that a flake would have at a tile. With none, it can't stay there.
fn grip_at(snow: Snow, ledges: Ledges, tile: Tile) -> Int {
  below = tile.shifted(0, 1) else return 0
  from_below = if ledges.holds(below) { full_grip } else { grip_of(snow, below) }
  if from_below == full_grip { return full_grip }

  from_beside = max(grip_of(snow, tile.shifted(-1, 0)), grip_of(snow, tile.shifted(1, 0))) - 1

  // Nothing hangs from one row down into the next, where it would hold up a train that looks clear.
  can_hang = board.row_at(tile.y) == board.row_at(tile.y - 1)
  from_above = if can_hang { grip_of(snow, tile.shifted(0, -1)) - 2 } else { 0 }
  max(from_below, max(from_beside, from_above))
}

// Passes grip from flake to flake, and drops those that have none left.
pub fn hold_or_drop(edit snow: Snow, ledges: Ledges) {
  claim snow.has_flakes_of(old snow)
  claim slides.keeps_frozen_layer(old snow, snow, ledges)

  for tile in reverse snow.tiles_where(cell => cell.is_lying()) {
    grip = grip_at(snow, ledges, tile)
    if grip == 0 {
      snow.change(tile, :flying(Flight { velocity: Vec2.zero() }))
    } else if grip != grip_of(snow, tile) {
      snow.change(tile, :lying(grip))
    }
  }
}

// Returns false if there's nothing here to stop a falling flake.
pub fn try_to_land(
  edit snow: Snow,
  ledges: Ledges,
  tile: Tile,
  flight: Flight,
  edit dice: Dice,
) -> Bool {
  claim if not (old snow).is_lying(tile) { snow.has_drifts_of(old snow) }
  claim result or identical(snow, old snow)

  if can_rest_on(snow, ledges, tile.shifted(0, 1)) {
    roll_or_lie(edit snow, ledges, tile, flight, edit dice)
  } else if can_cling(snow, ledges, tile) and dice.chance(0.3) {
    lie(edit snow, ledges, tile, edit dice)
  } else {
    return false
  }

  true
}

// A flake rolls if there's a way down close by, which keeps drifts smooth.
fn roll_or_lie(edit snow: Snow, ledges: Ledges, tile: Tile, flight: Flight, edit dice: Dice) {
  claim Snow.swap.calls.size <= 3
  claim if not (old snow).is_lying(tile) { snow.has_drifts_of(old snow) }

  ahead = if flight.velocity.x > 0 { 1 } else { -1 }
  reach = 1 + dice.below(3)
  brink = find_brink(snow, ledges, tile, ahead, reach)
    else find_brink(snow, ledges, tile, -ahead, reach)
    else return lie(edit snow, ledges, tile, edit dice)

  var rolling = tile
  while rolling != brink {
    invariant rolling.y == brink.y and Snow.swap.calls.size + (brink.x - rolling.x).abs() <= 3
    invariant (old snow).is_lying(tile)
      or (snow.has_drifts_of(old snow) and not snow.is_lying(rolling))
    invariant is_open_between(snow, rolling, brink)

    next = rolling.toward(brink)
    snow.swap(rolling, next)
    rolling = next
  }

  snow.change(brink, :flying(Flight { ..flight, progress: vec2(0, 0.5) }))
}

// Along its line as far as the second tile, no snow lies in the way of the first.
spec fn is_open_between(snow: Snow, from: Tile, to: Tile) -> Bool {
  every x in min(from.x, to.x)..=max(from.x, to.x) {
    x == from.x or not snow.is_lying(Tile { ..from, x })
  }
}

// The nearest tile on one side that has nothing under it.
fn find_brink(snow: Snow, ledges: Ledges, tile: Tile, side: Int, reach: Int) -> Tile? {
  claim if side.abs() == 1 and result is some(brink) { is_open_between(snow, tile, brink) }

  for distance in 1..=reach {
    invariant every x in 0..board.columns {
      if side.abs() == 1 and 0 < (x - tile.x) * side < distance {
        not snow.is_lying(Tile { ..tile, x })
      }
    }

    beside = try tile.shifted(side * distance, 0)
    if snow.has_flake(beside) { return none }
    if not can_rest_on(snow, ledges, beside.shifted(0, 1)) { return beside }
  }

  none
}

// A flake can stick to the steep side of a drift, which is how a cornice starts.
fn can_cling(snow: Snow, ledges: Ledges, tile: Tile) -> Bool {
  grip_at(snow, ledges, tile) >= full_grip - 3 and not can_rest_on(snow, ledges, tile.shifted(0, 2))
}

fn lie(edit snow: Snow, ledges: Ledges, tile: Tile, edit dice: Dice) {
  claim if not (old snow).is_lying(tile) { snow.has_drifts_of(old snow) }

  snow.change(tile, :lying(grip_at(snow, ledges, tile)))

  // Flakes are all alike, so moving the top one to the bottom lowers the whole stack.
  var foot = tile
  while snow.is_lying(foot) { foot = foot.shifted(0, 1) else return }
  is_heavy = foot.y - tile.y >= sagging_depth
  if is_heavy and dice.chance(0.36) and foot.shifted(0, 1) is some(under) and ledges.holds(under) {
    if not snow.has_flake(foot) { snow.swap(tile, foot) }
  }
}
