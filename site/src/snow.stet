// All the snow in the board, with at most one flake to a tile. Other modules can only change it by
// these methods, so whatever they do, snow enters only at the top and leaves only over an edge.
import shading { Vec2 }
import ./board { Column, Row, Tile, columns, tile_count }
import ./wool

// How a flake came to be in the air.
pub type FlightKind =
  | fresh     // It has only fallen since the storm let it in.
  | dropped   // It lost its grip, or a slow mitten pushed it off.
  | powder    // It was shaken, flung or blown loose.
  | outbound  // It's powder that a second try is pouring off the board, and no mitten can catch it.

// A flake in the air. `velocity` is in tiles a tick, and `progress` is how far it has got toward
// the next tile. `weight` is the speed at which it would sink through still air. It passes by
// whatever is above the line `lands_from`.
pub data Flight {
  velocity: Vec2,
  weight: F32 = 0.7,
  lands_from: Int = 0,
  kind: FlightKind = :dropped,
  progress: Vec2 = Vec2.zero(),
}

// A flake with this `lands_from` passes every row. Any line below the board would do for that, but
// falling snow is painted dimmer the further it has to go, and this keeps it dim all the way down.
pub const never_lands = 2 * board.lines

// Powder flies in front of the letters, and raises a cloud.
pub fn Flight.is_powder(self) -> Bool { @kind is :powder | :outbound }

// `grip` is how many tiles further a cornice could reach out from this flake.
pub type Cell = air | flying(Flight) | lying(grip: Int)

pub fn Cell.has_flake(self) -> Bool { self is not :air }

pub fn Cell.is_lying(self) -> Bool { self is :lying(_) }

pub type Snow {
  pub readonly cells: List<Cell>,
  pub readonly entered: Int = 0,
  pub readonly spilled: Int = 0,
} where cells.size == tile_count
  // Every flake that has come in is still on the board, or has gone over an edge.
  claim @cells.count(cell => cell is not :air) == @entered - @spilled
  claim every method { @carries_on_from(old self) }

// No flake has been struck off its account.
pub spec fn Snow.carries_on_from(self, before: Snow) -> Bool {
  @entered >= before.entered and @spilled >= before.spilled
}

// No flake has come in or gone out.
pub spec fn Snow.has_flakes_of(self, before: Snow) -> Bool {
  @entered == before.entered and @spilled == before.spilled
}

// Every tile that had snow lying on it still has.
pub spec fn Snow.has_drifts_of(self, before: Snow) -> Bool {
  every i in 0..tile_count { before.cells[i] is not :lying(_) or @cells[i] is :lying(_) }
}

pub fn Snow.new() -> Snow {
  claim result.entered == 0 and result.spilled == 0

  Snow { cells: List.filled(tile_count, Cell.air) }
}

pub fn Snow.at(self, tile: Tile) -> read Cell { @cells[tile.index()] }

pub fn Snow.has_flake(self, tile: Tile) -> Bool { @cells[tile.index()].has_flake() }

pub fn Snow.is_lying(self, tile: Tile) -> Bool { @cells[tile.index()].is_lying() }

// The tiles come line by line, from the top.
pub fn Snow.tiles_where(self, is_wanted: fn(Cell) -> Bool) -> List<Tile> {
  claim result.size == @cells.count(is_wanted)
  claim every tile in result { is_wanted(@at(tile)) }
  claim every k in 1..result.size { result[k - 1].index() < result[k].index() }

  var tiles = List<Tile>()
  for index, cell in @cells {
    invariant every tile in tiles { tile.index() < index }

    if is_wanted(cell) { tiles.push(Tile.from_index(index)) }
  }

  tiles
}

// Lets a flake in at the top of a column, if there's room.
pub fn Snow.enter(edit self, x: Column, flight: Flight) {
  claim @has_flake(Tile { x, y: 0 })
  claim every i in 0..tile_count { i == x or identical(@cells[i], (old @cells)[i]) }
  claim @entered <= old @entered + 1 and @spilled == old @spilled

  if @cells[x].has_flake() { return }
  @cells[x] = :flying(flight)
  @entered += 1
}

// Drops a flake over the edge that it's on.
pub fn Snow.spill(edit self, tile: Tile) {
  proved require tile.is_on_edge()
  claim not @has_flake(tile)
  claim every i in 0..tile_count { i == tile.index() or identical(@cells[i], (old @cells)[i]) }
  claim @entered == old @entered

  if not @has_flake(tile) { return }
  @cells[tile.index()] = :air
  @spilled += 1
}

// Only lying snow separates the first tile from the second, which is straight below it.
pub spec fn Snow.has_drift_between(self, top: Tile, foot: Tile) -> Bool {
  top.x == foot.x
    and top.y < foot.y
    and every y in top.y + 1..foot.y { @cells[y * columns + top.x] is :lying(_) }
}

// The two tiles have exchanged what they held, and nothing else has changed.
pub spec fn Snow.has_exchanged(self, before: Snow, a: Tile, b: Tile) -> Bool {
  identical(@at(a), before.at(b))
    and identical(@at(b), before.at(a))
    and @has_flakes_of(before)
    and every i in 0..tile_count {
      i == a.index() or i == b.index() or identical(@cells[i], before.cells[i])
    }
}

// Exchanges what two tiles hold, which is how a flake moves into the air beside it, or sinks
// through a drift to the air below. It can't jump.
pub fn Snow.swap(edit self, from: Tile, to: Tile) {
  proved require from.touches(to) or (@has_drift_between(from, to) and not @has_flake(to))
  claim @has_exchanged(old self, from, to)

  @cells.swap(from.index(), to.index())
}

// It starts under the mitten, has no gaps, and leads only through the mitten and the snow that's
// packed against it.
pub spec fn Snow.is_way_out(self, way: [Tile], mitten: Vec2) -> Bool {
  way.size > 0 and wool.covers(mitten, way[0]) and every k in 1..way.size {
    way[k - 1].touches(way[k]) and (@has_flake(way[k - 1]) or wool.covers(mitten, way[k - 1]))
  }
}

// Pushes a flake from under a mitten to the air at the other end of a way.
pub fn Snow.shove(edit self, way: [Tile], mitten: ProofOnly<Vec2>) {
  proved require @is_way_out(way, mitten)
  proved require way.size == 1 or not @has_flake(way[way.size - 1])
  claim @has_exchanged(old self, way[0], way[way.size - 1])

  @cells.swap(way[0].index(), way[way.size - 1].index())
}

// Changes what a flake is doing. It can't make a flake or remove one.
pub fn Snow.change(edit self, tile: Tile, state: Cell) {
  proved require state.has_flake()
  claim every i in 0..tile_count { @cells[i].has_flake() == (old @cells)[i].has_flake() }
  claim if @has_flake(tile) { identical(@at(tile), state) }
  claim @has_flakes_of(old self)

  if @has_flake(tile) { @cells[tile.index()] = state }
}

// How many flakes lie on a row. Those that are flying through it don't count.
pub fn Snow.load_on(self, row: Row) -> Size {
  @cells[board.row_top(row) * columns..board.row_end(row) * columns].count(cell => cell.is_lying())
}
