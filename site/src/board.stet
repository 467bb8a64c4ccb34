// The board's geometry. It's a grid of tiles, in columns and lines. A row is the band of lines that
// belongs to one train: its lettering, and the space above that where its drift lies.
import shading { Vec2, vec2 }

pub const columns = 216
pub const lines = 122
pub const tile_count = columns * lines

pub const row_count = 6
pub const row_height = 17
pub const letter_height = 9
const header_height = 9
pub const footer_top = header_height + row_count * row_height

pub type Column = Int where 0 <= it < columns
pub type Line = Int where 0 <= it < lines
pub type Row = Int where 0 <= it < row_count
pub type TileIndex = Int where 0 <= it < tile_count

// Tiles are counted from the top left corner.
pub data Tile { x: Column, y: Line }

// This is none for a place that's off the board.
pub fn Tile.at(x: Int, y: Int) -> Tile? { Tile { x: try Column.of(x), y: try Line.of(y) } }

// A half always goes up, so that places a tile apart never skip the first column or line.
pub fn Tile.nearest(place: Vec2) -> Tile? {
  Tile.at((place.x + 0.5).floor().to_int_clamped(), (place.y + 0.5).floor().to_int_clamped())
}

pub fn Tile.place(self) -> Vec2 { vec2(F32(@x), F32(@y)) }

pub fn Tile.shifted(self, right: Int, down: Int) -> Tile? { Tile.at(@x + right, @y + down) }

// The next tile on the way to a goal, or this one if it's there already.
pub fn Tile.toward(self, goal: Tile) -> Tile {
  Tile { x: @x + (goal.x - @x).clamp(-1, 1), y: @y + (goal.y - @y).clamp(-1, 1) }
}

// A tile touches itself and the eight around it.
pub spec fn Tile.touches(self, other: Tile) -> Bool {
  -1 <= @x - other.x <= 1 and -1 <= @y - other.y <= 1
}

// Where the tile comes in a list of them all, line by line.
pub fn Tile.index(self) -> TileIndex { @y * columns + @x }

pub fn Tile.from_index(index: TileIndex) -> Tile { Tile { x: index % columns, y: index / columns } }

// No two tiles share a cell, and no cell is without a tile.
pub proof fn indexes_match_tiles(tile: Tile, index: TileIndex) {
  claim Tile.from_index(tile.index()) == tile and Tile.from_index(index).index() == index
}

pub fn Tile.is_on_edge(self) -> Bool { @x == 0 or @x == columns - 1 or @y == 0 or @y == lines - 1 }

pub fn is_in_header(place: Vec2) -> Bool {
  Tile.nearest(place) is some(tile) and tile.y < header_height
}

// The tiles of the board that are within so many columns and lines of a place.
pub fn tiles_around(center: Vec2, across: Int, down: Int) -> List<Tile> {
  var tiles = List<Tile>()
  for y in -down..=down {
    for x in -across..=across {
      if Tile.nearest(center + vec2(F32(x), F32(y))) is some(tile) { tiles.push(tile) }
    }
  }

  tiles
}

pub fn row_top(row: Row) -> Line { header_height + row * row_height }

// The first line below the row.
pub fn row_end(row: Row) -> Line { row_top(row) + row_height }

pub fn letter_top(row: Row) -> Line { row_end(row) - letter_height }

// This is none for a line of the header or the footer.
pub fn row_at(y: Int) -> Row? { Row.of((y - header_height).floor_div(row_height)) }

expect [8, 9, 25, 26, 110, 111].map(y => row_at(y) else -1) == [-1, 0, 0, 1, 5, -1]
