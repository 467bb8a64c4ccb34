// The mitten's knitting pattern, which is both how it looks and what it touches.
import shading { Vec2, vec2 }
import ./board { Tile }

pub type Stitch = plain | shaded | trim

const pattern: List<Text> = [
  "......####-...",
  ".....######-..",
  "....########-.",
  "....########--",
  "....##o#o#o#--",
  ".##.###ooo##--",
  "###-##oo#oo#--",
  "###-###ooo##--",
  "######o#o#o#--",
  ".###########--",
  "..#########--.",
  "...#######---.",
  "....--------..",
  "....ooooooooo.",
  "....o#o#o#o#o.",
  "....o#o#o#o#o.",
  "....ooooooooo.",
]

const middle = vec2(7, 8)

table stitch_for(symbol: u8) -> Stitch? {
  '#'  => :plain
  '-'  => :shaded
  'o'  => :trim
  else => none
}

// The stitch that lies over a tile, when the mitten's middle is at `center`.
pub fn stitch_at(center: Vec2, tile: Tile) -> Stitch? {
  spot = try Tile.nearest(tile.place() - center + middle)
  line = try pattern.get(spot.y)
  stitch_for(try line.bytes.get(spot.x))
}

pub fn covers(center: Vec2, tile: Tile) -> Bool { stitch_at(center, tile) is not none }

pub fn each_stitch(center: Vec2, visit: fn(Tile, Stitch)) {
  for tile in board.tiles_around(center, 9, 9) {
    if stitch_at(center, tile) is some(stitch) { visit(tile, stitch) }
  }
}
