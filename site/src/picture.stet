// The face that each tile should be showing. This is all that the GPU is told about the world.
import ./board { Tile, tile_count }
import ./face { Face }
import ./font { Label }

pub type Picture { pub readonly faces: List<Face> } where faces.size == tile_count

pub fn Picture.filled(face: Face) -> Picture { Picture { faces: List.filled(tile_count, face) } }

pub fn Picture.at(self, tile: Tile) -> Face { @faces[tile.index()] }

pub fn Picture.set(edit self, tile: Tile, face: Face) { @faces[tile.index()] = face }

pub fn Picture.write(edit self, label: Label, face: Face) {
  label.each_tile(tile => @set(tile, face))
}

pub fn Picture.fill_lines(edit self, top: Int, end: Int, face: Face) {
  @faces[top * board.columns..end * board.columns].fill(face)
}
