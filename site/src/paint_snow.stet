// Paints the snow, a flake to a tile.
import ./palette
import ./picture { Picture }
import ./snow { Snow }

pub fn paint(edit picture: Picture, snow: Snow) {
  for tile in snow.tiles_where(cell => cell.has_flake()) { picture.set(tile, palette.snow) }
}
