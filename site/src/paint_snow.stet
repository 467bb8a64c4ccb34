// Paints the snow, a flake to a tile.
import ./board { Tile }
import ./face { Face }
import ./palette
import ./picture { Picture }
import ./snow { Flight, Snow }

pub fn paint(edit picture: Picture, snow: Snow) {
  for tile in snow.tiles_where(cell => cell.has_flake()) {
    if snow.at(tile) is :flying(flight) {
      paint_flying(edit picture, tile, flight)
    } else {
      picture.set(tile, lit_through(drift_shade(snow, tile), picture.at(tile)))
    }
  }
}

// A fresh flake with far to fall is at the back of the board, where it's dim and behind the
// letters.
fn paint_flying(edit picture: Picture, tile: Tile, flight: Flight) {
  rows_to_go = (flight.lands_from - tile.y) / board.row_height
  if flight.is_powder or rows_to_go <= 0 {
    picture.set(tile, palette.snow)
  } else if palette.is_background(picture.at(tile)) {
    picture.set(tile, palette.distant_snow[min(rows_to_go, palette.distant_snow.size) - 1])
  }
}

// A drift is white on top, and grows bluer with depth.
fn drift_shade(snow: Snow, tile: Tile) -> Face {
  var depth = 0
  while depth < palette.drift.size - 1
      and tile.shifted(0, -depth - 1) is some(above)
      and snow.is_lying(above) {
    depth += 1
  }

  palette.drift[depth]
}

// A buried letter still glows faintly through its snow.
fn lit_through(shade: Face, beneath: Face) -> Face {
  if palette.is_background(beneath) { shade } else { face.mix(shade, beneath, 0.55) }
}
