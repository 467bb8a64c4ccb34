// Paints the snow, a flake to a tile.
import ./board { Tile }
import ./face { Face }
import ./palette
import ./picture { Picture }
import ./snow { Flight, Snow }

pub fn paint(edit picture: Picture, snow: Snow) {
  for tile in snow.tiles_where(cell => cell.has_flake()) {
    if snow.at(tile) is :flying(flight) {
      paint_flying(edit picture, tile, flight)
    } else {
      picture.set(tile, lit_through(drift_shade(snow, tile), picture.at(tile)))
    }
  }
}

// Powder flies in front of the letters. Other snow falls behind them, and is dimmer the more rows
// it has yet to pass.
fn paint_flying(edit picture: Picture, tile: Tile, flight: Flight) {
  if flight.is_powder() {
    picture.set(tile, palette.powder)
  } else if palette.is_background(picture.at(tile)) {
    rows_to_go = (flight.lands_from - tile.y) / board.row_height
    picture.set(tile, palette.falling_snow[rows_to_go.clamp(0, palette.falling_snow.size - 1)])
  }
}

// A drift is white on top, and grows bluer with depth.
fn drift_shade(snow: Snow, tile: Tile) -> Face {
  var depth = 0
  while depth < palette.drift.size - 1
      and tile.shifted(0, -depth - 1) is some(above)
      and snow.is_lying(above) {
    depth += 1
  }

  palette.drift[depth]
}

// A buried letter still glows faintly through its snow.
fn lit_through(shade: Face, beneath: Face) -> Face {
  if palette.is_background(beneath) { shade } else { face.mix(shade, beneath, 0.7) }
}
