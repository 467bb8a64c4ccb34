// The cloud around an avalanche or a plume. It isn't snow, and it delays nobody: it's the tiles
// that powder has rushed past, which take a moment to flip back through their grays.
import shading { saturate }
import ./board { Tile, columns, tile_count }
import ./face
import ./palette
import ./picture { Picture }
import ./snow { Snow }

// Each tile's `stir` is 0 at rest, and reaches about 1 in the thick of a cloud.
pub type Powder { stir: Stirs, spare: Stirs }

type Stirs = List<F32> where it.size == tile_count

pub fn Powder.new() -> Powder {
  calm = List.filled(tile_count, F32(0))
  Powder { stir: calm, spare: calm }
}

pub fn Powder.step(edit self, snow: Snow) {
  for index, cell in snow.cells {
    if cell is :flying(flight) and flight.is_powder() { @stir[index] += 0.26 }
  }

  // The cloud spreads, and fades because the five shares come to a little less than 1.
  for index, stir in @stir {
    x = index % columns
    left = if x > 0 { @stir[index - 1] } else { stir }
    right = if x < columns - 1 { @stir[index + 1] } else { stir }
    (above, below) = (@stir.get(index - columns) else stir, @stir.get(index + columns) else stir)
    @spare[index] = max((stir + left + right + above + below) * 0.189 - 0.001, 0)
  }

  swap(edit @stir, edit @spare)
}

// A few of the stirred tiles overshoot, and show a letter.
pub fn Powder.paint(self, edit picture: Picture, tick: Int) {
  for index, stir in @stir {
    if stir < 0.06 { continue }
    tile = Tile.from_index(index)
    if not palette.is_background(picture.at(tile)) { continue }

    luck = shading.random(index + (tick + index) / 14 * tile_count)
    level = (stir * F32(palette.haze.size) + luck - 1.3).floor().to_int_clamped()
    if luck < 0.07 * saturate(stir * 2 - 0.3) {
      picture.set(tile, face.with_letter(palette.gleam, 'A' + u8(index % 26)))
    } else if level >= 0 {
      picture.set(tile, palette.haze[min(level, palette.haze.size - 1)])
    }
  }
}
