// Which tiles can hold snow up. Those are the lettering's, and the ones on either side of them, so
// that a drift bridges the gaps between letters but not those between words.
import ./board { Tile, tile_count }
import ./font { Label }

pub type Ledges { labels: List<Label> = [], is_ledge: List<Bool> } where is_ledge.size == tile_count

pub fn Ledges.new() -> Ledges { Ledges { is_ledge: List.filled(tile_count, false) } }

pub fn Ledges.holds(self, tile: Tile) -> Bool { @is_ledge[tile.index()] }

pub fn Ledges.follow(edit self, labels: List<Label>) {
  if labels == @labels { return }
  @labels = labels
  @is_ledge.fill(false)
  for label in labels {
    label.each_tile(tile => {
      for right in -1..=1 {
        if tile.shifted(right, 0) is some(ledge) { @is_ledge[ledge.index()] = true }
      }
    })
  }
}
