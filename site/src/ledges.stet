// Which tiles can hold snow up. Those are the lettering's, and the ones on either side of them, so
// that a drift bridges the gaps between letters but not those between words.
import ./board { Row, Tile, columns, tile_count }
import ./font { Label }

// Snow slips off a brushed letter for this long. Otherwise a row could never be cleared, since new
// flakes would land behind the mitten before it had reached the end.
const warm_ticks = 300

pub type Ledges {
  labels: List<Label> = [],
  is_ledge: List<Bool>,
  warm_until: List<Int>,
  tick: Int = 0,
} where is_ledge.size == tile_count and warm_until.size == tile_count
  claim @tick >= 0

pub fn Ledges.new() -> Ledges {
  Ledges { is_ledge: List.filled(tile_count, false), warm_until: List.filled(tile_count, 0) }
}

pub fn Ledges.holds(self, tile: Tile) -> Bool { @is_ledge[tile.index()] and not @is_warm(tile) }

pub fn Ledges.is_warm(self, tile: Tile) -> Bool { @tick < @warm_until[tile.index()] }

pub spec fn Ledges.is_no_warmer_than(self, before: Ledges) -> Bool {
  every tile: Tile { before.is_warm(tile) or not @is_warm(tile) }
}

// Warmth soaks down to a letter's foot, so it's enough to brush the tops.
pub fn Ledges.warm(edit self, tile: Tile) {
  row = board.row_at(tile.y) else return
  if tile.y < board.letter_top(row) { return }
  for y in tile.y..board.row_end(row) {
    @warm_until[Tile { ..tile, y }.index()] = @tick + warm_ticks
  }
}

// Lets a tick pass.
pub fn Ledges.cool(edit self) { @tick += 1 }

pub fn Ledges.chill_row(edit self, row: Row) {
  @warm_until[board.row_top(row) * columns..board.row_end(row) * columns].fill(0)
}

pub fn Ledges.follow(edit self, labels: List<Label>) {
  if labels == @labels { return }
  @labels = labels
  @is_ledge.fill(false)
  for label in labels {
    label.each_tile(tile => {
      for right in -1..=1 {
        if tile.shifted(right, 0) is some(ledge) { @is_ledge[ledge.index()] = true }
      }
    })
  }
}
