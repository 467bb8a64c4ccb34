// Which tiles can hold snow up. Those are the lettering's, and the ones on either side of them, so
// that a drift bridges the gaps between letters but not those between words.
import ./board { Row, Tile, columns, tile_count }
import ./font { Label }

// Snow slips off a brushed letter until the press has been over for this long. Otherwise a row
// could never be cleared, since new flakes would land behind the mitten before it had reached the
// end.
const warm_ticks = 300

pub type Wearer = viewer | porter

// `is_kept_by` says, for each wearer, whether a press that's still going on has brushed the tile.
// `until` is the tick at which the presses that are over wear off.
data Warmth { is_kept_by: [Bool; 2] = [false; 2], until: Int = 0 }

pub type Ledges {
  labels: List<Label> = [],
  is_ledge: List<Bool>,
  warmth: List<Warmth>,
  tick: Int = 0,
} where is_ledge.size == tile_count and warmth.size == tile_count
  claim @tick >= 0
  // A press that's over has at most ten seconds of warmth left.
  claim every warmth in @warmth { warmth.until <= @tick + 300 }
  claim are_ledges_of(@is_ledge, @labels)
  claim are_level_with(@is_ledge, @labels)
  claim has_soaked_down(@warmth)

// Down to the foot of a row, each tile stays warm for at least as long as the one above it.
spec fn has_soaked_down(warmth: [Warmth]) -> Bool {
  warmth.size == tile_count and every i in columns..tile_count {
    (above, below) = (warmth[i - columns], warmth[i])
    (i / columns) % 17 == 9
      or (above.until <= below.until
        and (below.is_kept_by[0] or not above.is_kept_by[0])
        and (below.is_kept_by[1] or not above.is_kept_by[1]))
  }
}

// No ledge is above or below the lettering, so snow that lies on its top is frozen on.
spec fn are_level_with(is_ledge: [Bool], labels: [Label]) -> Bool {
  is_ledge.size == tile_count and every tile: Tile {
    if is_ledge[tile.index()] {
      any label in labels { label.top <= tile.y < label.top + board.letter_height }
    }
  }
}

// Every tile of the lettering is a ledge.
spec fn are_ledges_of(is_ledge: [Bool], labels: [Label]) -> Bool {
  is_ledge.size == tile_count and every label in labels {
    every tile in label.tiles() { is_ledge[tile.index()] }
  }
}

pub fn Ledges.new() -> Ledges {
  Ledges { is_ledge: List.filled(tile_count, false), warmth: List.filled(tile_count, Warmth {}) }
}

pub fn Ledges.has(self, tile: Tile) -> Bool { @is_ledge[tile.index()] }

pub fn Ledges.holds(self, tile: Tile) -> Bool { @has(tile) and not @is_warm(tile) }

pub fn Ledges.is_warm(self, tile: Tile) -> Bool {
  warmth = @warmth[tile.index()]
  warmth.is_kept_by.has(true) or @tick < warmth.until
}

// No warm tile is just above a cold letter, so going cold can't turn a letter's top into its face.
pub spec fn Ledges.is_cold_above_cold_letters(self) -> Bool {
  every tile: Tile {
    if tile.shifted(0, 1) is some(below) and @holds(below) { not @is_warm(tile) }
  }
}

pub spec fn Ledges.is_set_on_rows(self) -> Bool {
  every label in @labels {
    any row in 0..board.row_count { label.top == board.letter_top(row) }
  }
}

pub proof fn warmth_reaches_the_foot(ledges: Ledges) {
  claim if ledges.is_set_on_rows() { ledges.is_cold_above_cold_letters() }
}

pub spec fn Ledges.is_no_warmer_than(self, before: Ledges) -> Bool {
  every tile: Tile { before.is_warm(tile) or not @is_warm(tile) }
}

// No tile is waiting for a press of this wearer's to end.
pub spec fn Ledges.is_released_by(self, wearer: Wearer) -> Bool {
  every warmth in @warmth { not warmth.is_kept_by[Int(wearer)] }
}

// Whoever isn't this wearer is keeping the same tiles warm as before.
pub spec fn Ledges.has_other_press_of(self, before: Ledges, wearer: Wearer) -> Bool {
  other = 1 - Int(wearer)
  every i in 0..tile_count {
    @warmth[i].is_kept_by[other] == before.warmth[i].is_kept_by[other]
  }
}

pub spec fn Ledges.has_letters_of(self, before: Ledges) -> Bool {
  identical(@labels, before.labels) and identical(@is_ledge, before.is_ledge)
}

pub spec fn Ledges.holds_unless_warm(self, label: Label) -> Bool {
  every tile in label.tiles() { @has(tile) and @holds(tile) != @is_warm(tile) }
}

// Warmth soaks down to a letter's foot, so it's enough to brush the tops.
pub fn Ledges.warm(edit self, tile: Tile, wearer: Wearer) {
  claim @has_other_press_of(old self, wearer)

  row = board.row_at(tile.y) else return
  if tile.y < board.letter_top(row) { return }

  // Nothing is warmed past the end of the row's lettering, or the next train would come in warm.
  if not @labels.any(label => board.row_at(label.top) == row and tile.x <= label.right()) { return }
  for y in tile.y..board.row_end(row) {
    @warmth[Tile { ..tile, y }.index()].is_kept_by[Int(wearer)] = true
  }
}

// A press is over, so all that it brushed starts to cool.
pub fn Ledges.release(edit self, wearer: Wearer) {
  claim @is_released_by(wearer) and @has_other_press_of(old self, wearer)
  claim every tile: Tile { @is_warm(tile) == (old self).is_warm(tile) }

  for edit warmth in @warmth {
    if not warmth.is_kept_by[Int(wearer)] { continue }
    warmth.is_kept_by[Int(wearer)] = false
    warmth.until = @tick + warm_ticks
  }
}

// Lets a tick pass.
pub fn Ledges.cool(edit self) { @tick += 1 }

pub fn Ledges.chill_row(edit self, row: Row) {
  @warmth[board.row_top(row) * columns..board.row_end(row) * columns].fill(Warmth {})
}

pub fn Ledges.follow(edit self, labels: List<Label>) {
  claim every label in labels { @holds_unless_warm(label) }

  if labels == @labels { return }
  (@labels, @is_ledge) = (labels, find_ledges(labels))
}

fn find_ledges(labels: [Label]) -> List<Bool> {
  claim are_ledges_of(result, labels)
  claim are_level_with(result, labels)

  var is_ledge = List.filled(tile_count, false)
  for label in labels {
    for tile in label.tiles() {
      for right in -1..=1 {
        if tile.shifted(right, 0) is some(ledge) { is_ledge[ledge.index()] = true }
      }
    }
  }

  is_ledge
}
