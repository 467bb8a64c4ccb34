// Counts for the claim that no snow vanishes from the middle of the board. None of this runs.
import ./board { columns, lines, tile_count }
import ./snow { Cell, Snow }

// An inland tile has at least eight others between it and each edge.
pub spec fn has(index: Int) -> Bool {
  8 <= index % columns < columns - 8 and 8 <= index / columns < lines - 8
}

pub spec fn flakes_in(cells: [Cell]) -> Int { cells.count(cell => cell is not :air) }

pub spec fn flakes_inland(snow: Snow) -> Int {
  flakes_in(snow.cells) - near_edges(snow, tile_count)
}

// How many of the tiles before `end` hold a flake that isn't inland.
pub spec fn near_edges(snow: Snow, end: Int) -> Int {
  require 0 <= end <= tile_count
  claim result >= 0

  if end == 0 { return 0 }
  near_edges(snow, end - 1) + Int(snow.cells[end - 1] is not :air and not has(end - 1))
}

pub proof fn more_tiles_hold_more(snow: Snow, fewer: Int, more: Int) {
  require 0 <= fewer <= more <= tile_count
  claim near_edges(snow, fewer) <= near_edges(snow, more)

  if fewer < more { more_tiles_hold_more(snow, fewer, more - 1) }
}

// If flakes were only added, the edges gained no more than the whole board did.
pub proof fn edges_gain_no_more(before: Snow, now: Snow, end: Int) {
  require 0 <= end <= tile_count
  require every i in 0..tile_count { before.cells[i] is :air or now.cells[i] is not :air }
  claim near_edges(now, end) - near_edges(before, end)
    <= flakes_in(now.cells[..end]) - flakes_in(before.cells[..end])

  if end > 0 { edges_gain_no_more(before, now, end - 1) }
}
