// The storm: its wind, its squalls and lulls, and the snow that it lets in along the top.
import math { tau }
import shading { mix, sin, smoothstep, vec2 }
import ./board { Row, Tile, columns, row_count }
import ./dice { Dice }
import ./inland { flakes_inland }
import ./snow { Flight, Snow, never_lands }
import ./week { Day }

// `wind` is in tiles a tick, toward the right. `squall` runs from 0 in a lull to 1 in a whiteout.
// `swirl` is an angle that keeps the eddies moving. `strength` is how many times as much snow comes
// in as on Monday.
pub data Weather { wind: F32 = 0, squall: F32 = 0, swirl: F32 = 0, strength: F32 = 1 }

table strength_on(day: Day) -> F32 {
  :monday    => 1
  :tuesday   => 1.5
  :wednesday => 2
  :thursday  => 3
  :friday    => 4
}

pub fn Weather.at(tick: Int, day: Day) -> Weather {
  squall = smoothstep(-1, 1.4, wave(tick, 1900) + 0.5 * wave(tick, 710))
  wind = (wave(tick, 1330) + 0.5 * wave(tick, 290)) * mix(0.07, 0.3, squall)
  Weather { wind, squall, swirl: F32(tick % 62_832) / 50, strength: strength_on(day) }
}

fn wave(tick: Int, period: Int) -> F32 { sin(F32(tick % period) / F32(period) * tau) }

// How fast the air at a tile moves to the right.
pub fn Weather.wind_at(self, tile: Tile) -> F32 {
  @wind + 0.13 * sin(F32(tile.y) * 0.11 + F32(tile.x) * 0.035 + @swirl)
}

pub fn Weather.let_snow_in(self, edit snow: Snow, edit dice: Dice) {
  claim snow.carries_on_from(old snow) and flakes_inland(snow) >= flakes_inland(old snow)
  claim snow.has_drifts_of(old snow)

  tries = (mix(6, 14, @squall * @squall) * @strength + dice.roll()).to_int_clamped()
  for _ in 0..tries {
    x = dice.below(columns)

    // The snow comes in curtains, which wander across the board.
    if dice.chance(0.6 + 0.4 * sin(F32(x) * 0.06 - @swirl * 0.5)) {
      snow.enter(x, @new_flight(edit dice))
    }
  }

  proof inland.edges_gain_no_more(old snow, snow, board.tile_count)
}

// The board has some depth, so a flake may get past several rows, or all of them, uncaught. In a
// stronger storm it falls faster and is likelier to get past, or the lettering would be whited out.
fn Weather.new_flight(self, edit dice: Dice) -> Flight {
  weight = dice.between(0.22, 0.42) * (1 + 0.7 * @squall) * @strength.sqrt()
  row = Row.of(dice.below(row_count + (2 * @strength).to_int_clamped()))
  lands_from = if row is some(catcher) { Int(board.row_top(catcher)) } else { never_lands }
  Flight { velocity: vec2(@wind, weight), weight, lands_from, kind: :fresh }
}
