// The plume behind a departing name. Its own row is clear and no snow can be made, so the plume is
// borrowed: the train sucks in the flakes around it, scours its neighbors' drifts, and flings it
// all up from its tail.
import shading { Vec2, sin, vec2 }
import ./board { Tile }
import ./dice { Dice }
import ./font { Label }
import ./ledges { Ledges }
import ./slides
import ./snow { Flight, Snow }

// A flake that gets within this many tiles of the tail joins the plume.
const tail_radius: F32 = 6

pub fn blow(edit snow: Snow, ledges: Ledges, name: Label, edit dice: Dice) {
  // The plume is real snow, and leaves the layer that's frozen to a neighbor's letters.
  claim snow.has_flakes_of(old snow)
  claim slides.keeps_frozen_layer(old snow, snow, ledges)

  rails = name.top + name.font.height
  tail = vec2(F32(name.left - 3), F32(rails - 3))
  for tile in board.tiles_around(tail + vec2(10, 0), 12, 18) {
    is_caught = match snow.at(tile) {
      :air => false
      :flying(_) => true
      :lying(_) => is_exposed(snow, ledges, tile) and dice.chance(0.1)
    }

    if not is_caught { continue }
    (velocity, weight) = (draught(tail, tile, edit dice), dice.between(0.1, 0.45))
    snow.change(tile, :flying(Flight { velocity, weight, lands_from: rails, kind: :powder }))
  }
}

// The air rushes toward the tail, and leaves it backward and upward in puffs.
fn draught(tail: Vec2, tile: Tile, edit dice: Dice) -> Vec2 {
  to_tail = tail - tile.place()
  if to_tail.length() > tail_radius { return to_tail.normalize_or_zero() * 2 + vec2(0.7, 0) }
  puff = 1.5 + 0.9 * sin(tail.x * 0.25)
  vec2(dice.between(-1.6, -0.3), dice.between(-puff, 0))
}

fn is_exposed(snow: Snow, ledges: Ledges, tile: Tile) -> Bool {
  is_covered = tile.shifted(0, -1) is some(above) and snow.is_lying(above)
  not is_covered and not slides.is_frozen_on(ledges, tile)
}
