// Letters that a slide has shaken out of a name. They tumble down with it, each on a dark card that
// turns over as it goes.
import shading { Vec2, abs, cos, vec2 }
import ./board { Tile }
import ./dice { Dice }
import ./face { Face }
import ./font { Font }
import ./palette
import ./picture { Picture }

// Strays move in hops this many ticks apart. If they glided, the flaps would smear them.
const hop_ticks = 5
const lifetime_ticks = 70

// `turn` is the angle that the card has rolled through. Each hop adds `spin` to that, and
// `velocity` to its center.
pub data Stray {
  character: u8,
  font: Font,
  center: Vec2,
  velocity: Vec2 = Vec2.zero(),
  turn: F32 = 0,
  spin: F32 = 0,
  age: Int = 0,
}

pub fn Stray.shaken_from(name: Str, tile: Tile, edit dice: Dice) -> Stray {
  letters = name.bytes.filter(character => character is 'A'..='Z')
  Stray {
    character: letters[dice.below(letters.size)],
    font: if dice.chance(0.35) { :tall } else { :small },
    center: tile.place(),
    velocity: vec2(dice.between(-3, 3), dice.between(-2, 1)),
    spin: dice.between(0.35, 0.8),
  }
}

pub fn tumble(edit strays: List<Stray>) {
  for edit stray in strays {
    stray.age += 1
    if stray.age % hop_ticks != 0 { continue }
    stray.velocity = stray.velocity.mix(vec2(0, 4.5), 0.25)
    stray.center += stray.velocity
    stray.turn += stray.spin
  }

  strays.retain(stray => stray.age < lifetime_ticks)
}

pub fn Stray.paint(self, edit picture: Picture) {
  glyph = @font.glyph(@character)
  for y in -1..=@font.height {
    for x in -1..=glyph.width { @paint_dot(edit picture, x, y, palette.card) }
  }

  ink = if abs(cos(@turn)) > 0.6 { palette.gleam } else { palette.heading }
  for (x, y) in glyph.dots { @paint_dot(edit picture, x, y, ink) }
}

fn Stray.paint_dot(self, edit picture: Picture, x: Int, y: Int, ink: Face) {
  place = @center + vec2(F32(x - 2), F32(y - @font.height / 2) * cos(@turn))
  if Tile.nearest(place) is some(tile) { picture.set(tile, ink) }
}
