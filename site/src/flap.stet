// One hinged tile, as the GPU turns it and draws it. The hinge runs across its middle, and the
// upper leaf falls forward over the lower, which uncovers the next face.
import math { pi }
import shading { Rgb, Vec2, abs, cos, floor, fract, rgb, saturate, sin, smoothstep, vec2 }
import ./face { Face }
import ./font { Font }

const turns_a_second: F32 = 15
const hurried_turns_a_second: F32 = 44

// A lettered flap is stiff, so that it's seen half turned.
const lettered_turns_a_second: F32 = 5

// `turn` runs from 0 to 1 as the tile changes from one face to the other.
pub data Flap { from: Face, to: Face, turn: F32 = 1 }

// A flap finishes each turn before it starts the next, unless it's hurried.
pub fn Flap.turn_toward(edit self, wanted: Face, seconds: F32) {
  // A tile gets a new face only by turning to it from the one that it had, and only if it's wanted.
  claim if @to == old @to { @from == old @from } else { @from == old @to and @to == wanted }
  claim if old @turn >= 1 { @to == wanted }

  // At 60 frames a second, even the quickest hinge is caught partway through its turn.
  claim if @to != old @to and 0 <= seconds <= 0.021 { 0 <= @turn < 1 }

  is_ready = @turn >= 1 or face.is_hurried(wanted)
  if is_ready and wanted != @to { self = Flap { from: @to, to: wanted, turn: 0 } }
  @turn = min(@turn + @speed() * seconds, 1)
}

fn Flap.speed(self) -> F32 {
  if face.is_hurried(@from) or face.is_hurried(@to) { return hurried_turns_a_second }
  if face.letter(@from) != 0 or face.letter(@to) != 0 { return lettered_turns_a_second }
  turns_a_second
}

pub fn Flap.mean_color(self) -> Rgb { face.color(@from).mix(face.color(@to), @turn) }

// `uv` runs from (0, 0) to (1, 1) across the tile, and `pixel` is a pixel's size in those units.
pub fn Flap.color_at(self, uv: Vec2, pixel: Vec2) -> Rgb {
  // These two are measured down from the hinge, and run from -1 to 1.
  (height, tip) = (uv.y * 2 - 1, -cos(@turn * pi))
  tilt = sin(@turn * pi)

  shadow = 1 - 0.65 * tilt * smoothstep(-0.2, 0.2, height)
  behind = printed(if height < 0 { @to } else { @from }, uv) * shadow
  if height * tip <= 0 { return behind }

  // The leaf is foreshortened. It turns away from the lamps as it falls, and glints as it lands.
  on_leaf = vec2(uv.x, 0.5 + 0.5 * height / max(abs(tip), 0.01))
  leaf = if tip < 0 {
    printed(@from, on_leaf) * (1 - 0.5 * tilt)
  } else {
    printed(@to, on_leaf) * (1 + 0.4 * tilt) + rgb(0.02, 0.025, 0.035) * tilt
  }

  behind.mix(leaf, saturate((abs(tip) - abs(height)) / (2 * pixel.y) + 1))
}

// Each letter of the small font is a number here, with five bits to a line.
const tiny_letters: List<u32> = List.filled_by(256, character => {
  glyph = Font.small.glyph(u8(character))
  indent = (5 - glyph.width) / 2
  u32(glyph.dots.sum(((x, y)) => 1 << (y * 5 + x + indent)))
})

fn printed(shown: Face, uv: Vec2) -> Rgb {
  if face.letter(shown) == 0 { return face.color(shown) }
  (x, y) = ((uv.x * 5.6 - 0.3).to_int_clamped(0, 4), (uv.y * 5.6 - 0.3).to_int_clamped(0, 4))
  is_inked = ((tiny_letters[face.letter(shown)] >> (y * 5 + x)) & 1) == 1
  face.color(shown) * (if is_inked { 1.3 } else { 0.02 })
}

// How much light the tiles give back at a place on the board, given their gaps, their hinges and
// the slight lean of each leaf.
pub fn relief(place: Vec2, pixel: Vec2) -> F32 {
  between_columns = stripes(place.x, 0.13, pixel.x)
  between_lines = stripes(place.y, 0.12, pixel.y)
  hinge = stripes(place.y + 0.5, 0.05, pixel.y)
  lean = 1 + 0.1 * sin(fract(place.y) * 2 * pi)
  (1 - between_columns) * (1 - between_lines) * (1 - hinge) * lean
}

// The share of a pixel that's covered by stripes at each whole number. It's worked out exactly,
// because a stripe is often thinner than a pixel, and sampling it would make moiré.
fn stripes(at: F32, width: F32, pixel: F32) -> F32 {
  (start, end) = (fract(at) + (width - pixel) / 2, fract(at) + (width + pixel) / 2)
  whole_stripes = (floor(end) - floor(start)) * width
  (whole_stripes + min(fract(end), width) - min(fract(start), width)) / pixel
}
