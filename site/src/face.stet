// What a flap has printed on it: a color, and sometimes a tiny letter. Each face is packed into one
// number, since a whole board of them goes to the GPU at every tick.
import shading { Rgb, Rgba, sqrt }

// The low three bytes are the color, and the next seven bits are the letter.
pub type Face = u32

const hurry_bit: u32 = 1 << 31

// A byte of a color's square root keeps the dark shades apart.
pub fn of(color: Rgb) -> Face { color.map(sqrt).with_alpha(0).to_bytes() }

pub fn color(face: Face) -> Rgb {
  root = Rgba.from_bytes(face).rgb()
  root * root
}

pub fn mix(from: Face, to: Face, share: F32) -> Face { of(color(from).mix(color(to), share)) }

pub fn with_letter(face: Face, character: u8) -> Face { (face & 0xffffff) | (u32(character) << 24) }

// This is 0 for a plain face.
pub fn letter(face: Face) -> u8 { u8.wrap((face & ~hurry_bit) >> 24) }

// A flap snaps to and from a hurried face, which keeps a shape legible while it moves.
pub fn hurried(face: Face) -> Face { face | hurry_bit }

pub fn is_hurried(face: Face) -> Bool { (face & hurry_bit) != 0 }
