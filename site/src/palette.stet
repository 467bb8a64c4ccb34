// The colors that the board's flaps come in.
import shading { srgb }
import ./face { Face }

fn plain(hex: u32) -> Face { face.of(srgb(hex)) }

pub const blank = plain(0x0d121c)
pub const strip = plain(0x15151b)
pub const rule = plain(0x47301a)
pub const heading = plain(0xb87a2c)
pub const amber = plain(0xff9418)
pub const gleam = plain(0xffd870)
pub const orange = plain(0xff6616)
pub const red = plain(0xff3526)
pub const green = plain(0x62e887)
pub const snow = plain(0xf2f7ff)

pub const distant_snow: List<Face> = [plain(0x9fb0cc), plain(0x66779a), plain(0x44526f)]

pub const drift: List<Face> =
  [0xffffff, 0xdfe8f8, 0xc8d5ee, 0xb5c5e6, 0xa6b7de, 0x98a9d4, 0x8c9bc8].map(hex => plain(u32(hex)))

pub fn is_background(shown: Face) -> Bool { shown == blank or shown == strip }
