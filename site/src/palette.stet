// The colors that the board's flaps come in.
import shading { srgb }
import ./face { Face }

fn plain(hex: u32) -> Face { face.of(srgb(hex)) }

pub const blank = plain(0x0d121c)
pub const strip = plain(0x15151b)
pub const rule = plain(0x47301a)
pub const heading = plain(0xb87a2c)
pub const amber = plain(0xff9418)
pub const orange = plain(0xff6616)
pub const red = plain(0xff3526)
pub const green = plain(0x62e887)
pub const snow = plain(0xf2f7ff)
