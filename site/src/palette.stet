// The colors that the board's flaps come in.
import shading { srgb }
import ./face { Face }

fn plain(hex: u32) -> Face { face.of(srgb(hex)) }

fn shades(hexes: [u32]) -> List<Face> { hexes.map(plain) }

pub const blank = plain(0x0d121c)
pub const strip = plain(0x15151b)
pub const card = plain(0x1c1006)
pub const heading = plain(0xb87a2c)
pub const amber = plain(0xff9418)
pub const gleam = plain(0xffbf5e)
pub const orange = plain(0xff6616)
pub const red = plain(0xff3526)
pub const ice = plain(0x3cc4ff)
pub const green = plain(0x38d868)
pub const powder = plain(0xf2f7ff)

pub const falling_snow = shades([0xdfe8f8, 0x8798b8, 0x56668a, 0x394662])
pub const haze = shades([0x1f2940, 0x2f3c58, 0x435373, 0x5a6c90, 0x7486ab, 0x91a3c5, 0xb0bfdc])

pub const drift = shades([0xffffff, 0xdfe8f8, 0xc8d5ee, 0xb5c5e6, 0xa6b7de, 0x98a9d4, 0x8c9bc8])

pub const green_wool = shades([0x1c9c6c, 0x11644c, 0xffe9cf])
pub const red_wool = shades([0xd4233c, 0x8e1530, 0xffe9cf])

pub fn is_background(shown: Face) -> Bool { shown == blank or shown == strip }
