// Random numbers that a seed repeats. They come from shading's hash, which needs no 64-bit numbers
// and so is quick in a browser.
import shading

pub type Dice { count: u32 }

pub fn Dice.new(seed: u32) -> Dice { Dice { count: seed *% 0x9e3779b9 } }

// This is at least 0, and less than 1.
pub fn Dice.roll(edit self) -> F32 {
  @count = @count +% 1
  shading.random(@count)
}

pub fn Dice.chance(edit self, probability: F32) -> Bool { @roll() < probability }

pub fn Dice.between(edit self, low: F32, high: F32) -> F32 { shading.mix(low, high, @roll()) }

pub fn Dice.below(edit self, limit: Int) -> Int {
  require limit >= 1

  (@roll() * F32(limit)).to_int_clamped(0, limit - 1)
}
