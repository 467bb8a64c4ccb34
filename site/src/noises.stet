// The board's sounds, as samples from -1 to 1. They're all worked out here, and none is recorded.
import math { tau }
import shading { exp, sin, smoothstep }
import ./dice { Dice }

pub const samples_a_second = 24_000

// Three seconds of flaps landing, each a tick of noise over a short ring. It loops without a seam.
pub fn rattle() -> List<F32> {
  var samples = List.filled(3 * samples_a_second, F32(0)), dice = Dice(1)
  for _ in 0..330 {
    start = dice.below(samples.size)
    (pitch, loudness) = (dice.between(1100, 2600), dice.between(0.05, 0.25))
    for k in 0..300 {
      time = seconds_at(k)
      click = (sin(time * pitch * tau) * 0.6 + dice.between(-1, 1)) * exp(-time * 520)
      samples[(start + k) % samples.size] += click * loudness
    }
  }

  samples
}

// White noise with its highs smoothed away.
pub fn wind() -> List<F32> {
  var samples = List<F32>(), dice = Dice(2), level: F32 = 0
  for _ in 0..4 * samples_a_second {
    level += (dice.between(-1, 1) - level) * 0.07
    samples.push(level)
  }

  samples
}

// A short toot and a long one, on a minor chord.
pub fn whistle() -> List<F32> {
  List.filled_by(samples_a_second * 13 / 10, k => {
    time = seconds_at(k)
    chord = sin(time * 523 * tau) + sin(time * 622 * tau) + sin(time * 784 * tau)
    chord * 0.25 * (toot(time, 0, 0.25) + toot(time, 0.33, 1.3))
  })
}

fn toot(time: F32, start: F32, end: F32) -> F32 {
  smoothstep(start, start + 0.05, time) * smoothstep(end, (start + end) / 2, time)
}

fn seconds_at(sample: Int) -> F32 { F32(sample) / F32(samples_a_second) }

test "each sound can be heard, and none clips" {
  samples = each(rattle(), wind(), whistle())
  expect samples.any(sample => sample > 0.2) and samples.all(sample => sample.abs() < 1)
}
