// Turns the browser's frames, which come at any rate, into the world's ticks.
import ./world { ticks_a_second }

const tick_seconds = 1.0 / F64(ticks_a_second)

// A hidden tab gets no frames, and the world doesn't try to make up for them.
const longest_frame_seconds = 0.11

// At 30 or 60 frames a second, a clock that began at 0 would have each tick fall due just as a
// frame does, and the least jitter would put it off to the next. A quarter of a tick keeps the two
// apart.
const head_start = tick_seconds / 4.0

// The flaps turn for `seconds`, and the world takes `ticks_due` steps. `input_ticks` is how long
// input has been gathering, which is since the last frame that had a tick.
pub data Frame { seconds: F32, ticks_due: Int, input_ticks: F32 }

// The two times are in milliseconds. `unspent` is the seconds that have yet to make up a tick.
pub type FrameClock { last_frame: F64, last_tick: F64, unspent: F64 = head_start }

pub fn FrameClock.new(now: F64) -> FrameClock { FrameClock { last_frame: now, last_tick: now } }

pub fn FrameClock.advance(edit self, now: F64) -> Frame {
  seconds = min((now - @last_frame) / 1000.0, longest_frame_seconds)
  input_ticks = F32((now - @last_tick) / 1000.0 / tick_seconds)
  @last_frame = now

  @unspent += seconds
  var ticks_due = 0
  while @unspent >= tick_seconds {
    @unspent -= tick_seconds
    ticks_due += 1
  }

  if ticks_due > 0 { @last_tick = now }
  Frame { seconds: F32(seconds), ticks_due, input_ticks }
}
