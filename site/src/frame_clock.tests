// The frames come evenly, but for every third one, which is `jitter` milliseconds early.
fn ticks_due(frames: Int, frames_a_second: Int, jitter: F64 = 0.0) -> List<Int> {
  var clock = FrameClock(0.0), ticks = List<Int>()
  for frame in 1..=frames {
    now = F64(frame) * 1000.0 / F64(frames_a_second) - (if frame % 3 == 0 { jitter } else { 0.0 })
    ticks.push(clock.advance(now).ticks_due)
  }

  ticks
}

test "there are 30 ticks a second, at 10 frames a second or more" {
  frames_a_second = each(10, 24, 30, 60, 144)
  expect ticks_due(10 * frames_a_second, frames_a_second).sum() == 300
}

test "a little jitter doesn't make the ticks uneven" {
  expect ticks_due(6, 30, jitter: 2.0) == [1, 1, 1, 1, 1, 1]
  expect ticks_due(8, 60, jitter: 2.0) == [0, 1, 0, 1, 0, 1, 0, 1]
}

test "a long gap isn't made up, but the input that came in it is spread over all of it" {
  var clock = FrameClock(0.0)
  expect clock.advance(10.0).ticks_due == 0
  expect clock.advance(2000.0) == Frame { seconds: 0.11, ticks_due: 3, input_ticks: 60 }
  expect clock.advance(2100.0).input_ticks == 3
}
