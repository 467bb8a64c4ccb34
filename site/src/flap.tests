import ./palette

const pixel = vec2(0.05, 0.05)

fn is_amber(flap: Flap, y: F32) -> Bool { flap.color_at(vec2(0.5, y), pixel).r > 0.3 }

test "a new face is uncovered from the top down" {
  var flap = Flap { from: palette.blank, to: palette.blank }, seen = List<List<Bool>>()
  for _ in 0..3 {
    flap.turn_toward(palette.amber, 0.34 / turns_a_second)
    seen.push([0.1, 0.4, 0.6, 0.9].map(y => is_amber(flap, F32(y))))
  }

  expect seen == [[true, false, false, false], [true, true, true, false], [true, true, true, true]]
}

test "a flap can't change its mind in the middle of a turn" {
  var flap = Flap { from: palette.blank, to: palette.amber, turn: 0.5 }
  flap.turn_toward(palette.red, 1)
  expect flap.to == palette.amber
  flap.turn_toward(palette.red, 0.01)
  expect flap.from == palette.amber and flap.to == palette.red and flap.turn < 0.5
}

test "a lettered flap shows its letter the right way round" {
  flap = Flap { from: palette.blank, to: face.with_letter(palette.amber, 'L') }
  expect flap.color_at(vec2(0.3, 0.1), pixel).r > 0.5
    and flap.color_at(vec2(0.7, 0.9), pixel).r > 0.5
  expect flap.color_at(vec2(0.7, 0.1), pixel).r < 0.1
}

test "a hurried face cuts a turn short, and is up within a tick" {
  var flap = Flap { from: palette.blank, to: palette.powder, turn: 0.2 }
  flap.turn_toward(face.hurried(palette.amber), 1.0 / 30.0)
  expect flap.turn == 1 and is_amber(flap, 0.9) and flap.color_at(vec2(0.5, 0.9), pixel).b < 0.1
}
