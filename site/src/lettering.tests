import ./helpers { all_services }
import ./train { Service }

test "the time that's shown includes the delay, and runs past midnight" {
  var late = Train.waiting(Service { destination: "EVENTUALLY", due: 23 * 60 + 50 })
  _ = late.step(150)
  expect standing(late, 0).map(label => label.text) == ["00:05", "EVENTUALLY", "+15"]
}

test "every name fits between its time and the longest delay" {
  var buried = Train.waiting(each(all_services()))
  _ = buried.step(columns * board.row_height)
  expect time(buried, 0).right() + 2 < name(buried, 0).left
  expect name(buried, 0).right() + 2 < delay(buried, 0).left
}

test "a name comes in from beyond the left edge, and goes out beyond the right" {
  var passing = Train.arriving(each(all_services()))
  expect engine_for(name(passing, 0)).right() <= 0
  while passing.stage != :leaving(leaving_ticks) {
    before = name(passing, 0).left
    _ = passing.step(0)
    expect before <= name(passing, 0).left <= before + 4
  }

  expect name(passing, 0).left >= columns
}
