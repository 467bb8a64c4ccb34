import ./helpers { ledges_under, tile }

test "a ledge reaches a tile past its letter" {
  ledges = ledges_under("I", 50, 40)
  expect [48, 49, 52, 53].map(x => ledges.holds(tile(x, 40))) == [false, true, true, false]
}

test "a brushed letter holds nothing until it has cooled" {
  var ledges = ledges_under("I", 50, 40)
  ledges.warm(tile(50, 40))
  for _ in 1..warm_ticks { ledges.cool() }
  expect not ledges.holds(tile(50, 40))
  ledges.cool()
  expect ledges.holds(tile(50, 40))
}
