import ./helpers { ledges_under, tile }
import ./world

test "a ledge reaches a tile past its letter" {
  ledges = ledges_under("I", 50, 40)
  expect [48, 49, 52, 53].map(x => ledges.holds(tile(x, 40))) == [false, true, true, false]
}

test "a brushed letter holds nothing for ten seconds after the press" {
  var ledges = ledges_under("I", 50, 40)
  ledges.warm(tile(50, 40), :viewer)
  ledges.release(:viewer)
  for _ in 1..10 * world.ticks_a_second { ledges.cool() }
  expect not ledges.holds(tile(50, 40))
  ledges.cool()
  expect ledges.holds(tile(50, 40))
}
