import ./helpers { tile }
import ./services

fn lines_covered(stray: Stray) -> Int {
  var picture = Picture.filled(palette.blank)
  stray.paint(edit picture)
  picture.faces.chunks(board.columns)
    .list()
    .count(line => line.any(shown => shown != palette.blank and shown != palette.card))
}

test "a stray is squashed as it turns edge on" {
  stray = Stray { character: 'E', font: :tall, center: vec2(50, 50) }
  expect [0.0, 1.05, 1.57].map(turn => lines_covered(Stray { ..stray, turn: F32(turn) }))
    == [9, 5, 1]
}

test "a stray comes from the name, falls, and is gone in a few seconds" (seed: u32) {
  var dice = Dice(seed)
  var strays: List<Stray> = [Stray.shaken_from("RIME", tile(50, 20), edit dice)]
  for _ in 0..45 { tumble(edit strays) }
  expect strays is [stray] and "RIME".bytes.has(stray.character) and stray.center.y > 30
  for _ in 0..60 { tumble(edit strays) }
  expect strays.is_empty()
}

test "every destination has a letter to lose" {
  name = services.destinations[each(0..services.destinations.size)]
  var dice = Dice(1)
  expect name.bytes.has(Stray.shaken_from(name, tile(50, 20), edit dice).character)
}
