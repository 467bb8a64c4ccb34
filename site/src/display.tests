import ./world { World }

test "every tile that changes is caught turning, and ends up with the picture's face" {
  set_time_limit(2m)
  var world = World(1)
  var display = Display(world.picture()), shown = Picture.filled(palette.blank)
  for _ in 0..3 {
    wanted = world.picture()
    display.show(wanted)
    display.turn_flaps(1.0 / 60.0)
    for index, tile in await display.flaps.cells.read() {
      expect tile.to == wanted.faces[index]
      if tile.to == shown.faces[index] {
        expect tile.turn == 1
      } else {
        expect tile.from == shown.faces[index] and 0 < tile.turn < 1
      }
    }

    display.turn_flaps(0.25)
    flaps = await display.flaps.cells.read()
    expect flaps.all(tile => tile.turn == 1) and flaps.map(tile => tile.to) == wanted.faces

    shown = wanted
    for _ in 0..15 { world.step() }
  }
}
