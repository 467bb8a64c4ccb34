import ./helpers { ledges_under, tile }
import ./services
import ./train { Service }

const top = board.letter_top(0)

fn painted(ticks: Int, ledges: Ledges) -> Picture {
  var late = Train.waiting(Service { destination: "HHHHHHHHHHHHHH", due: 0 })
  for _ in 0..ticks { _ = late.step(700) }
  var picture = Picture.filled(palette.blank)
  paint_train(edit picture, late, 0, ledges)
  picture
}

fn gleaming(picture: Picture) -> List<board.Tile> {
  tiles = List.filled_by(board.tile_count, index => board.Tile.from_index(index))
  tiles.filter(each_tile => picture.at(each_tile) == palette.gleam)
}

test "the top halves of letters riffle as a clatter passes, and then settle" {
  riffling = gleaming(painted(13, Ledges()))
  expect riffling.size > 50 and riffling.all(dot => 53 < dot.x < 125 and dot.y < top + 4)
  expect gleaming(painted(30, Ledges())).is_empty()
}

test "a brushed letter gleams down to its foot, and a long delay is red" {
  var ledges = ledges_under("H", 47, top)
  ledges.warm(tile(47, top), :viewer)
  picture = painted(30, ledges)
  expect gleaming(picture) == List.filled_by(9, down => tile(47, top + down))
  expect picture.at(tile(209, top + 4)) == palette.red
}

// A time fills columns 6 to 35, so the three after it end at 38.
test "a moving name and its engine show whole, but only from the fourth column after the time" {
  set_time_limit(2m)
  number = each(0..services.destinations.size)
  row = Row(number % row_count)
  var passing = Train.arriving(services.numbered(number))
  while passing.stage != :gone {
    var picture = Picture.filled(palette.blank), wanted = Picture.filled(palette.blank)
    paint_train(edit picture, passing, row, Ledges())

    name = lettering.name(passing, row)
    for (label, ink) in [(name, palette.amber), (lettering.engine_for(name), palette.green)] {
      label.each_tile(dot => if dot.x > 38 { wanted.set(dot, face.hurried(ink)) })
    }

    if passing.stage is :leaving(_) {
      wanted.write(Label { text: "+0", font: :tall, left: 6, top: name.top }, palette.green)
    } else {
      wanted.write(lettering.time(passing, row), palette.amber)
    }

    if passing.stage != :waiting {
      expect (passing.stage, picture == wanted) == (passing.stage, true)
    }

    _ = passing.step(0)
  }
}

test "the night train pulls out with its time in green, since it has no cost" {
  var night_train = Train.waiting(services.night_train(:monday))
  for load in [200, 0] { _ = night_train.step(load) }

  var picture = Picture.filled(palette.blank)
  paint_train(edit picture, night_train, 0, Ledges())
  time = Label { text: "00:19", font: :tall, left: 6, top }
  expect time.tiles().all(dot => picture.at(dot) == palette.green)
}
