import ../helpers { heap, tile, train_on }

// Whether a label's tiles are lit, and the others around them aren't. Tiles with snow don't count.
fn reads(world: World, picture: Picture, label: Label) -> Bool {
  var ink = Set<Tile>()
  label.each_tile(dot => ink.add(dot))
  for y in label.top..label.top + board.letter_height {
    for x in label.left - 3..label.right() + 3 {
      spot = tile(x, y)
      if world.snow.has_flake(spot) { continue }
      if palette.is_background(picture.at(spot)) == ink.has(spot) { return false }
    }
  }

  true
}

fn ice_in(picture: Picture) -> List<Bool> { picture.faces.map(shown => shown == palette.ice) }

test "the picture spells out the time and the delay that a row's flakes come to" {
  (row, width, depth, time, late) = each(
    (0, 31, 1, "17:06", "+4"),
    (1, 100, 8, "18:30", "+80"),
    (2, 89, 9, "18:39", "+81"),
    (3, 100, 10, "19:03", "+100"),
    (4, 130, 17, "21:12", "+221"),
    (5, 100, 3, "18:09", "+30"),
  )
  var world = bare_monday()
  heap(edit world.snow, 45, width, board.row_end(row), depth)
  for _ in 0..30 { _ = world.timetable.step(world.snow) }

  (picture, top) = (world.picture(), board.letter_top(row))
  expect reads(world, picture, Label { text: time, font: :tall, left: 6, top })
  expect reads(world, picture, lettering.flush_right(late, :tall, top))
}

test "the time can be read all the while that the next train pulls in" {
  var world = World(1)
  sweep(edit world, 1, ticks: 8)
  while train_on(world.timetable, 1).stage is not :arriving(_) { world.step() }
  loop {
    bare = World { ..world, snow: Snow(), powder: Powder(), strays: [] }
    (picture, train) = (bare.picture(), train_on(world.timetable, 1))
    expect reads(bare, picture, lettering.time(train, 1))
    if train.stage == :waiting {
      name = Label { text: "CHILBLAIN CROSS", font: :tall, left: 47, top: board.letter_top(1) }
      expect reads(bare, picture, name)
      break
    }

    world.step()
  }
}

test "a train pulls out with its cost in green, however quickly it was swept" {
  set_time_limit(2m)
  var world = World(1)
  expect has_header(world, "MON: 18 TO GO, 0 MINS LOST")
  run(edit world, 8 * ticks_a_second)
  expect delay(world, 1) == 41

  sweep(edit world, 1, ticks: each(1, 4) * ticks_a_second, end: board.columns - 1)
  expect shows(world, at_margin("+41", 1), palette.green, end: 47)
  expect has_header(world, "MON: 17 TO GO, 41 MINS LOST")
}

test "a row stays blank once all 18 trains have come" {
  world = down_to_last_train()
  expect has_header(world, "MON: 1 TO GO, 0 MINS LOST")
  expect world.rows_in_words() == ["17:24 to LITTLE HOPE HALT, 1 minute late"]

  picture = world.picture()
  for row in 0..row_count {
    faces = picture.faces[board.row_top(row) * board.columns..board.row_end(row) * board.columns]
    expect faces.all(palette.is_background) == (row != 3)
  }
}

test "a row that looks swept counts the flakes on its delay too, and they hold its train" {
  (on_name, on_delay, count) = each((0, 48, "48"), (25, 30, "55"), (26, 0, ""))
  top = board.letter_top(2)
  var world = bare_monday()
  heap(edit world.snow, 50, on_name, top, 1)
  heap(edit world.snow, 204, 6, top, on_delay / 6)
  for _ in 0..30 { _ = world.timetable.step(world.snow) }
  expect train_on(world.timetable, 2).stage == :waiting

  var wanted = Picture.filled(palette.blank)
  if count != "" {
    wanted.write(Label { text: count, font: :small, left: 165, top: top - 2 }, palette.ice)
    wanted.write(Label { text: "FLAKES", font: :small, left: 165, top: top + 4 }, palette.ice)
  }

  (lit, unlit) = (world.picture(), World { ..world, tick: 10 }.picture())
  expect ice_in(unlit) == ice_in(wanted)
  expect (ice_in(lit) != ice_in(unlit)) == (count != "")
}

test "the picture shows each flake where it is, and no others" {
  snowy = World(1)
  (picture, bare) = (snowy.picture(), World { ..snowy, snow: Snow() }.picture())
  for y in 0..board.footer_top {
    for x in 0..board.columns {
      spot = tile(x, y)
      if palette.is_background(bare.at(spot)) {
        expect palette.is_background(picture.at(spot)) == not snowy.snow.has_flake(spot)
      } else if snowy.snow.is_lying(spot) {
        expect picture.at(spot) != bare.at(spot)
      }
    }
  }
}

// Monday's share is 89%. The rest is riffling, or behind snow, powder or a stray letter.
test "through a squall and a lull, over 82% of Friday's lettering shows in its own ink" {
  set_time_limit(5m)
  inks = [palette.amber, palette.orange, palette.red]
  var world = evening_of(:friday), is_inked = List<Bool>()
  for _ in 0..100 {
    run(edit world, 25)
    picture = world.picture()
    for label in world.standing_labels() {
      label.each_tile(dot => is_inked.push(inks.has(picture.at(dot))))
    }
  }

  expect is_inked.count(it => it) * 100 / is_inked.size > 82
}
