import ../helpers { heap, mouse_moves, snow_for, tile }
import ../pointer { Move }

// ## The offer

type Deed = nothing | key | impatience | sweep | booking

fn act(edit world: World, deed: Deed) {
  match deed {
    :nothing => {}
    :key => world.send_porter(5)
    :impatience => world.porter = :resting(0)
    :sweep => for hand in [Hand.pressing(on_tops(5, 0)), :pressing(on_tops(5, 215)), :away] {
      world.move_hand(hand)
    }
    :booking => world.book_retry()
  }
}

test "from Tuesday on, a report opens with the offer of another try, and then asks for a sweep" {
  set_time_limit(2m)
  (day, destination) = each(
    (Day.monday, "TUESDAY"),
    (:tuesday, "WEDNESDAY"),
    (:wednesday, "THURSDAY"),
    (:thursday, "FRIDAY"),
    (:friday, "THE WEEKEND"),
  )
  request = "PLEASE SWEEP THE NIGHT TRAIN TO {destination}."
  var world = snowy_report_of(day)
  for _ in 0..134 {
    expect said(world) == (if day == :monday { request } else { offer })
    world.step()
  }

  expect said(world) != offer and (said(world) == request) == (day != :monday)
}

test "the porter sets off unannounced during the offer, but is announced at Monday's report" {
  set_time_limit(2m)
  (day, page, tomorrow) = each(
    (Day.monday, "A PORTER WILL NOW DEMONSTRATE THE MITTEN.", "TUE"),
    (Day.tuesday, offer, "WED"),
  )
  var world = snowy_report_of(day)
  run(edit world, ticks_a_second)
  world.send_porter(5)
  run(edit world, 2 * ticks_a_second)
  expect world.porter is :sweeping(5, _) and said(world) == page

  skip_ahead(edit world)
  expect has_header(world, "{tomorrow}: 18 TO GO, 0 MINS LOST")
}

test "only a booking or the departure cuts the offer short, and the request follows if still needed" {
  set_time_limit(10m)
  (deed, deeds_tick) = (each(Deed.all), each(1, 60, 115, 133))
  var world = snowy_report_of(:wednesday), has_porter_come = false
  for tick in 1..=200 {
    if tick == deeds_tick { act(edit world, deed) }
    world.step()
    has_porter_come = has_porter_come or world.porter is :sweeping(_, _)
    is_settled = world.is_booked or world.departures > 0
    expect (said(world) == offer) == (tick < 134 and not is_settled)
    expect (said(world) == "PLEASE SWEEP THE NIGHT TRAIN TO THURSDAY.")
      == (tick >= 134 and not is_settled and not has_porter_come)
  }

  expect has_porter_come == (deed is :key | :impatience)
}

test "a booking replaces the offer at once, and the next report makes it again" {
  var world = snowy_report_of(:tuesday)
  run(edit world, ticks_a_second)
  world.book_retry()
  expect said(world) == "TUESDAY AGAIN, THEN."
  for _ in 0..2 { skip_ahead(edit world) }
  expect world.report()[0] == "TUESDAY IS OVER" and said(world) == offer
}

// ## Booking

test "a booking brings the same evening back once, and then the week goes on" {
  set_time_limit(2m)
  (day, night_train, again, following) = each(
    (Day.tuesday, "WEDNESDAY", "WOOLLY BOTTOM", "TARRY-BY-THE-WAY"),
    (:wednesday, "THURSDAY", "TARRY-BY-THE-WAY", "SLEETHORPE"),
    (:thursday, "FRIDAY", "SLEETHORPE", "HAILSTONE HEATH"),
    (:friday, "THE WEEKEND", "HAILSTONE HEATH", "DITHERING MAGNA"),
  )
  var world = report_of(day), unbooked = report_of(day)
  world.book_retry()
  expect said(world) == "{day.title} AGAIN, THEN."
  expect world.rows_in_words()[5] == "23:59 to {night_train}, arriving"

  skip_ahead(edit world)
  expect has_header(world, "{day.title.first_bytes(3)}: 18 TO GO, 0 MINS LOST")
  expect said(world) == "{night_train} HAS LEFT WITHOUT US."
  expect world.rows_in_words()[0] == "17:02 to {again}, arriving"
  expect world.weather().strength == unbooked.weather().strength

  for _ in 0..2 { skip_ahead(edit world) }
  skip_ahead(edit unbooked)
  expect world.timetable == unbooked.timetable and said(world) == said(unbooked)
  expect world.rows_in_words()[0] == "17:02 to {following}, arriving"
}

test "booking twice changes nothing more" {
  var world = report_of(:wednesday)
  world.book_retry()
  run(edit world, 20)
  once = copy world
  world.book_retry()
  expect world == once
}

test "nothing can be booked on Monday, or at any tick of Tuesday before its report" {
  set_time_limit(2m)
  var world = bare_monday()
  (dusting, bare) = (snow_for([0, 0, 1]), Snow())
  var ticks = 0
  while world.timetable.evening.day == :monday or not world.timetable.is_night() {
    announcer = copy world.announcer
    world.book_retry()
    expect not world.is_booked and world.announcer == announcer

    // The third row lags, so that the trains don't all leave together.
    _ = world.timetable.step(if ticks % 500 < 400 { dusting } else { bare })
    ticks += 1
  }
}

test "an evening can still be booked at its report's last tick" {
  var world = report_of(:tuesday)
  skip_night_train_to(edit world, :gone)
  world.book_retry()
  world.step()
  expect has_header(world, "TUE: 18 TO GO, 0 MINS LOST")
}

test "a booking in the tick of the night train's departure goes unannounced, but holds" {
  set_time_limit(2m)
  var world = snowy_report_of(:tuesday)
  run(edit world, 4 * ticks_a_second)
  expect world.timetable.is_waiting(5)
  act(edit world, :sweep)
  act(edit world, :booking)
  world.step()
  expect said(world) == "WEDNESDAY IS NOW DEPARTING. STAND CLEAR." and world.departures == 1
  while world.timetable.is_night() {
    expect said(world) != "TUESDAY AGAIN, THEN."
    world.step()
  }

  expect has_header(world, "TUE: 18 TO GO, 0 MINS LOST")
  expect said(world) == "WEDNESDAY HAS LEFT WITHOUT US."
}

// ## Booking by a tap

test "a tap anywhere on the header books the evening, however brief it is" {
  set_time_limit(2m)
  var world = report_of(:tuesday)
  tap(edit world, each(tile(0, 0), tile(108, 4), tile(215, 8)), each(0, 5))
  expect said(world) == "TUESDAY AGAIN, THEN." and world.is_booked
}

test "a tap may wobble by three tiles, and books nothing until it's lifted" {
  var world = report_of(:tuesday)
  moves = mouse_moves([
    :pressing(vec2(20, 4)),
    :pressing(vec2(70, 4)),
    :over(vec2(70, 4)),
    :pressing(vec2(100, 4)),
    :pressing(vec2(103, 4)),
    :over(vec2(103, 4)),
  ])
  play(edit world, moves[..5], ticks_apart: 1)
  expect not world.is_booked
  play(edit world, moves[5..])
  expect world.is_booked
}

test "a tap elsewhere, a drag, a hover and a press that's cut off book nothing" {
  set_time_limit(2m)
  tuesday = report_of(:tuesday)
  middle = Hand.pressing(vec2(108, 4))
  paths: List<List<Hand>> = [
    [:pressing(on_tops(1, 108)), :away],
    [:pressing(vec2(108, 9)), :away],
    [:pressing(vec2(108, -1)), :away],
    [:pressing(vec2(216, 4)), :away],
    [:pressing(vec2(58, 4)), middle, :away],
    [:pressing(vec2(104, 4)), middle, :over(vec2(108, 4))],
    [middle, :pressing(vec2(158, 4)), middle, :away],
    [:over(vec2(108, 4)), :away],
  ]
  cut_off: List<Move> = [Move { hand: middle }, Move { hand: :away }]
  cancelled = mouse_moves([middle, :away], ending: :cancelled)
  ticks_apart = each(0, 1)
  for gesture in paths.map(path => mouse_moves(path)) + [cut_off, cancelled] {
    var world = copy tuesday
    play(edit world, gesture, ticks_apart: ticks_apart)
    world.step()
    expect (gesture, world.is_booked) == (gesture, false)
  }
}

test "a tap on the header books nothing at Monday's report, or while the 18th train pulls out" {
  var world = report_of(:monday)
  tap(edit world, tile(108, 4), 1)
  skip_ahead(edit world)
  while world.timetable.evening.to_go() > 0 { _ = world.timetable.step(Snow()) }
  tap(edit world, tile(108, 4), 1)
  expect has_header(world, "TUE: 0 TO GO, 0 MINS LOST") and world.report().is_empty()

  for _ in 0..2 { skip_ahead(edit world) }
  expect has_header(world, "WED: 18 TO GO, 0 MINS LOST")
}

test "a tap as the night train pulls out and two presses of R are one booking" {
  var world = report_of(:wednesday)
  skip_night_train_to(edit world, :leaving(60))
  tap(edit world, tile(108, 4), 3)
  expect said(world) == "WEDNESDAY AGAIN, THEN."
  announcer = copy world.announcer
  for _ in 0..2 { world.book_retry() }
  expect world.announcer == announcer

  skip_ahead(edit world)
  expect world.rows_in_words()[0] == "17:02 to TARRY-BY-THE-WAY, arriving"
  for _ in 0..2 { skip_ahead(edit world) }
  expect has_header(world, "THU: 18 TO GO, 0 MINS LOST")
  expect world.rows_in_words()[0] == "17:02 to SLEETHORPE, arriving"
}

// ## The report's snow

// Snow that has lain on something, or been moved by something.
fn stale_flakes(world: World) -> List<Tile> {
  world.snow.tiles_where(
    cell => cell is :lying(_) or (cell is :flying(flight) and flight.kind is not :fresh)
  )
}

fn outbound_flakes(world: World) -> List<Tile> {
  world.snow.tiles_where(cell => cell is :flying(flight) and flight.kind is :outbound)
}

fn lying_flakes(world: World) -> Int { world.snow.cells.count(cell => cell.is_lying()) }

type Burial = frozen_layer | fridays_squall | every_tile
type Meddling = nobody | porter | still_hand | wild_hand

test "a retry pours the report's snow over the edges before its trains are in, whoever meddles" {
  set_time_limit(10m)
  (burial, meddling) = (each(Burial.all), each(Meddling.all))
  var world = World { ..leaving_report(:friday, 1), tick: 1400 }, dice = Dice(5)
  world.follow_lettering()
  match burial {
    :frozen_layer => {}
    :fridays_squall => for _ in 0..600 { world.move_snow(world.weather()) }
    :every_tile => heap(edit world.snow, 0, board.columns, board.footer_top, board.footer_top)
  }

  world.step()
  gathered = stale_flakes(world).size
  expect gathered > 400

  world.step()
  expect outbound_flakes(world) == stale_flakes(world)
  if meddling == :porter { world.send_porter(4) }

  // The trains are in after 111 ticks, and other dice may need a few more than these.
  for _ in 0..90 {
    if meddling == :still_hand { world.move_hand(:pressing(on_tops(5, 20))) }
    if meddling == :wild_hand {
      world.move_hand(:pressing(vec2(dice.between(0, 215), dice.between(0, 121))))
    }

    // A flake that landed or was caught would no longer be outbound.
    inland = outbound_flakes(world).count(flake => 8 <= flake.x < 208 and flake.y < 114)
    world.step()
    expect outbound_flakes(world).size >= inland
  }

  expect outbound_flakes(world).is_empty() and world.snow.spilled >= gathered
}

test "a retry's trains get the storm's snow and none of the report's, unlike the next evening's" {
  set_time_limit(5m)
  var bare = leaving_report(:tuesday, 0), buried = leaving_report(:tuesday, 8)
  var unbooked = World { ..buried, is_booked: false }
  run(edit bare, 113)
  run(edit buried, 113)
  run(edit unbooked, 113)
  expect lying_flakes(bare) > 0 and lying_flakes(buried) < lying_flakes(bare) * 2
  expect lying_flakes(unbooked) > 500
}

test "a retry leaves the falling snow alone, so the storm can still catch its first six" {
  set_time_limit(5m)
  var world = snowy_report_of(:wednesday)
  run(edit world, 20 * ticks_a_second)
  world.book_retry()
  sweep(edit world, 5, ticks: 27)
  while not world.timetable.is_waiting(0) { world.step() }
  world.step()
  expect has_header(world, "WED: 18 TO GO, 0 MINS LOST") and outbound_flakes(world).is_empty()
}

// ## Bests

test "every try competes for its day's best" {
  var world = report_of(:monday)
  mondays = world.bests.on(:monday)
  for (minutes, verdict) in [
    (300, "YOUR BEST TUESDAY YET"),
    (240, "YOUR BEST TUESDAY YET"),
    (260, "BEST TUESDAY: 240"),
  ] {
    world.book_retry()
    skip_ahead(edit world)
    finish_evening(edit world, minutes)
    expect world.report()[1] == "{minutes} MINS LOST" and world.report()[4] == verdict
  }

  expect Day.all.map(day => world.bests.on(day)) == [mondays, 240, none, none, none]
}

test "left to the porter, a second Tuesday beats the first" {
  set_time_limit(20m)
  var world = World(1)
  while world.report().first() != "TUESDAY IS OVER" { world.step() }
  world.book_retry()
  while not world.report().is_empty() { world.step() }
  while world.report().is_empty() { world.step() }
  expect world.report()[1..3] == ["1331 MINS LOST", "WORST: +87 FLURRY ST EDMUND"]
  expect world.report()[4] == "YOUR BEST TUESDAY YET"
}
