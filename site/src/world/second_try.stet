// Trying an evening again, in the order that it happens. Its report offers it, the viewer books it,
// the night train goes, and the second try's first tick sends the report's snow off the board.
part of world

// Monday can be had again by reloading.
fn World.can_try_again(self) -> Bool { @timetable.is_night() and @timetable.evening.day != :monday }

// This is called as each report goes up.
fn World.offer_second_try(edit self) {
  if @can_try_again() { @announcer.offer_first() }
}

// R comes here, and so does a tap on the header.
pub fn World.book_retry(edit self) {
  claim @is_booked == (@timetable.is_night() and @timetable.evening.day != :monday)
  claim if @is_booked == old @is_booked { identical(self, old self) }
  claim identical(self, World { ..old self, is_booked: @is_booked, announcer: @announcer })

  if @is_booked or not @can_try_again() { return }
  @is_booked = true
  @announcer.hear(News { topic: :booking }, @timetable)
}

// Once the night train has gone, the timetable begins a booked evening again, and that uses the
// booking up. At the next tick it `is_starting_over`, and World.step then calls the two below.
fn World.step_timetable(edit self) -> List<Change?> {
  changes = @timetable.step(@snow, is_booked: @is_booked)
  if not @timetable.is_night() { @is_booked = false }
  changes
}

// The new times stand where the report did, and would keep what was frozen to it. So for this one
// tick, no lettering holds any snow.
fn World.let_go_of_snow(edit self) {
  claim identical(self, World { ..old self, ledges: @ledges })
  claim every tile: Tile { @ledges.is_warm(tile) == (old @ledges).is_warm(tile) }
  claim @has_no_ledges() and @ledges.is_set_on_rows()

  @ledges.follow([])
}

// This comes after all else that moves snow, so that none of it gets a chance to land.
fn World.pour_snow_away(edit self) {
  proved require @has_no_ledges()
  claim is_poured_away(@snow) and @is_only_disturbed(old self)

  pour_away(edit @snow, edit @dice)
}

// Sends all but the fresh snow past every row and off the board. It's heavy enough to get there
// while a train pulls in.
fn pour_away(edit snow: Snow, edit dice: Dice) {
  claim is_poured_away(snow) and snow.has_flakes_of(old snow)

  for index in 0..board.tile_count {
    invariant every i in 0..index { is_poured(snow.cells[i]) }

    tile = Tile.from_index(index)
    is_fresh = snow.at(tile) is :flying(flight) and flight.kind is :fresh
    if is_fresh or not snow.has_flake(tile) { continue }
    snow.change(tile, :flying(Flight {
      velocity: vec2(dice.between(-0.6, 0.6), 0),
      weight: 3,
      lands_from: never_lands,
      kind: :outbound,
    }))
  }
}
