// The words that the world's claims are written in. None of this runs, and it's kept apart from the
// code that it checks, even where it looks like a copy.
part of world

// From Tuesday on, the offer is up for all of the 111 ticks in which the night train pulls in,
// unless it has been taken.
spec fn World.keeps_offer_up(self) -> Bool {
  if not @timetable.is_night() or @timetable.evening.day == :monday or @is_booked { return true }
  some(:arriving(ticks)) = @timetable.trains[night_row]?.stage else return true
  @announcer.page.kind == :offer
    and @announcer.page.text == "TO TRY AGAIN, PRESS R OR TAP THE TOP LINE."
    and @announcer.age <= ticks + 1
}

// Neither the viewer nor the porter is about to touch the snow.
spec fn World.is_left_alone(self) -> Bool {
  @mitten.is_idle()
    and @porters_mitten.is_idle()
    and @porter is :resting(ticks)
    and (ticks > 0 or every row in 0..row_count { not @timetable.is_waiting(row) })
}

spec fn World.is_in_viewers_hands(self) -> Bool { @porter is :resting(_) and not @mitten.is_idle() }

// A clatter passes nine columns at each tick, and so its whole row in 24.
spec fn World.is_shaken(self, row: Row, train: Train?) -> Bool {
  clatter = train?.clatter else 0
  every tile: Tile {
    if slides.is_in_row(tile, row) and tile.x / 9 == 24 - clatter and @snow.is_lying(tile) {
      @slides.has_crack_over(tile, row) or slides.is_spared(row, tile.x) returned true
    }
  }
}

// No snow is left lying on these cracks, unless it's frozen to a letter.
spec fn World.has_loosened(self, cracks: Slides) -> Bool {
  every tile: Tile {
    if cracks.has_crack_at(tile) and @snow.is_lying(tile) { slides.is_frozen_on(@ledges, tile) }
  }
}

// A flake is still lying wherever one was frozen to a letter that's still there.
spec fn World.has_frozen_layer_of(self, before: World) -> Bool {
  every tile: Tile {
    if before.snow.is_lying(tile)
        and slides.is_frozen_on(before.ledges, tile)
        and slides.is_frozen_on(@ledges, tile) {
      @snow.is_lying(tile)
    }
  }
}

// The labels are listed here, so that the claims share no mistake with the code that gathers them.
spec fn World.holds_snow_on(self, waiting: Train?, row: Row) -> Bool {
  train = waiting else return false
  @ledges.holds_unless_warm(lettering.time(train, row))
    and @ledges.holds_unless_warm(lettering.name(train, row))
    and @ledges.holds_unless_warm(lettering.delay(train, row))
}

spec fn World.holds_snow_on_lines(self, lines: [Text]) -> Bool {
  every row in 0..row_count {
    if lines.get(row) is some(line) { @ledges.holds_unless_warm(lettering.report_line(line, row)) }
  }
}

spec fn World.has_cold_rows(self) -> Bool {
  every tile: Tile { board.row_at(tile.y) is none or not @ledges.is_warm(tile) }
}

spec fn World.has_no_ledges(self) -> Bool {
  every tile: Tile { not @ledges.has(tile) }
}

// The tile is just above a waiting train's lettering, which is cold there.
spec fn World.is_atop_cold_letter(self, tile: Tile, row: Row) -> Bool {
  train = @timetable.trains[row] else return false
  below = Tile { ..tile, y: board.letter_top(row) }
  train.stage is :waiting
    and tile.y == below.y - 1
    and not @ledges.is_warm(below)
    and (lettering.time(train, row).tiles().has(below)
      or lettering.name(train, row).tiles().has(below)
      or lettering.delay(train, row).tiles().has(below))
}

spec fn World.has_recorded_evening(self, before: Bests) -> Bool {
  today = @timetable.evening.day
  @timetable.is_finished()
    and @to_beat == before.on(today)
    and is_lower_of(@bests.on(today), before.on(today), @timetable.evening.minutes_lost())
    and every day: Day { day == today or @bests.on(day) == before.on(day) }
}

// Snow may have cracked or taken off, but nothing else has happened.
spec fn World.is_only_disturbed(self, before: World) -> Bool {
  identical(@timetable, before.timetable)
    and identical(@ledges, before.ledges)
    and @snow.has_flakes_of(before.snow)
    and @slides.has_cracks_of(before.slides)
    and slides.keeps_frozen_layer(before.snow, @snow, @ledges)
    and every tile: Tile {
      if @snow.is_lying(tile) { before.snow.is_lying(tile) }
    }
}

// No snow lies anywhere, and all that isn't fresh is on its way past every row.
spec fn is_poured_away(snow: Snow) -> Bool {
  every cell in snow.cells { is_poured(cell) }
}

spec fn is_poured(cell: Cell) -> Bool {
  :flying(flight) = cell else return cell is :air
  flight.kind is :fresh or (flight.kind is :outbound and flight.lands_from >= board.lines)
}
