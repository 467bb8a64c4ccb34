// What the rows and the snow do to each other: lettering holds it, a train shakes it loose, and a
// slide shakes letters out.
part of world

fn World.follow_lettering(edit self) {
  claim identical(self, World { ..old self, ledges: @ledges })
  claim every tile: Tile { @ledges.is_warm(tile) == (old @ledges).is_warm(tile) }
  claim @holds_snow_on_lines((old self).report()) and @ledges.is_set_on_rows()
  claim every row in 0..row_count {
    if @timetable.is_waiting(row) { @holds_snow_on(@timetable.trains[row], row) }
  }

  claim every row in 0..row_count {
    every tile: Tile {
      if (old self).is_atop_cold_letter(tile, row) {
        slides.is_frozen_on(@ledges, tile) and not @ledges.has(tile)
      }
    }
  }

  @ledges.follow(@standing_labels())
}

fn World.standing_labels(self) -> List<Label> {
  claim every row in 0..row_count {
    if @timetable.trains[row] is some(train) and train.stage is :waiting {
      result.has(lettering.time(train, row))
        and result.has(lettering.name(train, row))
        and result.has(lettering.delay(train, row))
    }
  }

  claim every row in 0..row_count {
    if @report().get(row) is some(line) { result.has(lettering.report_line(line, row)) }
  }

  claim every label in result {
    any row in 0..row_count { label.top == board.letter_top(row) }
  }

  report = @report()
  var labels = List<Label>()
  for row in 0..row_count {
    if @timetable.trains[row] is some(train) { labels.append(lettering.standing(train, row)) }
    if report.get(row) is some(line) { labels.push(lettering.report_line(line, row)) }
  }

  labels
}

fn World.run_slides(edit self) {
  claim identical(@timetable, old @timetable) and @snow.has_flakes_of(old @snow)
  claim @has_loosened(old @slides)
  claim slides.keeps_frozen_layer(old @snow, @snow, @ledges)
  claim @announcer.has_offer_of(old @announcer)

  for tile in @slides.step(edit @snow, @ledges, edit @dice) {
    if @dice.chance(0.013) and board.row_at(tile.y) is some(row) and @words_on(row) is some(words) {
      @strays.push(Stray.shaken_from(words, tile, edit @dice))
    }
  }

  if @strays.size >= 10 { @announcer.hear(News { topic: :avalanche }, @timetable) }
  strays.tumble(edit @strays)
  @powder.step(@snow)
}

// A blank row has no letters to lose.
fn World.words_on(self, row: Row) -> Text? {
  if @timetable.trains[row] is some(train) { train.service.destination } else { @report().get(row) }
}

fn World.disturb_rows(edit self) {
  claim @is_only_disturbed(old self)
  claim every row in 0..row_count { @is_shaken(row, @timetable.trains[row]) }

  for row in 0..row_count { @disturb_snow(row) }
}

// A train moves snow by clattering, and by leaving once it has got up some speed.
fn World.disturb_snow(edit self, row: Row) {
  claim @is_shaken(row, @timetable.trains[row])
  claim @is_only_disturbed(old self)

  train = @timetable.trains[row] else return
  if train.stage is :leaving(ticks) and ticks > 15 {
    slipstream.blow(edit @snow, @ledges, lettering.name(train, row), edit @dice)
  }

  if lettering.clatter_front(train) is some(front) {
    for x in front..front + lettering.clatter_speed { @slides.shake(@snow, row, x, edit @dice) }
  }
}

fn World.respond_to_all(edit self, changes: [Change?]) {
  proved require changes.size == row_count
  claim identical(self, World {
    ..old self,
    ledges: @ledges,
    departures: @departures,
    announcer: @announcer,
  })

  claim every tile: Tile {
    if slides.is_frozen_on(old @ledges, tile) and not slides.is_frozen_on(@ledges, tile) {
      any row in 0..row_count { changes[row] == :departed and slides.is_in_row(tile, row) }
    }
  }

  claim @announcer.has_offer_of(old @announcer)
    or any row in 0..row_count { changes[row] == :departed }

  // Only a warm ledge can change, by going cold.
  claim @ledges.has_letters_of(old @ledges) and @ledges.is_no_warmer_than(old @ledges)
  claim every tile: Tile {
    (old @ledges).is_warm(tile) or @ledges.holds(tile) == (old @ledges).holds(tile)
  }

  for row, change in changes {
    if change is some(news) { @respond_to(news, row) }
  }
}

fn World.respond_to(edit self, change: Change, row: Row) {
  delay = @timetable.trains[row]?.delay else panic("only a train has changes")
  match change {
    :earlier => {}
    :later => if delay > 1 { @tell_announcer(:delay, row) }
    :departed => {
      // A train takes its row's warmth with it, so the next one comes in cold.
      @ledges.chill_row(row)
      @departures += 1
      @tell_announcer(if delay == 0 { :miracle } else { :departure }, row)
    }
  }
}
