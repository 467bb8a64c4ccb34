// How one evening closes with its report and its best, and the next one opens.
part of world

// The lines that stand on the top rows for as long as the night train is on the board.
fn World.report(self) -> List<Text> {
  claim result.is_empty() or @timetable.is_finished()
  claim result.size == (if @timetable.is_night() { 5 } else { 0 })

  if @timetable.is_night() { @timetable.evening.report(@to_beat) } else { [] }
}

// These are from earlier visits, or other tabs.
pub fn World.learn_bests(edit self, saved: Bests) {
  claim every day: Day {
    is_lower_of(@bests.on(day), (old @bests).on(day), saved.on(day))
  }

  @bests.merge(saved)
}

// The night train's coming closes an evening, and its going opens the next.
fn World.run_trains(edit self) {
  (day, was_night) = (@timetable.evening.day, @timetable.is_night())
  changes = @step_timetable()
  @respond_to_all(changes)
  if @timetable.is_night() and not was_night { @close_evening() }
  if was_night and not @timetable.is_night() { @open_evening_after(day) }
}

fn World.close_evening(edit self) {
  claim if @timetable.is_night() { @has_recorded_evening(old @bests) }
  claim if @timetable.is_night() and @timetable.evening.day != :monday {
    @announcer.page.kind == :offer and @announcer.page.text == script.offer and @announcer.age == 0
  }

  evening = @timetable.evening
  @to_beat = @bests.on(evening.day)
  @bests.record(evening.day, evening.minutes_lost())
  @tell_announcer(:night_train, night_row)
  @offer_second_try()
}

fn World.open_evening_after(edit self, yesterday: Day) {
  claim identical(self, World { ..old self, ledges: @ledges, announcer: @announcer })
  claim @has_cold_rows()
  claim @ledges.has_letters_of(old @ledges) and @ledges.is_no_warmer_than(old @ledges)
  claim every tile: Tile {
    if (old @ledges).is_set_on_rows() and slides.is_frozen_on(old @ledges, tile) {
      slides.is_frozen_on(@ledges, tile)
    }
  }

  // The report takes its warmth with it, as a train does.
  proof ledges.warmth_reaches_the_foot(@ledges)
  for row in 0..row_count { @ledges.chill_row(row) }

  topic: Topic = if @timetable.evening.day == yesterday { :left_behind } else { :greeting }
  @announcer.hear(News { topic }, @timetable)
}
