// Trying an evening again.
part of world

// Monday can be had again by reloading.
pub fn World.book_retry(edit self) {
  claim @is_booked == (@timetable.is_night() and @timetable.evening.day != :monday)
  claim if @is_booked == old @is_booked { identical(self, old self) }
  claim identical(self, World { ..old self, is_booked: @is_booked, announcer: @announcer })

  if @is_booked or not @timetable.is_night() or @timetable.evening.day == :monday { return }
  @is_booked = true
  @announcer.hear(News { topic: :booking }, @timetable)
}
