// The viewer's mitten and the porter's.
part of world

// `ticks` is how long the move took, which sets the mitten's speed. If it ends a press, `outcome`
// is what that came to.
pub fn World.move_hand(edit self, hand: Hand, ticks: F32 = 1, outcome: Outcome = :nothing) {
  // A hand only books by lifting from a tap on the top nine lines.
  claim if @is_booked != old @is_booked {
    @is_booked
      and hand is :away | :over(_)
      and outcome == :tap
      and (old @mitten).lifted_by(hand) is some(place)
      and Tile.nearest(place) is some(tile)
      and tile.y < 9
  }

  if outcome == :tap and @mitten.lifted_by(hand) is some(place) and board.is_in_header(place) {
    @book_retry()
  }

  @mitten.move(hand, ticks: ticks, is_pat: outcome != :nothing)
}

pub fn World.send_porter(edit self, row: Row) {
  claim if (old @timetable).trains[row] is none { identical(self, old self) }

  if @timetable.trains[row] is not none and @porter.send_to(row) { @tell_announcer(:porter, row) }
}

fn World.move_mittens(edit self) {
  claim identical(@timetable, old @timetable) and @ledges.has_letters_of(old @ledges)
  claim @snow.has_flakes_of(old @snow) and @slides.has_cracks_of(old @slides)
  claim if (old self).is_left_alone() { identical(@snow, old @snow) and Snow.shove never called }
  claim if (old self).is_left_alone() { @ledges.is_no_warmer_than(old @ledges) }
  claim if (old self).is_in_viewers_hands() { @porter is :resting(ticks) and ticks > 900 }
  claim if old @porter is :resting(_) and @porter is :sweeping(row, _) {
    @timetable.is_waiting(row)
  }

  claim @announcer.has_offer_of(old @announcer)

  if @mitten.is_in_use() { @porter.reassure() }
  if @porter.is_impatient() and @timetable.latest_row() is some(row) { @send_porter(row) }
  @porters_mitten.move(@porter.step())

  @ledges.cool()
  @mitten.step(edit @snow, edit @ledges, edit @slides, edit @dice)
  @porters_mitten.step(edit @snow, edit @ledges, edit @slides, edit @dice)
}
