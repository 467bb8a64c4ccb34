// Everything that happens inside the board, tick by tick, and the picture that it makes.
import ./announcer { Announcer, News }
import ./bests { Bests, is_lower_of }
import ./board { Row, Tile, row_count }
import ./dice { Dice }
import ./drifts
import ./falling
import ./font { Label }
import ./inland { flakes_in, flakes_inland }
import ./ledges { Ledges }
import ./lettering
import ./mitten { Hand, Mitten }
import ./paint_rows
import ./paint_snow
import ./palette
import ./picture { Picture }
import ./porter { Porter }
import ./powder { Powder }
import ./press { Outcome }
import ./script { Topic }
import ./slides { Slides }
import ./slipstream
import ./snow { Snow }
import ./stragglers
import ./strays { Stray }
import ./timetable { Timetable, night_row }
import ./train { Change, Train }
import ./weather { Weather }
import ./week { Day }

pub const ticks_a_second = 30

// `to_beat` is the best that the last finished evening was up against. `is_booked` says that
// the evening whose report is up will be tried again.
pub type World {
  pub readonly timetable: Timetable = Timetable(),
  pub readonly snow: Snow = Snow(),
  pub readonly announcer: Announcer = Announcer(),
  pub readonly departures: Int = 0,
  pub readonly bests: Bests = Bests(),
  to_beat: Size? = none,
  is_booked: Bool = false,
  ledges: Ledges = Ledges(),
  slides: Slides = Slides(),
  powder: Powder = Powder(),
  strays: List<Stray> = [],
  mitten: Mitten = Mitten(:viewer),
  porter: Porter = Porter(),
  porters_mitten: Mitten = Mitten(:porter),
  dice: Dice,
  tick: Int = 0,
}
  // Only a step changes the snow or the trains, so there's no way around its claims.
  claim every pub method except [step] {
    identical(@snow, old @snow) and identical(@timetable, old @timetable)
  }
  // Only a finished evening can be booked again, and never Monday.
  claim if @is_booked { @timetable.is_night() and @timetable.is_finished() }
  claim if @is_booked { @timetable.evening.day != :monday }
  // Whatever else happens, a report offers another try for long enough to be read.
  claim every pub method {
    if (old self).keeps_offer_up() { @keeps_offer_up() }
  }
  // Nothing loses or raises a best.
  claim every pub method { @bests.is_no_worse_than(old @bests) }
  // A lifted mitten keeps nothing warm, whatever the other is doing.
  claim @mitten.wearer != @porters_mitten.wearer
  claim @mitten.keeps_warm_only_by_pressing(@ledges)
  claim @porters_mitten.keeps_warm_only_by_pressing(@ledges)

// From Tuesday on, the offer is up for all of the 111 ticks in which the night train pulls in,
// unless it has been taken.
spec fn World.keeps_offer_up(self) -> Bool {
  if not @timetable.is_night() or @timetable.evening.day == :monday or @is_booked { return true }
  some(:arriving(ticks)) = @timetable.trains[night_row]?.stage else return true
  @announcer.page == "TO TRY AGAIN, PRESS R OR TAP THE TOP LINE." and @announcer.age <= ticks + 1
}

// There has just been a blizzard, so that every train begins under a drift.
pub fn World.new(seed: u32) -> World {
  claim result.keeps_offer_up()

  var world = World { dice: Dice(seed) }
  world.follow_lettering()
  for _ in 0..150 { world.move_snow(Weather { squall: 2.5 }) }
  for _ in 0..220 { world.move_snow(Weather { squall: 0.4 }) }
  world
}

pub fn World.weather(self) -> Weather { Weather.at(@tick, @timetable.evening.day) }

// The lines that stand on the top rows for as long as the night train is on the board.
fn World.report(self) -> List<Text> {
  claim result.is_empty() or @timetable.is_finished()
  claim result.size == (if @timetable.is_night() { 5 } else { 0 })

  if @timetable.is_night() { @timetable.evening.report(@to_beat) } else { [] }
}

// `ticks` is how long the move took, which sets the mitten's speed. If it ends a press, `outcome`
// is what that came to.
pub fn World.move_hand(edit self, hand: Hand, ticks: F32 = 1, outcome: Outcome = :nothing) {
  // A hand only books by lifting from a tap on the top nine lines.
  claim if @is_booked != old @is_booked {
    @is_booked
      and hand is :away | :over(_)
      and outcome == :tap
      and (old @mitten).lifted_by(hand) is some(place)
      and Tile.nearest(place) is some(tile)
      and tile.y < 9
  }

  if outcome == :tap and @mitten.lifted_by(hand) is some(place) and board.is_in_header(place) {
    @book_retry()
  }

  @mitten.move(hand, ticks: ticks, is_pat: outcome != :nothing)
}

pub fn World.send_porter(edit self, row: Row) {
  claim if (old @timetable).trains[row] is none { identical(self, old self) }

  if @timetable.trains[row] is not none and @porter.send_to(row) { @tell_announcer(:porter, row) }
}

// Monday can be had again by reloading.
pub fn World.book_retry(edit self) {
  claim @is_booked == (@timetable.is_night() and @timetable.evening.day != :monday)
  claim if @is_booked == old @is_booked { identical(self, old self) }
  claim identical(self, World { ..old self, is_booked: @is_booked, announcer: @announcer })

  if @is_booked or not @timetable.is_night() or @timetable.evening.day == :monday { return }
  @is_booked = true
  @announcer.hear(News { topic: :booking }, @timetable)
}

// These are from earlier visits, or other tabs.
pub fn World.learn_bests(edit self, saved: Bests) {
  claim every day: Day {
    is_lower_of(@bests.on(day), (old @bests).on(day), saved.on(day))
  }

  @bests.merge(saved)
}

// Neither the viewer nor the porter is about to touch the snow.
spec fn World.is_left_alone(self) -> Bool {
  @mitten.is_idle()
    and @porters_mitten.is_idle()
    and @porter is :resting(ticks)
    and (ticks > 0 or every row in 0..row_count { not @timetable.is_waiting(row) })
}

spec fn World.is_in_viewers_hands(self) -> Bool { @porter is :resting(_) and not @mitten.is_idle() }

// A clatter passes nine columns at each tick, and so its whole row in 24.
spec fn World.is_shaken(self, row: Row, train: Train?) -> Bool {
  clatter = train?.clatter else 0
  every tile: Tile {
    if slides.is_in_row(tile, row) and tile.x / 9 == 24 - clatter and @snow.is_lying(tile) {
      @slides.has_crack_over(tile, row) or slides.is_spared(row, tile.x) returned true
    }
  }
}

// No snow is left lying on these cracks, unless it's frozen to a letter.
spec fn World.has_loosened(self, cracks: Slides) -> Bool {
  every tile: Tile {
    if cracks.has_crack_at(tile) and @snow.is_lying(tile) { slides.is_frozen_on(@ledges, tile) }
  }
}

// A flake is still lying wherever one was frozen to a letter that's still there.
spec fn World.has_frozen_layer_of(self, before: World) -> Bool {
  every tile: Tile {
    if before.snow.is_lying(tile)
        and slides.is_frozen_on(before.ledges, tile)
        and slides.is_frozen_on(@ledges, tile) {
      @snow.is_lying(tile)
    }
  }
}

// The labels are listed here, so that the claims share no mistake with the code that gathers them.
spec fn World.holds_snow_on(self, waiting: Train?, row: Row) -> Bool {
  train = waiting else return false
  @ledges.holds_unless_warm(lettering.time(train, row))
    and @ledges.holds_unless_warm(lettering.name(train, row))
    and @ledges.holds_unless_warm(lettering.delay(train, row))
}

spec fn World.holds_snow_on_lines(self, lines: [Text]) -> Bool {
  every row in 0..row_count {
    if lines.get(row) is some(line) { @ledges.holds_unless_warm(lettering.report_line(line, row)) }
  }
}

spec fn World.has_cold_rows(self) -> Bool {
  every tile: Tile { board.row_at(tile.y) is none or not @ledges.is_warm(tile) }
}

spec fn World.has_no_ledges(self) -> Bool {
  every tile: Tile { not @ledges.has(tile) }
}

// The tile is just above a waiting train's lettering, which is cold there.
spec fn World.is_atop_cold_letter(self, tile: Tile, row: Row) -> Bool {
  train = @timetable.trains[row] else return false
  below = Tile { ..tile, y: board.letter_top(row) }
  train.stage is :waiting
    and tile.y == below.y - 1
    and not @ledges.is_warm(below)
    and (lettering.time(train, row).tiles().has(below)
      or lettering.name(train, row).tiles().has(below)
      or lettering.delay(train, row).tiles().has(below))
}

spec fn World.has_recorded_evening(self, before: Bests) -> Bool {
  today = @timetable.evening.day
  @timetable.is_finished()
    and @to_beat == before.on(today)
    and is_lower_of(@bests.on(today), before.on(today), @timetable.evening.minutes_lost())
    and every day: Day { day == today or @bests.on(day) == before.on(day) }
}

pub fn World.step(edit self) {
  // Whatever the storm and the mittens do, a waiting train leaves exactly if its row ends up clear.
  claim every row in 0..row_count {
    if (old @timetable).is_waiting(row) { @timetable.leaves_if_clear(@snow, row) }
  }

  // It's the same snow as before. What had come in and what had gone out are still on its account.
  claim @snow.carries_on_from(old @snow)
  claim never uses Snow.new

  // Only the storm lets snow in, and only its flight or a mitten carries it anywhere.
  claim never uses Snow.enter except [Weather.let_snow_in]
  claim never uses Snow.spill except [falling.fly]
  claim never uses Snow.swap except [falling.fly]
  claim never uses Snow.shove except [mitten.press]
  claim falling.step.calls.size == 1
  claim if (old self).is_left_alone() { Snow.shove never called }

  // Nothing vanishes from the middle of the board. Only a mitten could get it to an edge in time.
  claim if (old self).is_left_alone() { flakes_in(@snow.cells) >= flakes_inland(old @snow) }

  // A waiting train's lettering holds snow, except where it's warm.
  claim every row in 0..row_count {
    if (old @timetable).is_waiting(row) { @holds_snow_on((old @timetable).trains[row], row) }
  }

  // So does the report's, and once that has gone, every row is cold.
  claim @holds_snow_on_lines((old self).report())
  claim if (old @timetable).has_night_train_gone() { @has_cold_rows() }

  // Only a mitten warms a letter.
  claim never uses Ledges.warm except [mitten.press]
  claim if (old self).is_left_alone() { @ledges.is_no_warmer_than(old @ledges) }

  // It takes a mitten to shift the layer that's frozen to the letters.
  claim if (old self).is_left_alone() { @has_frozen_layer_of(old self) }

  // So no buried train gets away unbrushed.
  claim every row in 0..row_count {
    every tile: Tile {
      if (old self).is_left_alone()
          and (old self).is_atop_cold_letter(tile, row)
          and (old @snow).is_lying(tile) {
        @snow.is_lying(tile) and @timetable.is_waiting(row)
      }
    }
  }

  // A clatter cracks the snow in each column that it passes, unless the dice spare that one.
  claim every row in 0..row_count { @is_shaken(row, (old @timetable).trains[row]) }

  // What cracked in the last tick has come loose.
  claim @has_loosened(old @slides)

  // What stays as the report goes cold was frozen on already, and not by the chill.
  claim before World.open_evening_after(unchilled, _) { unchilled.has_loosened(old @slides) }

  // A retry's first tick sends off all the snow that isn't fresh from the storm.
  claim @timetable.is_starting_over()
    == (old @is_booked and (old @timetable).has_night_train_gone())
  claim if (old @timetable).is_starting_over() {
    slides.is_poured_away(@snow)
  } else {
    slides.pour_away never called
  }

  // Any press of the viewer's puts the porter off for over half a minute.
  claim if (old self).is_in_viewers_hands() { @porter is :resting(ticks) and ticks > 900 }

  // He only comes out by himself for a waiting train.
  claim if old @porter is :resting(_) and @porter is :sweeping(row, _) {
    (old @timetable).is_waiting(row)
  }

  // Trains keep coming and going.
  claim every row in 0..row_count { @timetable.keeps_running(old @timetable, row) }

  // Each posted delay goes by the flakes that end up on that row.
  claim every row in 0..row_count { @timetable.is_timed_by(old @timetable, @snow, row) }

  // Each of the evening's trains is charged its cost as it departs, and nothing else is.
  claim @timetable.is_charged_by(old @timetable, @snow, old @is_booked)

  // An evening's trains come in turn, and a retry has the same 18 as the try before it.
  claim @timetable.takes_trains_in_turn(old @timetable, old @is_booked)

  // A booking lasts until its night train has gone, and so is good for one try.
  claim @is_booked == (old @is_booked and not (old @timetable).has_night_train_gone())

  // The board is never left with no train to sweep.
  claim any train in @timetable.trains { train is not none }

  // A total is only recorded as its report goes up, and is compared with the best before it.
  claim if @timetable.is_night() and not (old @timetable).is_night() {
    @has_recorded_evening(old @bests)
  } else {
    identical(@bests, old @bests) and @to_beat == old @to_beat
  }

  @tick += 1
  @follow_lettering()
  @move_mittens()
  @move_snow(@weather())
  @run_slides()
  @disturb_rows()
  (day, was_night) = (@timetable.evening.day, @timetable.is_night())
  changes = @timetable.step(@snow, is_booked: @is_booked)

  // A booking goes with its report.
  if not @timetable.is_night() { @is_booked = false }
  @respond_to_all(changes)
  if @timetable.is_night() and not was_night { @close_evening() }
  if was_night and not @timetable.is_night() { @open_evening_after(day) }
  @announcer.step(@timetable)

  prove every row in 0..row_count {
    every tile: Tile {
      if (old @timetable).is_waiting(row)
          and tile.y == board.letter_top(row) - 1
          and @snow.is_lying(tile) {
        @timetable.is_waiting(row)
      }
    }
  } by {
    timetable.one_flake_holds(@timetable, @snow, row, tile)
  }
}

fn World.follow_lettering(edit self) {
  claim identical(self, World { ..old self, ledges: @ledges })
  claim every tile: Tile { @ledges.is_warm(tile) == (old @ledges).is_warm(tile) }
  claim @holds_snow_on_lines((old self).report()) and @ledges.is_set_on_rows()
  claim if @timetable.is_starting_over() { @has_no_ledges() }
  claim every row in 0..row_count {
    if @timetable.is_waiting(row) { @holds_snow_on(@timetable.trains[row], row) }
  }

  claim every row in 0..row_count {
    every tile: Tile {
      if (old self).is_atop_cold_letter(tile, row) {
        slides.is_frozen_on(@ledges, tile) and not @ledges.has(tile)
      }
    }
  }

  @ledges.follow(@standing_labels())
}

fn World.move_mittens(edit self) {
  claim identical(@timetable, old @timetable) and @ledges.has_letters_of(old @ledges)
  claim @snow.has_flakes_of(old @snow) and @slides.has_cracks_of(old @slides)
  claim if (old self).is_left_alone() { identical(@snow, old @snow) and Snow.shove never called }
  claim if (old self).is_left_alone() { @ledges.is_no_warmer_than(old @ledges) }
  claim if (old self).is_in_viewers_hands() { @porter is :resting(ticks) and ticks > 900 }
  claim if old @porter is :resting(_) and @porter is :sweeping(row, _) {
    @timetable.is_waiting(row)
  }

  claim @announcer.has_offer_of(old @announcer)

  if @mitten.is_in_use() { @porter.reassure() }
  if @porter.is_impatient() and @timetable.latest_row() is some(row) { @send_porter(row) }
  @porters_mitten.move(@porter.step())

  @ledges.cool()
  @mitten.step(edit @snow, edit @ledges, edit @slides, edit @dice)
  @porters_mitten.step(edit @snow, edit @ledges, edit @slides, edit @dice)
}

fn World.run_slides(edit self) {
  claim identical(@timetable, old @timetable) and @snow.has_flakes_of(old @snow)
  claim @has_loosened(old @slides)
  claim slides.keeps_frozen_layer(old @snow, @snow, @ledges)
  claim @announcer.has_offer_of(old @announcer)

  for tile in @slides.step(edit @snow, @ledges, edit @dice) {
    if @dice.chance(0.013) and board.row_at(tile.y) is some(row) and @words_on(row) is some(words) {
      @strays.push(Stray.shaken_from(words, tile, edit @dice))
    }
  }

  if @strays.size >= 10 { @announcer.hear(News { topic: :avalanche }, @timetable) }
  strays.tumble(edit @strays)
  @powder.step(@snow)
}

// A blank row has no letters to lose.
fn World.words_on(self, row: Row) -> Text? {
  if @timetable.trains[row] is some(train) { train.service.destination } else { @report().get(row) }
}

// Besides its trains, a retry's first tick disturbs a row by leaving no snow on it.
fn World.disturb_rows(edit self) {
  proved require if @timetable.is_starting_over() { @has_no_ledges() }
  claim if @timetable.is_starting_over() {
    slides.is_poured_away(@snow)
  } else {
    slides.pour_away never called
  }

  claim @is_only_disturbed(old self)
  claim every row in 0..row_count { @is_shaken(row, @timetable.trains[row]) }

  for row in 0..row_count { @disturb_snow(row) }
  if @timetable.is_starting_over() { slides.pour_away(edit @snow, edit @dice) }
}

// Snow may have cracked or taken off, but nothing else has happened.
spec fn World.is_only_disturbed(self, before: World) -> Bool {
  identical(@timetable, before.timetable)
    and identical(@ledges, before.ledges)
    and @snow.has_flakes_of(before.snow)
    and @slides.has_cracks_of(before.slides)
    and slides.keeps_frozen_layer(before.snow, @snow, @ledges)
    and every tile: Tile {
      if @snow.is_lying(tile) { before.snow.is_lying(tile) }
    }
}

// A train moves snow by clattering, and by leaving once it has got up some speed.
fn World.disturb_snow(edit self, row: Row) {
  claim @is_shaken(row, @timetable.trains[row])
  claim @is_only_disturbed(old self)

  train = @timetable.trains[row] else return
  if train.stage is :leaving(ticks) and ticks > 15 {
    slipstream.blow(edit @snow, @ledges, lettering.name(train, row), edit @dice)
  }

  if lettering.clatter_front(train) is some(front) {
    for x in front..front + lettering.clatter_speed { @slides.shake(@snow, row, x, edit @dice) }
  }
}

fn World.respond_to_all(edit self, changes: [Change?]) {
  proved require changes.size == row_count
  claim identical(self, World {
    ..old self,
    ledges: @ledges,
    departures: @departures,
    announcer: @announcer,
  })

  claim every tile: Tile {
    if slides.is_frozen_on(old @ledges, tile) and not slides.is_frozen_on(@ledges, tile) {
      any row in 0..row_count { changes[row] == :departed and slides.is_in_row(tile, row) }
    }
  }

  claim @announcer.has_offer_of(old @announcer)
    or any row in 0..row_count { changes[row] == :departed }

  // Only a warm ledge can change, by going cold.
  claim @ledges.has_letters_of(old @ledges) and @ledges.is_no_warmer_than(old @ledges)
  claim every tile: Tile {
    (old @ledges).is_warm(tile) or @ledges.holds(tile) == (old @ledges).holds(tile)
  }

  for row, change in changes {
    if change is some(news) { @respond_to(news, row) }
  }
}

fn World.respond_to(edit self, change: Change, row: Row) {
  delay = @timetable.trains[row]?.delay else panic("only a train has changes")
  match change {
    :earlier => {}
    :later => if delay > 1 { @tell_announcer(:delay, row) }
    :departed => {
      // A train takes its row's warmth with it, so the next one comes in cold.
      @ledges.chill_row(row)
      @departures += 1
      @tell_announcer(if delay == 0 { :miracle } else { :departure }, row)
    }
  }
}

fn World.close_evening(edit self) {
  claim if @timetable.is_night() { @has_recorded_evening(old @bests) }
  claim if @timetable.is_night() and @timetable.evening.day != :monday {
    @announcer.page == script.offer and @announcer.age == 0
  }

  evening = @timetable.evening
  @to_beat = @bests.on(evening.day)
  @bests.record(evening.day, evening.minutes_lost())
  @tell_announcer(:night_train, night_row)
}

fn World.open_evening_after(edit self, yesterday: Day) {
  claim identical(self, World { ..old self, ledges: @ledges, announcer: @announcer })
  claim @has_cold_rows()
  claim @ledges.has_letters_of(old @ledges) and @ledges.is_no_warmer_than(old @ledges)
  claim every tile: Tile {
    if (old @ledges).is_set_on_rows() and slides.is_frozen_on(old @ledges, tile) {
      slides.is_frozen_on(@ledges, tile)
    }
  }

  // The report takes its warmth with it, as a train does.
  proof ledges.warmth_reaches_the_foot(@ledges)
  for row in 0..row_count { @ledges.chill_row(row) }

  topic: Topic = if @timetable.evening.day == yesterday { :left_behind } else { :greeting }
  @announcer.hear(News { topic }, @timetable)
}

fn World.tell_announcer(edit self, topic: Topic, row: Row) {
  @announcer.hear(News { topic, row }, @timetable)
}

fn World.move_snow(edit self, weather: Weather) {
  claim @snow.carries_on_from(old @snow) and flakes_in(@snow.cells) >= flakes_inland(old @snow)
  claim slides.keeps_frozen_layer(old @snow, @snow, @ledges)
  claim identical(@ledges, old @ledges)

  weather.let_snow_in(edit @snow, edit @dice)
  falling.step(edit @snow, @ledges, weather, edit @dice)
  drifts.hold_or_drop(edit @snow, @ledges)
}

fn World.standing_labels(self) -> List<Label> {
  claim every row in 0..row_count {
    if @timetable.trains[row] is some(train) and train.stage is :waiting {
      result.has(lettering.time(train, row))
        and result.has(lettering.name(train, row))
        and result.has(lettering.delay(train, row))
    }
  }

  claim every row in 0..row_count {
    if @report().get(row) is some(line) { result.has(lettering.report_line(line, row)) }
  }

  claim every label in result {
    any row in 0..row_count { label.top == board.letter_top(row) }
  }

  claim if @timetable.is_starting_over() { result.is_empty() }

  // The new times stand where the report did, so for a tick they let go of what was frozen to it.
  if @timetable.is_starting_over() { return [] }

  report = @report()
  var labels = List<Label>()
  for row in 0..row_count {
    if @timetable.trains[row] is some(train) { labels.append(lettering.standing(train, row)) }
    if report.get(row) is some(line) { labels.push(lettering.report_line(line, row)) }
  }

  labels
}

// A blank row is left out.
pub fn World.rows_in_words(self) -> List<Text> {
  @report() + @timetable.trains.filter_map(train => train.map(lettering.in_words))
}

pub fn World.picture(self) -> Picture {
  var picture = paint_rows.empty_board(@timetable.evening.header())
  for row in 0..row_count {
    train = @timetable.trains[row] else continue
    paint_rows.paint_train(edit picture, train, row, @ledges)
  }

  paint_rows.paint_report(edit picture, @report(), @ledges)
  paint_snow.paint(edit picture, @snow)
  @powder.paint(edit picture, @tick)
  for row in 0..row_count {
    if @timetable.is_waiting(row) { stragglers.point_out(edit picture, @snow, row, @tick) }
  }

  for stray in @strays { stray.paint(edit picture) }
  @announcer.paint(edit picture)
  @porters_mitten.paint(edit picture, palette.green_wool)
  @mitten.paint(edit picture, palette.red_wool)
  picture
}
