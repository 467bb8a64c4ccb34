// Everything that happens inside the board, tick by tick. This file has the tick and its claims,
// and the parts in world/ have its jobs.
import shading { vec2 }
import ./announcer { Announcer, News }
import ./bests { Bests, is_lower_of }
import ./board { Row, Tile, row_count }
import ./dice { Dice }
import ./drifts
import ./falling
import ./font { Label }
import ./inland { flakes_in, flakes_inland }
import ./ledges { Ledges }
import ./lettering
import ./mitten { Hand, Mitten }
import ./paint_rows
import ./paint_snow
import ./palette
import ./picture { Picture }
import ./porter { Porter }
import ./powder { Powder }
import ./press { Outcome }
import ./script { Topic }
import ./slides { Slides }
import ./slipstream
import ./snow { Cell, Flight, Snow, never_lands }
import ./stragglers
import ./strays { Stray }
import ./timetable { Timetable, night_row }
import ./train { Change, Train }
import ./weather { Weather }
import ./week { Day }

part world/brushing, world/rows, world/evenings, world/second_try, world/painting, world/specs

pub const ticks_a_second = 30

// `to_beat` is the best that the last finished evening was up against. `is_booked` says that
// the evening whose report is up will be tried again.
pub type World {
  pub readonly timetable: Timetable = Timetable(),
  pub readonly snow: Snow = Snow(),
  pub readonly announcer: Announcer = Announcer(),
  pub readonly departures: Int = 0,
  pub readonly bests: Bests = Bests(),
  to_beat: Size? = none,
  is_booked: Bool = false,
  ledges: Ledges = Ledges(),
  slides: Slides = Slides(),
  powder: Powder = Powder(),
  strays: List<Stray> = [],
  mitten: Mitten = Mitten(:viewer),
  porter: Porter = Porter(),
  porters_mitten: Mitten = Mitten(:porter),
  dice: Dice,
  tick: Int = 0,
}
  // Only a step changes the snow or the trains, so there's no way around its claims.
  claim every pub method except [step] {
    identical(@snow, old @snow) and identical(@timetable, old @timetable)
  }
  // Only a finished evening can be booked again, and never Monday.
  claim if @is_booked { @timetable.is_night() and @timetable.is_finished() }
  claim if @is_booked { @timetable.evening.day != :monday }
  // Whatever else happens, a report offers another try for long enough to be read.
  claim every pub method {
    if (old self).keeps_offer_up() { @keeps_offer_up() }
  }
  // Nothing loses or raises a best.
  claim every pub method { @bests.is_no_worse_than(old @bests) }
  // A lifted mitten keeps nothing warm, whatever the other is doing.
  claim @mitten.wearer != @porters_mitten.wearer
  claim @mitten.keeps_warm_only_by_pressing(@ledges)
  claim @porters_mitten.keeps_warm_only_by_pressing(@ledges)

// There has just been a blizzard, so that every train begins under a drift.
pub fn World.new(seed: u32) -> World {
  claim result.keeps_offer_up()

  var world = World { dice: Dice(seed) }
  world.follow_lettering()
  for _ in 0..150 { world.move_snow(Weather { squall: 2.5 }) }
  for _ in 0..220 { world.move_snow(Weather { squall: 0.4 }) }
  world
}

pub fn World.weather(self) -> Weather { Weather.at(@tick, @timetable.evening.day) }

pub fn World.step(edit self) {
  // Whatever the storm and the mittens do, a waiting train leaves exactly if its row ends up clear.
  claim every row in 0..row_count {
    if (old @timetable).is_waiting(row) { @timetable.leaves_if_clear(@snow, row) }
  }

  // It's the same snow as before. What had come in and what had gone out are still on its account.
  claim @snow.carries_on_from(old @snow)
  claim never uses Snow.new

  // Only the storm lets snow in, and only its flight or a mitten carries it anywhere.
  claim never uses Snow.enter except [Weather.let_snow_in]
  claim never uses Snow.spill except [falling.fly]
  claim never uses Snow.swap except [falling.fly]
  claim never uses Snow.shove except [mitten.press]
  claim falling.step.calls.size == 1
  claim if (old self).is_left_alone() { Snow.shove never called }

  // Nothing vanishes from the middle of the board. Only a mitten could get it to an edge in time.
  claim if (old self).is_left_alone() { flakes_in(@snow.cells) >= flakes_inland(old @snow) }

  // A waiting train's lettering holds snow, except where it's warm.
  claim every row in 0..row_count {
    if (old @timetable).is_waiting(row) { @holds_snow_on((old @timetable).trains[row], row) }
  }

  // So does the report's, and once that has gone, every row is cold.
  claim @holds_snow_on_lines((old self).report())
  claim if (old @timetable).has_night_train_gone() { @has_cold_rows() }

  // Only a mitten warms a letter.
  claim never uses Ledges.warm except [mitten.press]
  claim if (old self).is_left_alone() { @ledges.is_no_warmer_than(old @ledges) }

  // It takes a mitten to shift the layer that's frozen to the letters.
  claim if (old self).is_left_alone() { @has_frozen_layer_of(old self) }

  // So no buried train gets away unbrushed.
  claim every row in 0..row_count {
    every tile: Tile {
      if (old self).is_left_alone()
          and (old self).is_atop_cold_letter(tile, row)
          and (old @snow).is_lying(tile) {
        @snow.is_lying(tile) and @timetable.is_waiting(row)
      }
    }
  }

  // A clatter cracks the snow in each column that it passes, unless the dice spare that one.
  claim every row in 0..row_count { @is_shaken(row, (old @timetable).trains[row]) }

  // What cracked in the last tick has come loose.
  claim @has_loosened(old @slides)

  // What stays as the report goes cold was frozen on already, and not by the chill.
  claim before World.open_evening_after(unchilled, _) { unchilled.has_loosened(old @slides) }

  // A retry's first tick sends off all the snow that isn't fresh from the storm.
  claim @timetable.is_starting_over()
    == (old @is_booked and (old @timetable).has_night_train_gone())
  claim if (old @timetable).is_starting_over() {
    is_poured_away(@snow)
  } else {
    pour_away never called
  }

  // Any press of the viewer's puts the porter off for over half a minute.
  claim if (old self).is_in_viewers_hands() { @porter is :resting(ticks) and ticks > 900 }

  // He only comes out by himself for a waiting train.
  claim if old @porter is :resting(_) and @porter is :sweeping(row, _) {
    (old @timetable).is_waiting(row)
  }

  // Trains keep coming and going.
  claim every row in 0..row_count { @timetable.keeps_running(old @timetable, row) }

  // Each posted delay goes by the flakes that end up on that row.
  claim every row in 0..row_count { @timetable.is_timed_by(old @timetable, @snow, row) }

  // Each of the evening's trains is charged its cost as it departs, and nothing else is.
  claim @timetable.is_charged_by(old @timetable, @snow, old @is_booked)

  // An evening's trains come in turn, and a retry has the same 18 as the try before it.
  claim @timetable.takes_trains_in_turn(old @timetable, old @is_booked)

  // A booking lasts until its night train has gone, and so is good for one try.
  claim @is_booked == (old @is_booked and not (old @timetable).has_night_train_gone())

  // The board is never left with no train to sweep.
  claim any train in @timetable.trains { train is not none }

  // A total is only recorded as its report goes up, and is compared with the best before it.
  claim if @timetable.is_night() and not (old @timetable).is_night() {
    @has_recorded_evening(old @bests)
  } else {
    identical(@bests, old @bests) and @to_beat == old @to_beat
  }

  // The first tick of a second try clears the board, as world/second_try.stet tells.
  is_starting_over = @timetable.is_starting_over()
  @tick += 1
  if is_starting_over { @let_go_of_snow() } else { @follow_lettering() }
  @move_mittens()
  @move_snow(@weather())
  @run_slides()
  @disturb_rows()
  if is_starting_over { @pour_snow_away() }
  @run_trains()
  @announcer.step(@timetable)

  prove every row in 0..row_count {
    every tile: Tile {
      if (old @timetable).is_waiting(row)
          and tile.y == board.letter_top(row) - 1
          and @snow.is_lying(tile) {
        @timetable.is_waiting(row)
      }
    }
  } by {
    timetable.one_flake_holds(@timetable, @snow, row, tile)
  }
}

fn World.move_snow(edit self, weather: Weather) {
  claim @snow.carries_on_from(old @snow) and flakes_in(@snow.cells) >= flakes_inland(old @snow)
  claim slides.keeps_frozen_layer(old @snow, @snow, @ledges)
  claim identical(@ledges, old @ledges)

  weather.let_snow_in(edit @snow, edit @dice)
  falling.step(edit @snow, @ledges, weather, edit @dice)
  drifts.hold_or_drop(edit @snow, @ledges)
}

fn World.tell_announcer(edit self, topic: Topic, row: Row) {
  @announcer.hear(News { topic, row }, @timetable)
}
