// One train's rules: how late the snow on its row makes it, when the row clatters, and when it
// leaves.

const flakes_per_minute = 10

// The board doesn't bother to post a change of fewer minutes than this, until the row is nearly
// clear.
const notable_minutes = 12

pub const arriving_ticks = 110
pub const leaving_ticks = 130
pub const clatter_ticks = 24

pub type MinuteOfDay = Int where 0 <= it < 24 * 60

// The night train runs between two evenings, and is charged to neither.
pub data Service { destination: Text, due: MinuteOfDay, is_night_train: Bool = false }

// `ticks` counts up from the start of the stage.
pub type Stage = arriving(ticks: Int) | waiting | leaving(ticks: Int) | gone

pub type Change = later | earlier | departed

// `delay` is the number of minutes that the board shows, and `cost` is the most that it has ever
// shown. `clatter` is how many more ticks the row will clatter for.
pub type Train {
  pub readonly service: Service,
  pub readonly stage: Stage,
  pub readonly delay: Size = 0,
  pub readonly cost: Size = 0,
  pub readonly clatter: Size = 0,
}
  // Only a train that was never posted late is free.
  claim @cost >= @delay and (@cost == 0) == (@delay == 0)
  claim @clatter <= 24
  claim if @stage is :arriving(ticks) | :leaving(ticks) { ticks >= 0 }

pub fn Train.arriving(service: Service) -> Train { Train { service, stage: :arriving(0) } }

pub fn Train.waiting(service: Service) -> Train { Train { service, stage: :waiting } }

// How many minutes late a load of flakes makes a train.
pub fn delay_for(load: Size) -> Size {
  claim result == true_delay(load)

  load.ceil_div(flakes_per_minute)
}

// Ten flakes are a minute, and so is any part of ten.
spec fn true_delay(flakes: Int) -> Int { (flakes + 9) / 10 }

// How a tick may change the delay of a train that has this many flakes on its row.
pub spec fn Train.is_timed_by(self, before: Train, flakes: Int) -> Bool {
  is_due_a_look = before.stage is :waiting and flakes > 0 and before.clatter <= 1

  if @cost != max(before.cost, @delay) { return false }

  // A change of time is true to the snow, and starts a clatter. Nothing else does.
  if @delay != before.delay {
    return is_due_a_look and @delay == true_delay(flakes) and @clatter == 24
  }

  // A quiet row is never far out, and never says that a buried train is on time.
  is_near_enough = @delay > 0 and -12 < @delay - true_delay(flakes) < 12
  @clatter == max(before.clatter - 1, 0) and (is_near_enough or not is_due_a_look)
}

pub proof fn more_snow_is_later(less: Size, more: Size) {
  claim if less <= more { delay_for(less) <= delay_for(more) }
  claim if less + 10 <= more { delay_for(less) < delay_for(more) }
  claim (delay_for(less) == 0) == (less == 0)
}

// A train that's on the move gets further at every tick. It's in within 111, and out within 131.
pub spec fn Train.has_moved_on(self, before: Train) -> Bool {
  match before.stage {
    :arriving(ticks) if ticks < 110 => @stage is :arriving(now) and now == ticks + 1
    :arriving(_) => @stage is :waiting
    :waiting => true
    :leaving(ticks) if ticks < 130 => @stage is :leaving(now) and now == ticks + 1
    :leaving(_) | :gone => @stage is :gone
  }
}

// Moves on by one tick, given how many flakes lie on the train's row.
pub fn Train.step(edit self, load: Size) -> Change? {
  spec was_waiting = old @stage is :waiting

  // A train departs exactly when its row is clear, and has no other way off the board.
  claim (result == :departed) == (was_waiting and load == 0)
  claim if was_waiting {
    @stage == (if load == 0 { Stage.leaving(0) } else { Stage.waiting })
  }

  claim @has_moved_on(old self) and @service == old @service

  claim @is_timed_by(old self, load)
  claim (result == :later) == (@delay > old @delay)
  claim (result == :earlier) == (@delay < old @delay)

  @clatter = max(@clatter - 1, 0)
  match @stage {
    :arriving(ticks) => @stage = if ticks < arriving_ticks {
      :arriving(ticks + 1)
    } else {
      :waiting
    }
    :waiting => return @wait_under(load)
    :leaving(ticks) => @stage = if ticks < leaving_ticks { :leaving(ticks + 1) } else { :gone }
    :gone => {}
  }

  none
}

fn Train.wait_under(edit self, load: Size) -> Change? {
  if load == 0 {
    @stage = :leaving(0)
    return :departed
  }

  delay = delay_for(load)
  if @clatter > 0 or not is_worth_posting(@delay, delay) { return none }
  change: Change = if delay > @delay { :later } else { :earlier }
  (@delay, @cost, @clatter) = (delay, max(@cost, delay), clatter_ticks)
  change
}

fn is_worth_posting(posted: Size, actual: Size) -> Bool {
  posted == 0 or (actual - posted).abs() >= notable_minutes or actual <= posted / 2
}
