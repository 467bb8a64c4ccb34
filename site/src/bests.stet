// The fewest minutes that a finished evening has lost, for each day of the week.
import json { Json }
import ./week { Day }

pub type Bests { totals: Map<Day, Size> = Map() }
pub Bests is Json { is_saved = true }

pub fn Bests.new() -> Bests { Bests {} }

// This is none until one of that day's evenings has been finished.
pub fn Bests.on(self, day: Day) -> Size? { @totals.get(day) }

pub spec fn is_lower_of(best: Size?, one: Size?, other: Size?) -> Bool {
  a = one else return best == other
  b = other else return best == one
  best == (if a <= b { one } else { other })
}

pub spec fn Bests.is_no_worse_than(self, before: Bests) -> Bool {
  every day: Day {
    if before.on(day) is some(was) { @on(day) is some(best) and best <= was }
  }
}

pub fn Bests.record(edit self, day: Day, total: Size) {
  claim is_lower_of(@on(day), (old self).on(day), total)
  claim every other: Day { other == day or @on(other) == (old self).on(other) }

  @totals[day] = min(total, @on(day) else total)
}

pub fn Bests.merge(edit self, other: Bests) {
  claim every day: Day { is_lower_of(@on(day), (old self).on(day), other.on(day)) }

  for day in Day.all {
    if other.on(day) is some(total) { @record(day, total) }
  }
}
