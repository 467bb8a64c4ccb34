// The fewest minutes that a finished evening has lost, for each day of the week.
import json { Json }
import ./week { Day }

pub type Bests { totals: Map<Day, Size> = Map() }
pub Bests is Json { is_saved = true }

pub fn Bests.new() -> Bests { Bests {} }

// This is none until one of that day's evenings has been finished.
pub fn Bests.on(self, day: Day) -> Size? { @totals.get(day) }

pub fn Bests.record(edit self, day: Day, total: Size) {
  @totals[day] = min(total, @on(day) else total)
}

pub fn Bests.merge(edit self, other: Bests) {
  for day in Day.all {
    if other.on(day) is some(total) { @record(day, total) }
  }
}
