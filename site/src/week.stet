// The working week, which never quite reaches the weekend.

pub table Day | title: Str {
  monday      | "MONDAY"
  tuesday     | "TUESDAY"
  wednesday   | "WEDNESDAY"
  thursday    | "THURSDAY"
  friday      | "FRIDAY"
}

pub fn Day.next(self) -> Day { Day.all.get(Int(self) + 1) else :friday }
