type Total = Int where 0 <= it <= 3

fn bests_of(evenings: [(Day, Total)]) -> Bests {
  var bests = Bests()
  for (day, total) in evenings { bests.record(day, total) }
  bests
}

test "two tabs' bests merge to each day's lowest total, which reads back once saved" (
  ours: List<(Day, Total)>,
  theirs: List<(Day, Total)>,
) {
  var merged = bests_of(ours)
  merged.merge(bests_of(theirs))
  saved = json.decode<Bests>(json.encode(merged))
  for day in Day.all {
    totals = (ours + theirs).filter(evening => evening.0 == day).map(evening => Int(evening.1))
    expect saved.on(day) == totals.min()
  }
}

test "a negative total isn't read, since no evening could beat it" {
  expect json.try_decode<Bests>(`{"totals":[["monday",0]]}`) == bests_of([(:monday, 0)])
  expect json.try_decode<Bests>(`{"totals":[["monday",-1]]}`) is none
}
