import ./evening { Charge, Evening }
import ./helpers { all_services }
import ./services
import ./train { Service }
import ./week { Day }

test "the time that's shown includes the delay, and runs past midnight" {
  var late = Train.waiting(Service { destination: "EVENTUALLY", due: 23 * 60 + 50 })
  _ = late.step(150)
  expect standing(late, 0).map(label => label.text) == ["00:05", "EVENTUALLY", "+15"]
}

test "every name fits between its time and the longest delay" {
  var buried = Train.waiting(each(all_services()))
  _ = buried.step(columns * board.row_height)
  expect time(buried, 0).right() + 2 < name(buried, 0).left
  expect name(buried, 0).right() + 2 < delay(buried, 0).left
}

test "a name comes in from beyond the left edge, and goes out beyond the right" {
  var passing = Train.arriving(each(all_services()))
  expect engine_for(name(passing, 0)).right() <= 0
  while passing.stage != :leaving(leaving_ticks) {
    before = name(passing, 0).left
    _ = passing.step(0)
    expect before <= name(passing, 0).left <= before + 4
  }

  expect name(passing, 0).left >= columns
}

test "the header and the report of the worst possible evening fit, in characters that the fonts have" {
  minutes = train.delay_for(columns * board.row_height)
  charge = Charge { destination: each(services.destinations), minutes }
  worst = Evening { day: each(Day.all), charges: List.filled(18, charge) }
  header = Label { text: worst.header(), font: :small, left: name_left, top: 2 }
  expect header.right() + 8 < flush_right("MINS LATE", :small, 2).left

  lines = worst.report(none) + worst.report(worst.minutes_lost())
  for label in lines.map(line => report_line(line, 0)) + [header] {
    expect label.right() <= columns - margin
    expect label.letters().all(letter => label.font.glyph(letter.character).dots.size > 0)
  }
}
