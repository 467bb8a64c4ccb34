import ./services

// This comes to 412 minutes.
fn monday() -> Evening {
  costs = [40, 62, 37, 62, 38, 23][..] + [15; 10] + [0, 0]
  charges =
    List.filled_by(18, k => Charge { destination: services.destinations[k], minutes: costs[k] })
  Evening { day: :monday, charges }
}

test "the report gives the total, the first of the worst trains and how many left on time" {
  expect monday().report(398) == [
    "MONDAY IS OVER",
    "412 MINS LOST",
    "WORST: +62 NETHER MITTENS",
    "2 LEFT ON TIME",
    "BEST MONDAY: 398",
  ]
}

test "only a day's first evening or a strictly lower one is the best yet" {
  expect monday().report(none)[4] == "YOUR BEST MONDAY YET"
  expect monday().report(413)[4] == "YOUR BEST MONDAY YET"
  expect monday().report(412)[4] == "BEST MONDAY: 412"
}
