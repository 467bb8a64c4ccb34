import ./services

const costs: List<Size> = [40, 62, 37, 62, 38, 23, 15, 15, 15, 15, 15, 15, 15, 15, 15, 15, 0, 0]

test "the report gives the total, the first of the worst trains and how many left on time" {
  charges =
    List.filled_by(18, k => Charge { destination: services.destinations[k], minutes: costs[k] })
  expect Evening { day: :monday, charges }.report()
    == ["MONDAY IS OVER", "412 MINS LOST", "WORST: +62 NETHER MITTENS", "2 LEFT ON TIME"]
}
