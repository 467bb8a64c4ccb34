const service = Service { destination: "LITTLE HOPE", due: 600 }

fn changes_under(edit train: Train, load: Size, ticks: Int) -> List<Change> {
  var changes = List<Change>()
  for _ in 0..ticks {
    if train.step(load) is some(change) { changes.push(change) }
  }

  changes
}

test "the time follows the snow, in steps that are worth posting" {
  var train = Train.waiting(service)
  expect changes_under(edit train, 300, 60) == [:later] and train.delay == 30
  expect changes_under(edit train, 410, 60) == [] and train.delay == 30
  expect changes_under(edit train, 411, 60) == [:later] and train.delay == 42
  expect changes_under(edit train, 80, 60) == [:earlier] and train.delay == 8
  expect changes_under(edit train, 40, 60) == [:earlier] and train.delay == 4
}

test "one flake holds a train, and it leaves as soon as that has gone" {
  var train = Train.waiting(service)
  expect changes_under(edit train, 1, 5000) == [:later]
  expect changes_under(edit train, 0, 1) == [:departed]
  expect changes_under(edit train, 900, leaving_ticks + 1) == [] and train.stage == :gone
}

test "a train has to pull in before it can leave" {
  var train = Train.arriving(service)
  expect changes_under(edit train, 0, arriving_ticks + 1) == [] and train.stage == :waiting
  expect changes_under(edit train, 0, 1) == [:departed] and train.delay == 0
}

test "a train costs the highest delay that was posted, and not one that never was" {
  var train = Train.waiting(service), posted = List<Int>()
  for load in [30, 150, 280, 390, 140, 20, 0] {
    _ = changes_under(edit train, load, 30)
    posted.push(train.delay)
  }

  expect posted == [3, 15, 28, 28, 14, 2, 2]
  _ = changes_under(edit train, 900, 30)
  expect train.stage is :leaving(_) and train.cost == 28
}
