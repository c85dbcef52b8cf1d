test "a type is expected to need its largest recent growth" {
  var history = History.new()
  for growth in [30, 90, 40] { history.learn("resize", Size(growth), true) }
  history.learn("mail", 5, true)
  expect history.estimate("resize") == Estimate { seen: 90, expected: 90, is_guess: false }
  expect history.estimate("mail") == Estimate { seen: 5, expected: 5, is_guess: false }
}

test "a freak job is forgotten after twenty ordinary ones" {
  var history = History.new()
  history.learn("resize", 900, true)
  for _ in 0..19 { history.learn("resize", 10, true) }
  expect history.estimate("resize").expected == 900
  history.learn("resize", 10, true)
  expect history.estimate("resize").expected == 10
}

test "jobs that stop early can raise an estimate, but not lower it" {
  var history = History.new()
  history.learn("resize", 90, true)
  for _ in 0..50 { history.learn("resize", 1, false) }
  expect history.estimate("resize").expected == 90
  history.learn("resize", 120, false)
  expect history.estimate("resize").expected == 120
}

test "a type that has never completed is taken to be as hungry as any recent job" {
  var history = History.new()
  expect history.estimate("new") == Estimate { seen: 0, expected: 0, is_guess: true }
  history.learn("resize", 90, true)
  expect history.estimate("new") == Estimate { seen: 0, expected: 90, is_guess: true }
  history.learn("new", 3, false)
  expect history.estimate("new") == Estimate { seen: 3, expected: 90, is_guess: true }
}

test "a job that stops early doesn't push the largest job out of its type's guess" {
  var history = History.new()
  history.learn("resize", 900, true)
  for _ in 0..19 { history.learn("mail", 10, true) }
  history.learn("new", 3, false)
  expect history.estimate("new").expected == 900
}

test "a job that didn't complete is remembered after a larger one before it is forgotten" {
  var history = History.new()
  history.learn("resize", 900, true)
  for _ in 0..19 { history.learn("resize", 10, true) }
  history.learn("resize", 800, false)
  history.learn("resize", 10, true)
  expect history.estimate(each("resize", "new")).expected == 800
}
