fn job(id: Str) -> Job { Job { id, kind: "resize", line: "line {id}" } }

fn ledger_of(events: [Event]) -> Ledger {
  var ledger = Ledger.new()
  for event in events { ledger.apply(event) }
  ledger
}

const completed = Ending { outcome: :completed, usage: Usage { before: 10, peak: 70, after: 15 } }

test "a job that's queued again is listed once" {
  ledger = ledger_of([:queued([job("a"), job("b")]), :queued([job("b"), job("c"), job("c")])])
  expect ledger.jobs.map(each => each.id).join(" ") == "a b c"
  expect ledger.find("b")?.line == "line b" and ledger.find("d") is none
}

test "jobs are handed over in order, and only once" {
  var ledger = ledger_of([:queued([job("a"), job("b")])])
  expect not ledger.allows(:handed_over("b"))
  ledger.apply(:handed_over("a"))
  expect not ledger.allows(:handed_over(each("a", "b")))
  expect not ledger.allows(:worker_started(none))
  ledger.apply(:ended("a", completed))
  expect not ledger.allows(:handed_over("a")) and not ledger.allows(:ended("a", completed))
  expect ledger.allows(:handed_over("b"))
}

test "a job that was never handed over can only fail" {
  ledger = ledger_of([:queued([job("a")])])
  expect not ledger.allows(:ended("a", completed))
  expect not ledger.allows(:ended("a", Ending { outcome: :uncertain("") }))
  expect ledger.allows(:ended("a", Ending { outcome: :failed("too large") }))
}

test "an ending teaches the history" {
  ledger = ledger_of([:queued([job("a")]), :handed_over("a"), :ended("a", completed)])
  expect ledger.history.estimate("resize").expected == 60
}
