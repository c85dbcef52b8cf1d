const budget = Budget { limit: 1000, margin: 10, oversized: :run }

fn used(held: Size) -> WorkerState { WorkerState { fresh: 100, held, has_had_job: true } }
fn known(growth: Size) -> Estimate { Estimate { seen: growth, expected: growth, is_guess: false } }
fn guessed(growth: Size) -> Estimate { Estimate { seen: 0, expected: growth, is_guess: true } }

test "a worker is kept until the next job would reach into the margin" {
  expect decide(budget, used(600), known(300)) == :run
  expect decide(budget, used(601), known(300)) == :replace(:no_room)
  expect decide(budget, used(601), known(10)) == :run
  expect decide(budget, used(601), guessed(300)) == :replace(:new_type)
}

test "a worker that's over the limit is replaced before even the smallest job" {
  expect decide(budget, used(1001), known(0)) == :replace(:no_room)
}

test "an oversized job gets a fresh worker, and then runs" {
  expect decide(budget, used(300), known(5000)) == :replace(:oversized)
  fresh = WorkerState { fresh: 100, held: 300, has_had_job: false }
  expect decide(budget, fresh, known(5000)) == :run
}

test "a type that has never completed is called oversized once it's been seen to be" {
  expect decide(budget, used(300), guessed(5000)) == :replace(:new_type)
  expect decide(budget, used(300), Estimate { ..guessed(5000), seen: 901 }) == :replace(:oversized)
}

test "a restart that would free next to nothing is only made to prevent an overflow" {
  expect decide(budget, used(110), known(each(850, 5000))) == :run
  expect decide(budget, used(111), known(850)) == :replace(:no_room)
  expect decide(budget, used(101), known(900)) == :replace(:no_room)
}

test "only a type that was seen to be too large is refused" {
  strict = Budget { ..budget, oversized: :refuse }
  expect decide(strict, used(100), known(901)) == :refuse
  expect decide(strict, used(100), known(900)) == :run
  expect decide(strict, used(100), guessed(5000)) == :run
}
