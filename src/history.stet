// What each job type is expected to need. A job's growth is how far it raises the worker's memory
// at its peak, so it covers both what the job borrows and what it leaks.

// A type is judged by this many of its latest jobs, so that one freak job is forgotten in the end.
const window = 20

// `seen` is the most that this type has lately been seen to need. Until one of its jobs has
// completed, `expected` is a guess, which may be higher.
pub data Estimate { seen: Size, expected: Size, is_guess: Bool } where seen <= expected

// One job that was measured. Only the claims keep these.
pub data Sample { kind: Text, growth: Size, is_completed: Bool }

// A growth for each of the last 20 jobs that completed. One that didn't complete takes no place of
// its own, and raises the latest growth if it's larger.
pub spec fn counted(samples: [Sample]) -> [Size] {
  claim result.size <= 20
  claim every growth in result {
    any sample in samples { sample.growth == growth }
  }

  last = samples.last() else return []
  earlier = counted(samples[..samples.size - 1])
  if not last.is_completed and earlier.last() is some(latest) {
    return earlier[..earlier.size - 1] + [max(latest, last.growth)]
  }

  (if earlier.size == 20 { earlier[1..] } else { earlier }) + [last.growth]
}

// Each later job moves a job's growth back by one place at most.
proof fn stays_counted(samples: [Sample], at: Int) {
  require 0 <= at < samples.size and samples.size - at <= 20
  claim any place, growth in counted(samples) {
    growth >= samples[at].growth and counted(samples).size - place <= samples.size - at
  }

  if at < samples.size - 1 { stays_counted(samples[..samples.size - 1], at) }
}

proof fn covers_the_latest(samples: [Sample]) {
  claim every sample in samples.last_items(20) { sample.growth <= most(counted(samples)) }

  prove every at in max(samples.size - 20, 0)..samples.size {
    samples[at].growth <= most(counted(samples))
  } by {
    stays_counted(samples, at)
  }
}

pub spec fn most(growths: [Size]) -> Size { growths.max() else 0 }

pub spec fn of_kind(samples: [Sample], kind: Str) -> [Sample] {
  samples.filter(sample => sample.kind == kind)
}

spec fn has_completed(samples: [Sample]) -> Bool { samples.any(sample => sample.is_completed) }

// What a type's estimate has to be, after these jobs.
pub spec fn is_estimate_for(estimate: Estimate, kind: Str, samples: [Sample]) -> Bool {
  own = of_kind(samples, kind)
  estimate.seen == most(counted(own))
    and estimate.is_guess == not has_completed(own)
    and estimate.expected
      == if estimate.is_guess { max(estimate.seen, most(counted(samples))) } else { estimate.seen }
}

type Recent { growths: List<Size> = [] }

fn Recent.largest(self) -> Size {
  claim every growth in @growths { growth <= result }
  claim result == most(@growths)

  @growths.max() else 0
}

fn Recent.add(edit self, growth: Size, is_completed: Bool) {
  claim @growths.last() is some(latest) and latest >= growth
  claim if not is_completed { @largest() == max((old self).largest(), growth) }

  // A job that failed or died may have stopped short of its peak. A burst of those mustn't push
  // the real figures out, so one shares the latest place.
  if not is_completed and @growths.pop() is some(latest) {
    @growths.push(max(latest, growth))
    return
  }

  if @growths.size >= window { _ = @growths.remove(0) }
  @growths.push(growth)
}

type KindHistory { recent: Recent = Recent {}, has_completed: Bool = false }

pub type History {
  by_kind: Map<Text, KindHistory>,
  all_kinds: Recent,
  pub readonly samples: ProofOnly<List<Sample>>,
}
  claim @all_kinds.growths == counted(@samples)
  claim every kind: Text {
    own = of_kind(@samples, kind)
    if @by_kind.get(kind) is some(known) {
      known.recent.growths == counted(own) and known.has_completed == has_completed(own)
    } else {
      own.is_empty()
    }
  }

pub fn History.new() -> History {
  claim result.samples.is_empty()

  History { by_kind: Map(), all_kinds: Recent {}, samples: proof_only([]) }
}

pub fn History.estimate(self, kind: Str) -> Estimate {
  claim is_estimate_for(result, kind, @samples)

  // However they ended, none of the type's last 20 jobs needed more than the next is expected to.
  claim every sample in of_kind(@samples, kind).last_items(20) { sample.growth <= result.seen }
  claim if result.is_guess {
    every sample in @samples.last_items(20) { sample.growth <= result.expected }
  }

  // An estimate is never made up: some job has really needed that much.
  claim result.expected == 0 or any sample in @samples { sample.growth == result.expected }

  // The same fact is needed of all jobs, for the guess, and of this type's.
  proof covers_the_latest(@samples)
  proof covers_the_latest(of_kind(@samples, kind))
  guess = @all_kinds.largest()
  known = @by_kind.get(kind) else return Estimate { seen: 0, expected: guess, is_guess: true }
  seen = known.recent.largest()
  if known.has_completed { return Estimate { seen, expected: seen, is_guess: false } }
  Estimate { seen, expected: max(seen, guess), is_guess: true }
}

pub fn History.learn(edit self, kind: Str, growth: Size, is_completed: Bool) {
  claim @samples == old @samples + [Sample { kind, growth, is_completed }]

  // The next job of a type is never expected to need less than the last one did.
  claim @estimate(kind).seen >= growth

  // A job that didn't complete lowers no type's estimate.
  claim if not is_completed {
    every other: Text {
      @estimate(other).expected >= (old self).estimate(other).expected
    }
  }

  edit known = @by_kind.get_or_insert(kind, KindHistory {})
  known.recent.add(growth, is_completed)
  known.has_completed = known.has_completed or is_completed
  @all_kinds.add(growth, is_completed)
  @samples = proof_only(@samples + [Sample { kind, growth, is_completed }])
}
