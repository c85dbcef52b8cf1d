// What each job type is expected to need. A job's growth is how far it raises the worker's memory
// at its peak, so it covers both what the job borrows and what it leaks.

// A type is judged by this many of its latest jobs, so that one freak job is forgotten in the end.
const window = 20

// `seen` is the most that this type has lately been seen to need. Until one of its jobs has
// completed, `expected` is a guess, which may be higher.
pub data Estimate { seen: Size, expected: Size, is_guess: Bool } where seen <= expected

type Recent { growths: List<Size> = [] }

fn Recent.largest(self) -> Size {
  claim every growth in @growths { growth <= result }

  @growths.max() else 0
}

fn Recent.add(edit self, growth: Size, is_completed: Bool) {
  claim if is_completed or growth > (old self).largest() {
    @growths.last() == growth
  } else {
    self == old self
  }

  // A job that failed or died may have stopped short of its peak. A burst of those mustn't push
  // the real figures out, so one only counts if it raises them.
  if not is_completed and growth <= @largest() { return }
  if @growths.size >= window { _ = @growths.remove(0) }
  @growths.push(growth)
}

type KindHistory { recent: Recent = Recent {}, has_completed: Bool = false }

pub type History { by_kind: Map<Text, KindHistory>, all_kinds: Recent }

pub fn History.new() -> History { History { by_kind: Map(), all_kinds: Recent {} } }

pub fn History.estimate(self, kind: Str) -> Estimate {
  guess = @all_kinds.largest()
  known = @by_kind.get(kind) else return Estimate { seen: 0, expected: guess, is_guess: true }
  seen = known.recent.largest()
  if known.has_completed { return Estimate { seen, expected: seen, is_guess: false } }
  Estimate { seen, expected: max(seen, guess), is_guess: true }
}

pub fn History.learn(edit self, kind: Str, growth: Size, is_completed: Bool) {
  // The next job of a type is never expected to need less than the last one did.
  claim @estimate(kind).seen >= growth

  // A job that didn't complete lowers no type's estimate.
  claim if not is_completed {
    every other: Text {
      @estimate(other).expected >= (old self).estimate(other).expected
    }
  }

  edit known = @by_kind.get_or_insert(kind, KindHistory {})
  known.recent.add(growth, is_completed)
  known.has_completed = known.has_completed or is_completed
  @all_kinds.add(growth, is_completed)
}
