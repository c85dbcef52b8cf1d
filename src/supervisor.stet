// Takes the waiting jobs to one worker after another.
import printf
import ./journal { Journal }
import ./ledger { Ending, Ledger, Outcome, Restart, Usage }
import ./policy { Budget, Decision, WorkerState }
import ./shutdown { Shutdown }
import ./worker { Loss, Worker }

// These end the run. No job is to blame for one, so the rest of the jobs stay waiting.
pub type WorkerError = cannot_start(Text) | cannot_measure(Text) | cannot_stop

WorkerError is Shown {
  fn text(self) -> Text {
    match self {
      :cannot_start(why) => "the worker didn't start: {why}"
      :cannot_measure(why) => "can't keep track of the worker: {why}"
      :cannot_stop => "the worker can't be stopped, so no other was started"
    }
  }
}

fn size(bytes: Int) -> Text { printf.format_size(bytes, :binary) }

spec fn is_over(journal: Journal) -> Bool {
  journal.ledger.endings.size == journal.ledger.jobs.size
}

fn is_asked_to_stop() -> Bool {
  // The claims that every job ends make an exception for this, so it has to mean a real request.
  claim last Shutdown.urgency returned urgency and result == (urgency is :after_job | :now)

  Shutdown.urgency() is not :carry_on
}

fn lost_contact() -> Loss {
  Loss { reason: :worker_died, detail: "contact with it was lost" }
}

spec fn is_ending_for(ending: Ending, answer: Worker.run, limit: Size) -> Bool {
  is_as_reported = match answer {
    :answered(outcome, usage) => ending.outcome == outcome and ending.usage == usage
    :lost(_, usage) => ending.outcome is :uncertain(_) and ending.usage == usage
    :timed_out | :canceled | :malformed => ending.outcome is :uncertain(_) and ending.usage is none
  }

  is_as_reported and ending.is_over_limit == (ending.usage is some(usage) and usage.peak > limit)
}

// Runs the current job and records its ending. Returns a Loss if the worker didn't answer.
fn run_job(edit journal: Journal, limit: Size) -> Loss? {
  require journal.ledger.current() is not none and not journal.ledger.is_handed_over

  // A job is handed over once, and only after that's on disk.
  claim Worker.run.calls.size <= 1
  claim before Worker.run(job) {
    last Journal.record(_, event) returned _ and event == :handed_over(job.id)
  }

  // The worker gets the first job that hasn't ended.
  claim before Worker.run(job) { (old journal).ledger.current() == job }

  // The ending is what the worker reported, with the memory that was measured.
  claim if succeeds {
    journal.ledger.endings.last() is some(ending)
      and last Worker.run returned answer
      and is_ending_for(ending, answer, limit)
  }

  // Only the worker's own answer makes a job completed or failed.
  claim if succeeds {
    journal.ledger.endings.last() is some(ending)
      and (ending.outcome is :uncertain(_)
        or (last Worker.run returned answer
          and answer is :answered(outcome, _)
          and outcome == ending.outcome))
  }

  claim if succeeds {
    journal.ledger.endings.size == old journal.ledger.endings.size + 1
      and not journal.ledger.is_handed_over
  }

  claim if succeeds {
    last Worker.run returned answer and (result is none) == (answer is :answered(_, _))
  }

  claim journal.ledger.jobs == old journal.ledger.jobs
  claim journal.ledger.restarts == old journal.ledger.restarts

  job = journal.ledger.jobs[journal.ledger.endings.size]
  journal.record(:handed_over(job.id))
  (outcome, usage, loss): (Outcome, Usage?, Loss?) = match Worker.run(job) {
    :answered(outcome, usage) => (outcome, usage, none)
    :lost(loss, usage) => (:uncertain(loss.detail), usage, loss)
    :timed_out | :canceled | :malformed => (:uncertain(lost_contact().detail), none, lost_contact())
  }

  is_over_limit = usage is some(measured) and measured.peak > limit
  journal.record(:ended(job.id, Ending { outcome, usage, is_over_limit }))
  loss
}

// Whether the policy gives this decision for the next job, from that job's own type and from what
// the worker was last found to hold.
spec fn is_decided(decision: Decision, ledger: Ledger, budget: Budget, fresh: Size) -> Bool {
  ledger.current() is some(job)
    and last Worker.inspect returned answer
    and answer is :holds(held)
    and decision == policy.decide(
      budget,
      WorkerState { fresh, held, has_had_job: Worker.run called },
      ledger.history.estimate(job.kind),
    )
}

spec fn is_worker_lost(reason: policy.Reason) -> Bool {
  (last Worker.inspect returned state and state is :lost(loss) and loss.reason == reason)
    or (last run_job returned outcome and outcome is some(loss) and loss.reason == reason)
}

// Fails the current job without running it.
fn refuse_job(edit journal: Journal, why: Str) {
  require journal.ledger.current() is not none and not journal.ledger.is_handed_over

  claim if succeeds {
    journal.ledger.endings.size == old journal.ledger.endings.size + 1
      and not journal.ledger.is_handed_over
  }

  claim journal.ledger.jobs == old journal.ledger.jobs
  claim journal.ledger.restarts == old journal.ledger.restarts

  id = journal.ledger.jobs[journal.ledger.endings.size].id
  journal.record(:ended(id, Ending { outcome: :failed(why) }))
}

// Gives jobs to a worker that has just started. Returns why the next job needs another worker, or
// none if the run is over.
fn feed(edit journal: Journal, budget: Budget, fresh: Size) -> Restart? {
  require not journal.ledger.is_handed_over

  // A job only runs where the policy has said that it may.
  claim before run_job(_, _) { last policy.decide returned :run }

  // The policy is asked about this job, and about the worker as it's been since the last one.
  claim before run_job(now, limit) {
    is_decided(:run, now.ledger, budget, fresh) and limit == budget.limit
  }

  claim before policy.decide(_, _, _) {
    after Worker.run returned _ { Worker.inspect called }
  }

  // A job only ends by running, or by being refused where the policy has said so.
  claim never uses Journal.record except [run_job, refuse_job]
  claim before refuse_job(now, _) { is_decided(:refuse, now.ledger, budget, fresh) }

  // A worker is kept unless it's lost or the policy says to replace it, and that's the reason
  // given.
  claim if succeeds and result is some(restart) {
    journal.ledger.current()?.id == restart.before_job
      and (is_decided(:replace(restart.reason), journal.ledger, budget, fresh)
        or is_worker_lost(restart.reason))
  }

  // A worker is only replaced between jobs, and only once it has seen a job to its end.
  claim if succeeds { not journal.ledger.is_handed_over }
  claim if succeeds and result is not none {
    journal.ledger.endings.size > old journal.ledger.endings.size
  }

  claim if succeeds and result is none { is_over(journal) or is_asked_to_stop returned true }
  claim journal.ledger.jobs == old journal.ledger.jobs
  claim journal.ledger.restarts == old journal.ledger.restarts

  // A worker that was lost gets no more jobs.
  claim before run_job(_, _) {
    every run_job returned loss { loss is none }
  }

  // It only gives up if the journal fails, or the worker can't be measured or is lost before a job.
  claim if fails {
    Journal.record failed _
      or (last Worker.inspect returned state
        and state is not :holds(_)
        and (state is not :lost(_) or Worker.run never called))
  }

  var has_had_job = false, loss: Loss? = none
  loop {
    // A worker that can be replaced has ended a job, which is why restarts can't go on forever.
    invariant journal.ledger.endings.size
      >= old journal.ledger.endings.size + (if has_had_job { 1 } else { 0 })
    invariant if loss is none {
      every run_job returned outcome { outcome is none }
    }

    invariant has_had_job == Worker.run called
    invariant if loss is some(known) { last run_job returned outcome and outcome == known }

    job = journal.ledger.current() else return none
    if is_asked_to_stop() { return none }

    held = match if loss is some(known) { :lost(known) } else { Worker.inspect() } {
      :holds(held) => held
      :lost(cause) if has_had_job => {
        return Restart { reason: cause.reason, detail: cause.detail, before_job: job.id }
      }
      // Replacing a worker that died before its first job could go on forever.
      :lost(cause) => fail WorkerError.cannot_start(cause.detail)
      :unreadable(why) => fail WorkerError.cannot_measure(why)
      :timed_out | :canceled | :malformed => fail WorkerError.cannot_measure(lost_contact().detail)
    }

    estimate = journal.ledger.history.estimate(job.kind)
    match policy.decide(budget, WorkerState { fresh, held, has_had_job }, estimate) {
      :run => {
        loss = run_job(edit journal, budget.limit)
        has_had_job = true
      }
      :refuse => {
        why =
          "not run: {size(fresh)} fresh + {size(estimate.seen)} seen, limit {size(budget.limit)}"
        refuse_job(edit journal, why)
      }
      :replace(reason) => {
        detail =
          "{size(held)} held + {size(estimate.expected)} expected, limit {size(budget.limit)}"
        return Restart { reason, detail, before_job: job.id }
      }
    }
  }
}

fn start_and_feed(edit journal: Journal, budget: Budget, cause: Restart?) -> Restart? {
  require not journal.ledger.is_handed_over

  // The caller stops the worker, and by then no job is outstanding.
  claim Worker.stop never called
  claim if succeeds { not journal.ledger.is_handed_over }
  claim Worker.start.calls.size == 1
  claim journal.ledger.jobs == old journal.ledger.jobs
  claim if succeeds and result is not none {
    journal.ledger.endings.size > old journal.ledger.endings.size
  }

  // The policy gets the user's budget, and what this worker held at its start.
  claim before feed(_, given, fresh) {
    given == budget and last Worker.start returned answer and answer == :ready(fresh)
  }

  claim if succeeds { last feed returned next and next == result }
  claim if fails {
    feed failed _
      or Journal.record failed _
      or (last Worker.start returned answer and answer is not :ready(_))
  }

  // The ledger gains this restart, and no other.
  claim if succeeds {
    journal.ledger.restarts
      == if cause is some(restart) {
        old journal.ledger.restarts + [restart]
      } else {
        old journal.ledger.restarts
      }
  }

  fresh = match Worker.start() {
    :ready(held) => held
    :failed(why) => fail WorkerError.cannot_start(why)
    :timed_out | :canceled | :malformed => fail WorkerError.cannot_start(lost_contact().detail)
  }

  journal.record(:worker_started(cause))
  feed(edit journal, budget, fresh)
}

// Runs the waiting jobs, until there are none or a shutdown is requested.
pub fn run(edit journal: Journal, budget: Budget) {
  require not journal.ledger.is_handed_over

  // A worker starts only when every earlier one is known to be gone.
  claim before Worker.start() {
    Worker.stop.calls.size == Worker.start.calls.size
      and every Worker.stop() returned answer { answer is :gone }
  }

  // So the claims on `run_job` cover every job that a worker gets.
  claim never uses Worker.run except [run_job]

  // Each worker but the first is started because `feed` asked for one, and for the reason it gave.
  claim never uses Worker.start except [start_and_feed]
  claim before start_and_feed(_, given, cause) {
    given == budget
      and if start_and_feed called {
        cause is not none and last start_and_feed returned asked and asked == cause
      } else {
        cause is none
      }
  }

  // A worker is only stopped once it has been fed, and nothing else is recorded.
  claim before Worker.stop() { Worker.stop.calls.size < start_and_feed.calls.size }
  claim never uses Journal.record except [start_and_feed]
  claim if fails {
    start_and_feed failed _ or (last Worker.stop returned answer and answer is not :gone)
  }

  // There are never more workers than waiting jobs.
  claim Worker.start.calls.size <= old (journal.ledger.jobs.size - journal.ledger.endings.size)

  // Unless it fails or is asked to stop, every job ends.
  claim if succeeds { is_over(journal) or is_asked_to_stop returned true }

  var cause: Restart? = none
  while journal.ledger.current() is not none and not is_asked_to_stop() {
    invariant Worker.start.calls.size
      <= journal.ledger.endings.size - old journal.ledger.endings.size
    invariant journal.ledger.jobs == old journal.ledger.jobs

    cause = start_and_feed(edit journal, budget, cause) catch e {
      _ = Worker.stop()
      fail e
    }

    if Worker.stop() is not :gone { fail WorkerError.cannot_stop }
    if cause is none { return }
  }
}
