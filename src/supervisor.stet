// Takes the waiting jobs to one worker after another.
import printf
import ./journal { Journal }
import ./ledger { Ending, Outcome, Restart, Usage }
import ./policy { Budget, WorkerState }
import ./shutdown { Shutdown }
import ./worker { Loss, Worker }

// These end the run. No job is to blame for one, so the rest of the jobs stay waiting.
pub type WorkerError = cannot_start(Text) | cannot_measure(Text) | cannot_stop

WorkerError is Shown {
  fn text(self) -> Text {
    match self {
      :cannot_start(why) => "the worker didn't start: {why}"
      :cannot_measure(why) => "can't read the worker's memory: {why}"
      :cannot_stop => "the worker can't be stopped, so no other was started"
    }
  }
}

fn size(bytes: Int) -> Text { printf.format_size(bytes, :binary) }

fn lost_contact() -> Loss {
  Loss { reason: :worker_died, detail: "contact with it was lost" }
}

// Runs the current job and records its ending. Returns a Loss if the worker didn't answer.
fn run_job(edit journal: Journal, limit: Size) -> Loss? {
  require journal.ledger.current() is not none and not journal.ledger.is_handed_over

  job = journal.ledger.jobs[journal.ledger.endings.size]
  journal.record(:handed_over(job.id))
  (outcome, usage, loss): (Outcome, Usage?, Loss?) = match Worker.run(job) {
    :answered(outcome, usage) => (outcome, usage, none)
    :lost(loss, usage) => (:uncertain(loss.detail), usage, loss)
    :timed_out | :canceled | :malformed => (:uncertain(lost_contact().detail), none, lost_contact())
  }

  is_over_limit = usage is some(measured) and measured.peak > limit
  journal.record(:ended(job.id, Ending { outcome, usage, is_over_limit }))
  loss
}

// Gives jobs to a worker that has just started. Returns why the next job needs another worker, or
// none if the run is over.
fn feed(edit journal: Journal, budget: Budget, fresh: Size) -> Restart? {
  require not journal.ledger.is_handed_over

  var has_had_job = false, loss: Loss? = none
  loop {
    job = journal.ledger.current() else return none
    if Shutdown.urgency() is not :carry_on { return none }

    held = match if loss is some(known) { :lost(known) } else { Worker.inspect() } {
      :holds(held) => held
      :lost(cause) if has_had_job => {
        return Restart { reason: cause.reason, detail: cause.detail, before_job: job.id }
      }
      // Replacing a worker that died before its first job could go on forever.
      :lost(cause) => fail WorkerError.cannot_start(cause.detail)
      :unreadable(why) => fail WorkerError.cannot_measure(why)
      :timed_out | :canceled | :malformed => fail WorkerError.cannot_measure(lost_contact().detail)
    }

    estimate = journal.ledger.history.estimate(job.kind)
    match policy.decide(budget, WorkerState { fresh, held, has_had_job }, estimate) {
      :run => {
        loss = run_job(edit journal, budget.limit)
        has_had_job = true
      }
      :refuse => {
        why =
          "not run: {size(fresh)} fresh + {size(estimate.seen)} seen, limit {size(budget.limit)}"
        journal.record(:ended(job.id, Ending { outcome: :failed(why) }))
      }
      :replace(reason) => {
        detail =
          "{size(held)} held + {size(estimate.expected)} expected, limit {size(budget.limit)}"
        return Restart { reason, detail, before_job: job.id }
      }
    }
  }
}

fn start_and_feed(edit journal: Journal, budget: Budget, cause: Restart?) -> Restart? {
  require not journal.ledger.is_handed_over

  fresh = match Worker.start() {
    :ready(held) => held
    :failed(why) => fail WorkerError.cannot_start(why)
    :timed_out | :canceled | :malformed => fail WorkerError.cannot_start(lost_contact().detail)
  }

  journal.record(:worker_started(cause))
  feed(edit journal, budget, fresh)
}

// Runs the waiting jobs, until there are none or a shutdown is requested.
pub fn run(edit journal: Journal, budget: Budget) {
  require not journal.ledger.is_handed_over

  var cause: Restart? = none
  while journal.ledger.current() is not none and Shutdown.urgency() is :carry_on {
    cause = start_and_feed(edit journal, budget, cause) catch e {
      _ = Worker.stop()
      fail e
    }

    if Worker.stop() is not :gone { fail WorkerError.cannot_stop }
    if cause is none { return }
  }
}
