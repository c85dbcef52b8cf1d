// Decides whether the next job goes to the worker that's running, or to a fresh one.
import bytes { Bytes }
import ./history { Estimate }

pub type Percent = Int where 0 <= it <= 99
pub type Oversized = run | refuse

// `margin` is the part of `limit` that plans leave spare, for jobs that need more than expected.
pub data Budget { limit: Size, margin: Percent, oversized: Oversized }

// `fresh` is what the worker held when it started, which is also what a new one is taken to hold.
pub data WorkerState { fresh: Size, held: Size, has_had_job: Bool }

pub table Reason | description: Str {
  no_room        | "no room for the next job"
  new_type       | "no sure room for a new type"
  oversized      | "job too large for any worker"
  worker_died    | "worker died"
  timed_out      | "worker took too long"
  no_answer      | "worker skipped an answer"
  interrupted    | "run was interrupted"
}

pub Reason is Bytes

pub type Decision = run | replace(Reason) | refuse

pub fn decide(budget: Budget, worker: WorkerState, job: Estimate) -> Decision {
  // A worker that has had no job is never replaced, which is what rules out endless restarts.
  claim if not worker.has_had_job { result is not :replace(_) }

  // A job is never sent to overflow a used worker if it would fit a fresh one.
  claim if worker.has_had_job
      and worker.fresh + job.expected <= budget.limit < worker.held + job.expected {
    result is :replace(_)
  }

  // A worker with room is never replaced, and nor is one that a restart wouldn't shrink.
  claim if (worker.held + job.expected) * 100 <= budget.limit * (100 - budget.margin) {
    result is not :replace(_)
  }

  claim if worker.held <= worker.fresh { result is not :replace(_) }

  // The margin is kept spare whenever a restart would free over 1% of the limit.
  claim if worker.has_had_job
      and (worker.held + job.expected) * 100 > budget.limit * (100 - budget.margin)
      and (worker.held - worker.fresh) * 100 > budget.limit {
    result is not :run
  }

  // A restart that would free less is only made to prevent an overflow.
  claim if result is :replace(_) and (worker.held - worker.fresh) * 100 <= budget.limit {
    worker.fresh + job.expected <= budget.limit < worker.held + job.expected
  }

  // The reason is true of the job.
  claim if result is :replace(reason) {
    is_too_large = worker.fresh + job.seen > budget.limit
    (reason is :oversized and is_too_large)
      or (reason is :new_type and job.is_guess and not is_too_large)
      or (reason is :no_room and not job.is_guess and not is_too_large)
  }

  // A job is only refused if the user asked for that, and never on a guess.
  claim (result is :refuse)
    == (budget.oversized is :refuse and job.seen > 0 and worker.fresh + job.seen > budget.limit)

  if budget.oversized is :refuse and job.seen > 0 and worker.fresh + job.seen > budget.limit {
    return :refuse
  }

  peak = worker.held + job.expected
  has_room = peak <= budget.limit * (100 - budget.margin) / 100
  if has_room or not worker.has_had_job { return :run }

  // Without this test, a type that's very large but doesn't leak would cost a restart every time.
  fits_fresh = worker.fresh + job.expected <= budget.limit
  prevents_overflow = fits_fresh and peak > budget.limit
  frees_enough = worker.held - worker.fresh > budget.limit / 100
  if not prevents_overflow and not frees_enough { return :run }

  if worker.fresh + job.seen > budget.limit { return :replace(:oversized) }
  :replace(if job.is_guess { :new_type } else { :no_room })
}
