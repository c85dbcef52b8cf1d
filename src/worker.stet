// What the supervisor can ask of the worker.
import ./jobs { Job }
import ./ledger { Outcome, Usage }
import ./policy { Reason }

// Why a worker can take no more jobs.
pub data Loss { reason: Reason, detail: Text }

pub port Worker {
  // Starts a worker, waits until it's ready for a job, and returns the memory that it holds.
  start() within forever -> ready(Size) | failed(Text)

  // Says whether the idle worker is still there, and how much memory it holds.
  inspect() within forever -> holds(Size) | lost(Loss) | unreadable(Text)

  // Hands over a job, and waits until the worker has finished with it or is lost.
  run(job: Job) within forever -> answered(Outcome, Usage?) | lost(Loss, Usage?)

  // Ends the worker, if there is one, and waits until all of its processes are gone.
  stop() within forever -> gone | still_running
}
