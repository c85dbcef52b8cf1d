// What has happened to every job. Jobs run in the order that they were queued, so the ledger is a
// list of jobs, and a list of endings for the first of them.
import bytes { Bytes }
import ./history { History, Sample }
import ./jobs { Job }
import ./policy { Reason }

pub type Outcome = completed | failed(Text) | uncertain(Text)

// The worker's memory around one job. `after` is none if the worker didn't outlast the job.
pub data Usage { before: Size, peak: Size, after: Size? } where before <= peak

// `usage` is none if the job wasn't run, or couldn't be measured.
pub data Ending { outcome: Outcome, usage: Usage? = none, is_over_limit: Bool = false }

pub data Restart { reason: Reason, detail: Text, before_job: Text }

pub type Event =
  | queued(jobs: List<Job>)
  | worker_started(restart: Restart?)  // none for the first worker of a run
  | handed_over(id: Text)
  | ended(id: Text, ending: Ending)

pub Event is Bytes { is_saved = true }

// What the history is taught by the jobs that have ended: each one's own type and growth.
spec fn samples_of(jobs: [Job], endings: [Ending]) -> [Sample] {
  ending = endings.last() else return []
  at = endings.size - 1
  earlier = samples_of(jobs, endings[..at])
  usage = ending.usage else return earlier
  job = jobs.get(at) else return earlier
  is_completed = ending.outcome is :completed
  earlier + [Sample { kind: job.kind, growth: usage.peak - usage.before, is_completed }]
}

pub type Ledger {
  pub readonly jobs: List<Job>,
  pub readonly endings: List<Ending>,
  // Whether the first job with no ending may have reached a worker.
  pub readonly is_handed_over: Bool,
  pub readonly workers: Int,
  pub readonly restarts: List<Restart>,
  pub readonly history: History,
  positions: Map<Text, Size>,
}
  claim @endings.size + (if @is_handed_over { 1 } else { 0 }) <= @jobs.size
  // Each id has one position, so no two jobs have the same id.
  claim every at, job in @jobs { @positions.get(job.id) == at }
  claim every id, at in @positions { at < @jobs.size and @jobs[at].id == id }
  claim @history.samples == samples_of(@jobs, @endings)

pub fn Ledger.new() -> Ledger {
  Ledger {
    jobs: [],
    endings: [],
    is_handed_over: false,
    workers: 0,
    restarts: [],
    history: History.new(),
    positions: Map(),
  }
}

// Returns the first job that hasn't ended.
pub fn Ledger.current(self) -> read Job? { @jobs.get(@endings.size) }

pub fn Ledger.find(self, id: Str) -> read Job? { @jobs[try @positions.get(id)] }

fn Ledger.is_current(self, id: Str) -> Bool { @current() is some(job) and job.id == id }

pub fn Ledger.allows(self, event: Event) -> Bool {
  // A job that has ended can't be handed over or ended again, and nor can one be handed over twice.
  claim if result and event is :handed_over(id) | :ended(id, _) {
    every job in @jobs[..@endings.size] { job.id != id }
  }

  claim if @is_handed_over and event is :handed_over(_) { not result }

  // The first job with no ending can always be handed over, and then ended.
  claim if @endings.size < @jobs.size {
    next = @jobs[@endings.size].id
    if @is_handed_over {
      if event is :ended(id, _) and id == next { result }
    } else {
      if event is :handed_over(id) and id == next { result }
    }
  }

  match event {
    :queued(_) => true
    :worker_started(_) => not @is_handed_over
    :handed_over(id) => not @is_handed_over and @is_current(id)
    // A job that no worker was given can only have been refused.
    :ended(id, ending) => @is_current(id) and (@is_handed_over or ending.outcome is :failed(_))
  }
}

// Whether `now` is `was` with this one event added.
pub spec fn follows(now: Ledger, was: Ledger, event: Event) -> Bool {
  has_jobs = if event is :queued(added) {
    was.jobs.is_prefix_of(now.jobs)
      and (every job in added { now.positions.has(job.id) })
      and (every job in now.jobs[was.jobs.size..] { added.has(job) })
  } else {
    now.jobs == was.jobs
  }

  has_jobs
    and now.endings
      == (if event is :ended(_, ending) { was.endings + [ending] } else { was.endings })
    and now.is_handed_over
      == (event is :handed_over(_) or (was.is_handed_over and event is :queued(_)))
    and now.workers == was.workers + (if event is :worker_started(_) { 1 } else { 0 })
    and now.restarts
      == (if event is :worker_started(some(cause)) { was.restarts + [cause] } else { was.restarts })
}

pub fn Ledger.apply(edit self, event: Event) {
  require @allows(event)
  claim follows(self, old self, event)

  // No job is dropped, and no ending is changed.
  claim @jobs.size >= old @jobs.size and @jobs[..old @jobs.size] == old @jobs
  claim if event is :ended(_, ending) {
    @endings == old @endings + [ending]
  } else {
    @endings == old @endings
  }

  // Once a job has been handed over, only its ending lets another be.
  claim @is_handed_over
    == (event is :handed_over(_) or (old @is_handed_over and event is :queued(_)))
  claim if event is :queued(added) {
    every job in added { @positions.has(job.id) }
  } else {
    @jobs == old @jobs
  }

  match event {
    :queued(added) => for job in added {
      if @positions.has(job.id) { continue }
      @positions[job.id] = @jobs.size
      @jobs.push(job)
    }
    :worker_started(restart) => {
      @workers += 1
      if restart is some(cause) { @restarts.push(cause) }
    }
    :handed_over(_) => @is_handed_over = true
    :ended(_, ending) => {
      if ending.usage is some(usage) {
        kind = @jobs[@endings.size].kind
        @history.learn(kind, usage.peak - usage.before, ending.outcome is :completed)
      }

      @endings.push(ending)
      @is_handed_over = false
    }
  }
}
