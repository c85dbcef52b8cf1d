// These tests run the supervisor against a model of a leaky worker.
import sim
import system { FakeDisk, FakeLog }
import ./jobs { Job }

// A fresh worker holds 100, and the limit is 1,000.
table Kind | growth: Size | leak: Size {
  tidy     | 50           | 0
  leaky    | 200          | 150
  spiky    | 700          | 0
  huge     | 2000         | 50
  hoarder  | 2000         | 2000
  failing  | 10           | 10
  fatal    | 300          | 0
  last     | 10           | 0  // The worker answers, and then exits.
}

const budget = Budget { limit: 1000, margin: 10, oversized: :run }
const died = Loss { reason: :worker_died, detail: "it died" }

shared type FakeWorker {
  held: Size? = none,             // none while there's no worker
  served: List<List<Text>> = [],  // the ids that each worker was given
  has_overlapped: Bool = false,
  dies_at_start: Bool = false,
}

FakeWorker is Worker {
  fn start(edit self) -> Worker.start {
    if @held is not none { @has_overlapped = true }
    @held = if @dies_at_start { none } else { 100 }
    @served.push([])
    :ready(100)
  }

  fn inspect(self) -> Worker.inspect { :holds(@held else return :lost(died)) }

  fn run(edit self, job: Job) -> Worker.run {
    kind = Kind.from_name(job.kind) else panic("a kind from the table")
    before = @held else return :lost(died, none)
    @served[@served.size - 1].push(job.id)
    @held = if kind is :fatal | :last { none } else { before + kind.leak }
    usage = Usage { before, peak: before + kind.growth, after: @held }
    if kind is :fatal { return :lost(died, usage) }
    :answered(if kind is :failing { :failed("no") } else { :completed }, usage)
  }

  fn stop(edit self) -> Worker.stop {
    @held = none
    :gone
  }
}

with Worker = FakeWorker {}, Fs, Disk, FileInfo, FileControl = FakeDisk.new(), Log = FakeLog.new()

fn run_kinds(kinds: [Kind], within_budget: Budget = budget) -> ledger.Ledger {
  var opened = Journal.open("state")
  opened.enqueue(List.filled_by(kinds.size, at => Job {
    id: "{at}",
    kind: kinds[at].name,
    line: "",
  }))

  run(edit opened, within_budget)
  opened.ledger
}

fn served() -> Text { Worker.served.map(ids => ids.join(" ")).join(" | ") }

test "a leaking worker is replaced just before it would run out of room" {
  result = run_kinds([Kind.leaky; 7])
  expect served() == "0 1 2 3 4 | 5 6" and Worker.held is none
  expect result.restarts == [
    Restart {
      reason: :no_room,
      detail: "850 B held + 200 B expected, limit 1000 B",
      before_job: "5",
    },
  ]
}

test "a worker that has no room for a spike still takes small jobs" {
  result = run_kinds([:spiky, :leaky, :tidy, :tidy, :spiky])
  expect served() == "0 1 | 2 3 4"
  expect result.restarts[0].reason == :new_type
}

test "what one run has learned is used by the next" {
  _ = run_kinds([:tidy, :spiky, :leaky])
  result = run_kinds([:tidy, :spiky, :leaky, :leaky, :tidy, :spiky])
  expect served() == "0 1 2 | 3 4 | 5" and result.restarts.map(each => each.reason) == [:no_room]
}

test "each oversized job costs at most one restart, and is flagged" {
  result = run_kinds([Kind.huge; 3])
  expect served() == "0 | 1 | 2" and result.restarts.all(each => each.reason is :oversized)
  expect result.endings.all(ending => ending.outcome is :completed and ending.is_over_limit)
}

test "oversized jobs can be refused" {
  result = run_kinds([:tidy, :huge, :huge, :tidy], Budget { ..budget, oversized: :refuse })
  expect served() == "0 1 3" and result.endings[2].outcome is :failed(_)
}

test "a job is uncertain only if its worker is lost before it answers" {
  result = run_kinds([:failing, :fatal, :last, :tidy])
  expect served() == "0 1 | 2 | 3"
  expect result.endings.map(ending => ending.outcome)
    == [:failed("no"), :uncertain("it died"), :completed, :completed]
}

test "a worker that dies before any job isn't started again" {
  Worker.dies_at_start = true
  expect run_kinds([:tidy, :tidy]) fails WorkerError.cannot_start("it died")
  expect Worker.served.size == 1 and journal.read("state").endings.is_empty()
}

test "no job is spent on a worker that can't be started or measured" {
  Worker.start.answer_next(:failed("missing"))
  expect run_kinds([:tidy]) fails WorkerError.cannot_start("missing")
  Worker.inspect.answer_next(:unreadable("denied"))
  expect run_kinds([:tidy]) fails WorkerError.cannot_measure("denied")
  expect Worker.run never called
  expect Worker.held is none and journal.read("state").endings.is_empty()
}

test "a worker that can't be stopped isn't joined by another" {
  Worker.stop.answer_next(each(:still_running, :malformed))
  expect run_kinds([:huge, :huge]) fails WorkerError.cannot_stop
  expect Worker.served.size == 1
}

test "a shutdown leaves the other jobs waiting" {
  // It's asked before the worker starts, and then before each job.
  for urgency in [shutdown.Urgency.carry_on, :carry_on, :after_job] {
    Shutdown.urgency.answer_next(urgency)
  }

  expect run_kinds([:tidy, :tidy]).endings.size == 1 and Worker.held is none
}

test "any jobs each run once, and only a surprise overflows" (kinds: List<Kind>) {
  result = run_kinds(kinds)
  expect result.endings.size == kinds.size and not Worker.has_overlapped
  expect Worker.served.flat_map(ids => copy ids) == result.jobs.map(job => job.id)
  expect Worker.served.all(ids => not ids.is_empty())
  for at, kind in kinds {
    if kinds[..at].has(kind) and kind.growth <= 900 { expect not result.endings[at].is_over_limit }
  }
}

const risky_kinds: List<Kind> = [:leaky, :huge, :fatal, :tidy]

// Runs the jobs again after something has gone wrong, and checks both runs.
fn finish_and_check() {
  Worker.held = none
  saved = journal.read("state") catch _ { ledger.Ledger.new() }
  result = run_kinds(risky_kinds)
  expect result.endings.size == 4 and not Worker.has_overlapped
  expect result.endings.first_items(saved.endings.size) == saved.endings
  for at, ending in result.endings {
    runs = Worker.served.sum(ids => ids.count(id => id == "{at}"))
    expect runs == 1 or (runs == 0 and ending.outcome is :uncertain(_))
  }

  expect result.endings[2].outcome is :uncertain(_)  // Its worker never answers.
}

// `cut` chooses what the power cut at the end loses.
fn check_recovery(faults: [sim.FaultKind], cut: Int) {
  simulate(only: faults, () => sim.with_crashes(() => {
    Worker.held = none  // A worker dies with its wrapper.
    _ = run_kinds(risky_kinds) catch _ {}
  }))

  Disk.restart(cut)
  finish_and_check()
}

// A simulation with this many faults only tries a sample, so there's also a test for each kind,
// which tries all of them. This one is for faults of different kinds together.
test "whatever fails, no job runs twice and each one ends" {
  check_recovery(sim.FaultKind.all, Sim.below(9))
}

test "no job runs twice after a crash at any point" {
  set_time_limit(120s)
  check_recovery([:crash], each(0..9))
}

test "no job runs twice after any error of the disk" {
  set_time_limit(120s)
  check_recovery([:error], each(0..9))
}

test "no job runs twice after any lost request" { check_recovery([:lost_request], each(0..9)) }
test "no job runs twice after any lost reply" { check_recovery([:lost_reply], each(0..9)) }
test "no job runs twice after any late request" { check_recovery([:late_request], each(0..9)) }
test "no job runs twice after any delay" { check_recovery([:slow], each(0..9)) }
test "no job runs twice after any outage" { check_recovery([:outage], each(0..9)) }

test "no job runs twice after a power cut at any write" {
  Disk.power_loss_after = each(0..60)
  _ = run_kinds(risky_kinds) catch _ {}
  expect Disk.changes_tried < 60  // So the cuts above reach every write.
  Disk.restart(each(0..9))
  finish_and_check()
}
