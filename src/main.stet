// retire run --state FOLDER --limit SIZE [--jobs FILE] WORKER [ARGUMENT...]
// retire report --state FOLDER
import backoff
import children
import cli
import exec
import io
import json
import settings
import sockets
import system
import ./jobs { Job }
import ./journal { Journal }
import ./ledger
import ./policy { Budget }
import ./process { WorkerProcess }
import ./report { Report }
import ./report_text
import ./shutdown { Shutdown }
import ./supervisor
import ./worker { Worker }
import ./worker_lock

// Feeds jobs to one leaky worker, and replaces it before a job that wouldn't fit.
type Retire =
  | run(worker: cli.Setting, arguments: cli.Rest, RunOptions)  // run the waiting jobs
  | report(ReportOptions)  // print the report again, even during a run

data RunOptions {
  state: cli.File,                     // where to keep the jobs and what has been learned
  jobs: cli.FileOrDash?,               // jobs to add, one JSON object on each line
  limit: MemoryLimit,                  // the memory that a worker should stay within, such as 512M
  margin: policy.Percent = 10,         // the percentage of the limit to keep spare
  oversized: policy.Oversized = :run,  // what to do with a job that's too large for a fresh worker
  job_timeout: Timeout?,               // stop a worker that takes this long over one job
  ready_timeout: Timeout = 1m,         // how long a worker may take to say that it's ready
  grace: Timeout = 10s,                // how long a worker gets to exit, before each signal
  json: Bool,                          // print the report as JSON
}

data ReportOptions {
  state: cli.File,  // the folder that `run` was given
  json: Bool,       // print the report as JSON
}

Retire is cli.Cli
ReportOptions is cli.Cli { state as "--state FOLDER" }

RunOptions is cli.Cli {
  state as "--state FOLDER"
  limit as "--limit SIZE"
  margin as "--margin PERCENT"
  oversized as "--oversized"
}

type Timeout = Duration where it > 0s, "has to be more than 0s"
type MemoryLimit { bytes: Size }

MemoryLimit is Shown {
  fn text(self) -> Text { "{@bytes}" }
}

MemoryLimit is FromText {
  misfit = "has to be a size, such as 512M or 2G"

  fn read(text: Str) -> MemoryLimit? {
    bytes = try Size.of(try settings.SizeBase.binary.parse_size(text))
    if bytes == 0 { none } else { MemoryLimit { bytes } }
  }
}

// So the supervisor's claims cover every worker and job, and the journal's cover every change.
claim never uses Worker.start except [supervisor.run]
claim never uses Worker.run except [supervisor.run]
claim never uses Worker.stop except [supervisor.run]
claim never uses children.Children.send except [process.WorkerProcess.run]
claim never uses exec.start except [process.launch]
claim never uses ledger.Ledger.apply except [Journal.record, journal.replay]
claim never uses Journal.record except [Journal.open, Journal.enqueue, supervisor.run]

const some_job_went_wrong: u8 = 1
const bad_input: u8 = 2
const could_not_go_on: u8 = 3

fn complain(exit_code: u8, message: Str) -> u8 {
  io.report(exit_code, "retire: {system.unquoted_line(message)}")
}

type BadJobs { message: Text }

fn read_jobs(file: cli.FileOrDash) -> List<Job> {
  contents = io.reader_or_stdin(file.path()).read_all() catch e { fail BadJobs { message: "{e}" } }
  text = contents.utf8() else fail BadJobs { message: "{file.text()} isn't UTF-8" }
  jobs.parse(text) catch e {
    fail BadJobs { message: "{file.text()}, line {e.number}: {e.problem.message}" }
  }
}

fn print_report(found: Report, as_json: Bool) {
  text = if as_json { json.encode(found) + "\n" } else { report_text.render(found) }
  Console.print(text.trim_end())
}

// Returns false if the run couldn't go on.
fn supervise(edit opened: Journal, budget: Budget, worker_settings: process.Settings) -> Bool {
  with Worker = WorkerProcess.new(worker_settings) {
    supervisor.run(edit opened, budget) catch e {
      _ = complain(could_not_go_on, "{e}")
      return false
    }
  }

  true
}

fn run(command: Command, options: RunOptions) -> u8 {
  claim supervisor.run.calls.size <= 1
  claim before supervisor.run(_, budget) {
    budget.limit == options.limit.bytes
      and budget.margin == options.margin
      and budget.oversized == options.oversized
  }

  var added = List<Job>()
  if options.jobs is some(file) {
    added = read_jobs(file) catch e { return complain(bad_input, e.message) }
  }

  folder = options.state.path()
  io.make_private_folders(folder)
  var opened = Journal.open(folder)
  opened.enqueue(added) catch journal.ReusedId(e) {
    return complain(bad_input, "the id {e.id} was already used for a different job")
  }

  budget = Budget {
    limit: options.limit.bytes,
    margin: options.margin,
    oversized: options.oversized,
  }

  worker_settings = process.Settings {
    command,
    state_folder: folder,
    ready_timeout: options.ready_timeout,
    job_timeout: options.job_timeout else forever,
    grace: options.grace,
  }

  is_ok = shutdown.while_listening(() => supervise(edit opened, budget, worker_settings))
  print_report(Report.of(opened.ledger, is_worker_alive: false), options.json)

  // Shells expect a program to end by the signal that it received.
  if Shutdown.first_signal() is some(received) { Signals.exit_with_signal(received) }
  if not is_ok { return could_not_go_on }
  endings = opened.ledger.endings[opened.earlier_endings..]
  if endings.all(ending => ending.outcome is :completed) { 0 } else { some_job_went_wrong }
}

// A job's ending is saved before its worker's lock is let go. So a job was only cut off if it had
// no ending both before and after a moment when there was no worker.
fn read_report(folder: Path) -> Report {
  var endings_before: Size? = none
  loop {
    is_worker_alive = worker_lock.is_held(folder)

    // A run that's starting rewrites the journal, which is then busy for a moment.
    found = backoff.retry(() => journal.read(folder))
    if is_worker_alive or not found.is_handed_over or endings_before == found.endings.size {
      return Report.of(found, is_worker_alive)
    }

    endings_before = found.endings.size
  }
}

fn show_report(options: ReportOptions) -> u8 {
  print_report(read_report(options.state.path()), options.json)
  0
}

fn main() -> u8 {
  command_line = cli.read<Retire>("retire") catch e { return cli.report(e) }
  match command_line {
    :run(program, arguments, options) => {
      command = exec.any_program(program.setting(), arguments.texts())
      run(command, options) catch e { complain(could_not_go_on, "{options.state.text()}: {e}") }
    }
    :report(options) => {
      show_report(options) catch e { complain(could_not_go_on, "{options.state.text()}: {e}") }
    }
  }
}
