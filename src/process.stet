// The real worker: a tree of processes that reads jobs on standard input.
import children { Children }
import error
import exec
import io
import streams
import system
import tasks
import ./jobs { Job }
import ./ledger { Outcome }
import ./meter { Meter }
import ./policy { Reason }
import ./procfs { ProcessMemory, Reading }
import ./protocol
import ./roster { Roster }
import ./shutdown { Shutdown }
import ./worker { Loss, Worker }
import ./worker_lock

const sample_interval = 5ms
const survivor_interval = 100ms

// The worker inherits its lock at this descriptor, clear of the low ones that scripts reuse.
const lock_descriptor = 100

pub data Settings {
  command: Command,
  state_folder: Path,
  ready_timeout: Duration,
  job_timeout: Duration,
  grace: Duration,
}

// Children names each child by a key, and here there's only ever one.
const key = 0

// `watcher` is the process that adopts the tree's orphans, so the whole worker is below it. It's
// none if the worker exited before that could be looked up.
type Running {
  children: Children<Int>,
  watcher: Int?,
  lock: io.File,
  roster: Roster,
  unread: streams.LineReader,
  next_adding_up: MonotonicTime,
  is_ready: Bool = false,
  job_id: Text? = none,
  answer: Outcome? = none,
  loss: Loss? = none,
  exit: exec.RunResult? = none,
}

fn describe(status: exec.ExitStatus) -> Text {
  match status {
    :exited(code) => "the worker exited with code {code}"
    :killed(number) => "the worker was killed by signal {number}"
    else => "the worker was stopped"
  }
}

fn Running.hear(edit self, line: Str) {
  match protocol.parse(line) {
    :other => io.print_error(line)
    :ready if @job_id is none => @is_ready = true
    // Both sides would wait forever for the other, so this worker can't be kept.
    :ready => @loss = @loss else Loss { reason: :no_answer, detail: "the worker gave no answer" }
    :answer(id, outcome) if @job_id == id => {
      @answer = outcome
      @job_id = none
    }
    :answer(_, _) | :garbled => Log.line("retire: ignored the worker's line {line}")
  }
}

fn Running.hear_output(edit self, take chunk: List<u8>, is_last: Bool) {
  while @unread.next_from_buffer(edit chunk, is_last) catch _ { panic("lines have no limit") } {
    @hear(@unread.line().utf8_lossy())
  }
}

// Waits up to `time` for the worker to say something or exit.
fn Running.listen(edit self, time: Duration) {
  tasks.limit_waits(time, () => @children.wait())
  while @children.next() is some(event) {
    match take event {
      :output(_, chunk) => @hear_output(chunk, is_last: false)
      :exited(_, result) => {
        // A last line with no ending may have been cut short, as "done 12" is to "done 1".
        @job_id = none
        @hear_output([], is_last: true)
        @loss = @loss else Loss { reason: :worker_died, detail: describe(result.status) }
        @exit = result
      }
      :error(_, _) | :writable(_) => {}
    }
  }
}

fn Running.wait_for_exit(edit self) {
  while @exit is none { @listen(forever) }
}

// Sends SIGTERM, and SIGKILL after the grace period. An answer that comes meanwhile still counts.
fn Running.give_up(edit self, reason: Reason, detail: Str) {
  @loss = Loss { reason, detail }
  @children.stop(key)
  @wait_for_exit()
}

fn Running.reading(self) -> Reading? { procfs.read_descendants(try @watcher) }

// Reading a large tree is slow, and holds the worker up. So each of its two steps, listing and
// adding up, gets a fifth of the time at most. Returns when one that has just ended may run again.
fn next_turn(began: MonotonicTime) -> MonotonicTime {
  ended = Clock.monotonic()
  ended + (ended - began) * 4
}

// Lists the processes, and keeps the roster up to date. A failure of either is no reason to
// interrupt a job. If it lasts, `inspect` reports it afterward.
fn Running.try_listing(edit self) -> List<ProcessMemory> {
  watcher = @watcher else return []
  processes = procfs.list_descendants(watcher) catch _ { return [] }
  @roster.note(processes.map(process => process.pid)) catch _ {}
  processes
}

fn Running.try_adding_up(edit self, take processes: List<ProcessMemory>) -> Reading? {
  began = Clock.monotonic()
  reading = Reading.of(processes) catch _ { none }
  @next_adding_up = next_turn(began)
  reading
}

fn Running.try_reading(edit self) -> Reading? { @try_adding_up(@try_listing()) }

fn Running.measure(edit self, take processes: List<ProcessMemory>, edit meter: Meter) {
  if Clock.monotonic() < @next_adding_up {
    meter.add_listing(processes)
  } else if @try_adding_up(processes) is some(reading) {
    meter.add(reading)
  }
}

fn has_lasted(since: MonotonicTime, now: MonotonicTime, time: Duration) -> Bool {
  now - since >= time
}

// Listens until the worker is ready or lost, and samples its memory meanwhile.
fn Running.wait_until_ready(edit self, settings: Settings, edit meter: Meter?) {
  // A job is only interrupted by a second signal, or by the timeout that the user set for jobs.
  claim before Running.give_up(running, _, _) {
    running.job_id is none
      or last Shutdown.urgency returned :now
      or (last has_lasted(_, _, time) returned true and time == settings.job_timeout)
  }

  var since = Clock.monotonic(), next_sample = since + sample_interval
  while not @is_ready and @loss is none {
    is_working = @job_id is not none
    @listen(max(next_sample - Clock.monotonic(), 0s))
    now = Clock.monotonic()
    if is_working and @job_id is none { since = now }
    if @is_ready or @loss is not none or now < next_sample { continue }

    processes = @try_listing()
    next_sample = max(now + sample_interval, next_turn(now))
    if edit meter is some(running) { @measure(processes, edit running) }

    if Shutdown.urgency() is :now {
      @give_up(:interrupted, "the run was interrupted")
    } else if @job_id is not none {
      if has_lasted(since, now, settings.job_timeout) {
        @give_up(:timed_out, "the job took over {settings.job_timeout}")
      }
    } else if has_lasted(since, now, settings.ready_timeout) {
      @give_up(
        :timed_out,
        "the worker didn't say \"@retire ready\" within {settings.ready_timeout}",
      )
    }
  }
}

fn Running.inspect(edit self) -> Worker.inspect {
  // A worker only counts as fit for a job once its processes are on the roster.
  claim if result is :holds(_) { last Roster.note returned _ }

  if @loss is none { @listen(0s) }
  if @loss is some(loss) { return :lost(loss) }
  reading = @reading() catch e { return :unreadable("{e}") }
  if reading is some(found) {
    @roster.note(found.pids()) catch e { return :unreadable("{e}") }
    return :holds(found.total)
  }

  // It's exiting, unless /proc hides it.
  deadline = Clock.monotonic() + 5s
  while @loss is none and Clock.monotonic() < deadline { @listen(sample_interval) }
  :lost(@loss else return :unreadable("/proc doesn't list its processes"))
}

pub type WorkerProcess { settings: Settings, running: Running? = none }

pub fn WorkerProcess.new(take settings: Settings) -> WorkerProcess { WorkerProcess { settings } }

// Sleeps for a moment in a wait for a worker to go. Returns false if it's time to give up.
fn keep_waiting(deadline: MonotonicTime) -> Bool {
  Clock.monotonic() < deadline
    and Shutdown.urgency() is not :now
    and tasks.sleep(survivor_interval) is :woke
}

// Returns the IDs of a worker's processes that are still running after `time`.
fn wait_for_survivors(edit roster: Roster, time: Duration) -> List<Int> {
  deadline = Clock.monotonic() + time
  loop {
    left = roster.find_survivors()
    if left.is_empty() or not keep_waiting(deadline) { return left }
  }
}

fn launch(settings: Settings) -> Running {
  // No worker starts while another has the lock, or has a process left.
  claim before exec.start(_, _) {
    (any worker_lock.acquire returned lock { lock is not none })
      and last Roster.find_survivors returned left
      and left.is_empty()
  }

  deadline = Clock.monotonic() + settings.ready_timeout
  lock = worker_lock.acquire(settings.state_folder, () => keep_waiting(deadline))
    else fail error.other("an earlier worker is still running")
  var roster = Roster.open(settings.state_folder)
  if wait_for_survivors(edit roster, settings.ready_timeout).first() is some(pid) {
    fail error.other("an earlier worker is still running, as process {pid}")
  }

  :ok(lock_copy) = Exec.from_file(lock.handle, 0) else fail error.other("can't pass it its lock")
  options = exec.Start {
    input: :pipe,
    output: :pipe,
    error: :inherit,
    group: :tree(0s),  // It only counts as ended once all that it started is gone.
    extra_fds: [lock_copy.id()],
    first_extra_fd: lock_descriptor,
  }

  child = match exec.start(settings.command, options) {
    :started(child) => child
    :not_runnable => fail error.other("it isn't a program")
    :failed(cause) => fail error.other("{cause}")
  }

  roster.note([Exec.pid(child)])
  watcher = procfs.parent_of(Exec.pid(child))

  // A worker may answer a job before it has read all of it, and the next job then queues behind it.
  var children = Children<Int>.new(max_queued_bytes: system.no_limit)
  _ = children.add(key, :started(child), stop: exec.StopOptions { grace: settings.grace })
  unread = streams.LineReader.new(system.no_limit)
  Running { children, watcher, lock, roster, unread, next_adding_up: Clock.monotonic() }
}

pub WorkerProcess is Worker {
  fn start(edit self) -> Worker.start {
    @running = launch(@settings) catch e { return :failed("{e}") }
    edit running = @running else panic("it has just been set")
    var no_meter: Meter? = none
    running.wait_until_ready(@settings, edit no_meter)
    match running.inspect() {
      :holds(held) => :ready(held)
      :lost(loss) => :failed(loss.detail)
      :unreadable(why) => :failed("can't keep track of it: {why}")
      :timed_out | :canceled | :malformed => panic("only a call through the port gives these")
    }
  }

  fn inspect(edit self) -> Worker.inspect {
    edit running = @running else panic("a worker has been started")
    running.inspect()
  }

  fn run(edit self, job: Job) -> Worker.run {
    // The worker is sent this job's line, once.
    claim Children.send.calls.size == 1
    claim before Children.send(_, _, sent) { sent == job.line.bytes + ['\n'] }

    edit running = @running else panic("a worker has been started")
    var meter = running.try_reading().map(reading => Meter.new(reading))
    (running.is_ready, running.job_id, running.answer) = (false, job.id, none)

    // If its input is closed, the worker exits without an answer or runs out of time.
    if running.children.send(key, "{job.line}\n") is :full { panic("the queue has no limit") }
    running.wait_until_ready(@settings, edit meter)

    last = if running.loss is none { running.try_reading() } else { none }
    usage = if edit meter is some(measured) { measured.finish(last) } else { none }
    if running.answer is some(outcome) { return :answered(outcome, usage) }
    :lost(running.loss else panic("a worker with no answer isn't ready"), usage)
  }

  fn stop(edit self) -> Worker.stop {
    claim if result is :gone and old @running is not none {
      last Roster.find_survivors returned left and left.is_empty()
    }

    var running = @running.take() else return :gone
    running.children.close(key)
    if running.exit is none { running.children.set_time_limit(key, @settings.grace) }
    running.wait_for_exit()
    if running.exit?.stop_result is some(:timed_out) { return :still_running }

    // The exit only covers the whole tree if the watcher lived to end it.
    left = wait_for_survivors(edit running.roster, @settings.ready_timeout) catch e {
      Log.line("retire: can't look for the worker's processes: {e}")
      return :still_running
    }

    pid = left.first() else return :gone
    Log.line("retire: the worker's process {pid} is still running")
    :still_running
  }
}
