// These tests run the real main on a simulated machine, where the worker plays a script. The
// scripts in test/ use real processes and real memory.
import exec { Script, ScriptStep }
import sim
import server/scenarios {
  CommandResult, HostProcess, remove_file, run_command, start_command, wait, write_file,
}
import ./fake_proc

const job_a = `{"id":"a","type":"resize"}`
const job_b = `{"id":"b","type":"mail"}`
const run_jobs = "run --state state --limit 1G --jobs jobs"

with scenarios

// Every worker appears to hold 20 MiB.
fn with_tool(scene: fn()) {
  scenarios.run(main, autostart: false, files: [("jobs", "{job_a}\n{job_b}\n")], () => {
    for pid in 4_000_001..4_000_009 { write_file("/proc/{pid}/status", fake_proc.status(10, 20)) }
    write_file("/proc/10/task/10/children", "11 ")
    write_file("/proc/11/status", fake_proc.status(10, 20))
    scene()
  })
}

fn say(words: Str) -> ScriptStep { :stdout("@retire {words}\n") }

// Scripts the next worker, which says that it's ready and reads one job before these steps.
fn next_worker(steps: List<ScriptStep>, ignores_signals: Bool = false) {
  opening: List<ScriptStep> = [say("ready"), :read_until("\n")]
  Exec.register_once("worker", Script { steps: opening + steps, ignores_signals })
}

fn next_worker_does(id: Str) { next_worker([say("done {id}"), say("ready"), :read_to_end]) }

test "a worker gets each job's line, and a second run repeats none" {
  with_tool(() => {
    next_worker([
      :stdout("resizing\n@retire do"),
      :sleep(1s),
      :stdout("ne a\n@retire ready\n"),
      :read_until("\n"),
      say("done b"),
      say("ready"),
      :read_to_end,
    ])
    result = run_command("{run_jobs} worker --limit 2")
    expect result.exit_code == 0 and result.stderr.ends_with("\nresizing\n")
    expect run_command("{run_jobs} worker").exit_code == 0
    expect Exec.calls == [["worker", "--limit", "2"]] and Exec.stdin_of(0) == "{job_a}\n{job_b}\n"
  })
}

test "a job with no proper answer doesn't hold up the next" {
  with_tool(() => {
    next_worker(
      each<List<ScriptStep>>(
        [],
        [:stdout("@retire done a")],
        [say("done b"), say("ready"), :read_to_end],
        [:sleep(1h)],
      ),
      ignores_signals: true,
    )
    next_worker_does("b")
    expect run_command("{run_jobs} --job-timeout 2s worker").exit_code == 1
    expect Exec.stdin_of(0) == "{job_a}\n" and Exec.stdin_of(1) == "{job_b}\n"
  })
}

test "a job is delivered while the worker is still reading the one before it" {
  with_tool(() => {
    long_job = job_a.replace("}", `,"data":"` + "x".repeat(1 << 20) + `"}`)
    write_file("jobs", "{long_job}\n{job_b}\n")
    refusal: List<ScriptStep> = [say("ready"), :read_until("data"), say("failed a"), say("ready")]
    rest: List<ScriptStep> = [:sleep(1s), :read_until("mail"), say("done b"), say("ready")]
    Exec.register("worker", Script { steps: refusal + rest + [:read_to_end] })
    result = run_command("{run_jobs} --job-timeout 1m worker")
    expect result.stdout.contains("1 completed, 1 failed, 0 uncertain")
    expect Exec.stdin_of(0) == "{long_job}\n{job_b}\n"
  })
}

data Reader { is_long: Bool, answers_early: Bool, pauses: Bool }
type Readers = List<Reader> where 1 <= it.size <= 4

test "each job reaches the worker whole and once, however it's read" (readers: Readers) {
  with_tool(() => {
    var lines = "", steps: List<ScriptStep> = [say("ready")]
    for id, reader in readers {
      padding = "x".repeat(if reader.is_long { 300_000 } else { 0 })
      lines.add("\{\"id\":{id},\"type\":\"t\",\"data\":\"{padding}\"}\n")
      steps.push(:read_until("data"))
      if not reader.answers_early { steps.push(:read_until("\n")) }
      steps.extend([say("done {id}"), say("ready")])
      if reader.pauses { steps.push(:sleep(100ms)) }
    }

    write_file("jobs", lines)
    Exec.register("worker", Script { steps: steps + [:read_to_end] })
    expect run_command("{run_jobs} --job-timeout 2s worker").exit_code == 0
    expect Exec.calls.size == 1 and Exec.stdin_of(0) == lines
  })
}

test "a worker that answers and is never ready again costs no job" {
  with_tool(() => {
    next_worker([say("done a"), :sleep(each(0s, 1s, 1h))])
    next_worker_does("b")
    expect run_command("{run_jobs} --ready-timeout 2s worker").exit_code == 0
  })
}

test "a worker that doesn't start is tried once" {
  with_tool(() => {
    Exec.register("worker", each(Script { code: 1 }, Script { steps: [:sleep(1h)] }))
    result = run_command("{run_jobs} --ready-timeout 2s worker")
    expect result.exit_code == 3 and result.stderr.contains("retire: the worker didn't start: ")
    expect Exec.calls.size == 1 and result.stdout.contains("0 uncertain, 2 waiting")
  })
}

test "a second run on the same state folder is turned away" {
  with_tool(() => {
    next_worker([:sleep(5s), say("done a")])
    next_worker_does("b")
    first = start_command("{run_jobs} worker")
    wait(1s)
    expect run_command("{run_jobs} worker").exit_code == 3 and Exec.calls.size == 1
    expect first.wait_for_exit(1m) == 0 and Exec.calls.size == 2
  })
}

test "a job is running while its worker lives, and uncertain once the wrapper is killed" {
  with_tool(() => {
    next_worker([:sleep(1h)])
    next_worker_does("b")
    first = start_command("{run_jobs} worker")
    wait(1s)
    expect run_command("report --state state").stdout.contains("0 uncertain, 1 running, 1 waiting")
    first.signal(:kill)
    wait(1s)
    expect run_command("report --state state").stdout.contains("1 uncertain, 1 waiting")

    // The journal has the jobs, so the file isn't needed again.
    second = run_command("run --state state --limit 1G --json worker")
    expect second.exit_code == 1 and second.stdout.contains(`"type":"mail","status":"completed"`)
    expect run_command("report --state state --json") == CommandResult { stdout: second.stdout }
  })
}

// Leaves a journal, and a lock file too if the run has a job.
fn run_earlier(has_job: Bool) {
  if has_job { next_worker_does("z") }
  write_file("earlier", if has_job { `{"id":"z","type":"mail"}` } else { "" })
  expect run_command("run --state state --limit 1G --jobs earlier worker").exit_code == 0
}

// Starts a run whose two jobs take a second each, and a worker each.
fn start_two_workers() -> HostProcess {
  for id in ["a", "b"] { next_worker([:sleep(1s), say("done {id}")]) }
  start_command("{run_jobs} --ready-timeout 200ms worker")
}

// Prints a report, and runs `meanwhile` just before each of its file operations in turn. Also
// returns the run that `meanwhile` gave, if the report had that many operations.
fn held_up_report(meanwhile: concurrent fn() -> HostProcess) -> (Text, HostProcess?) {
  operation = each(1..=40)
  (result, pause) = sim.pause_at_file_operation(
    operation,
    1h,
    () => run_command("report --state state"),
    _ => meanwhile(),
  )
  if operation == 40 { expect pause is none }  // So no operation was left out.
  expect result.exit_code == 0
  (result.stdout, pause)
}

test "however a report and a run interleave, the run succeeds and no job is called uncertain" {
  with_tool(() => {
    run_earlier(has_job: each(false, true))
    early = if each(false, true) { start_two_workers() } else { none }
    wait(500ms)
    lapse = each(500ms, 1s, 1500ms, 3s)
    (printed, wrapper) = held_up_report(() => {
      wrapper = early else start_two_workers()
      wait(lapse)
      wrapper
    })

    expect printed.contains(" 0 uncertain")
    if wrapper is some(started) { expect started.wait_for_exit(1m) == 0 }
  })
}

test "however a report and the next run interleave, a job that was cut off stays uncertain" {
  with_tool(() => {
    next_worker([:sleep(1h)])
    first = start_command("{run_jobs} worker")
    wait(500ms)
    first.signal(:kill)
    wait(500ms)
    next_worker([:sleep(1s), say("done b")])
    lapse = each(0s, 500ms, 3s)
    (printed, _) = held_up_report(() => {
      wrapper = start_command("{run_jobs} worker")
      wait(lapse)
      wrapper
    })

    expect printed.contains(" 1 uncertain") and printed.contains("a    resize  uncertain")
  })
}

test "one signal lets the job finish, and a later one interrupts it" {
  with_tool(() => {
    next_worker([:sleep(10s), say("done a"), say("ready"), :read_to_end])
    wrapper = start_command("{run_jobs} worker")
    wait(1s)
    wrapper.signal(:term)
    (gap, ending) = each((50ms, "1 completed"), (1s, "1 uncertain"))
    wait(gap)
    wrapper.signal(:term)
    expect wrapper.wait_for_exit(1m) == 143 and Exec.calls.size == 1
    expect wrapper.stdout().contains(ending) and wrapper.stdout().contains("1 waiting")
  })
}

test "wherever the program is killed or loses power, no worker gets a job a second time" {
  with_tool(() => {
    // It doesn't know which job it has, and the answer for the other is ignored.
    turn: List<ScriptStep> = [:read_until("\n"), say("done a"), say("done b"), say("ready")]
    Exec.register("worker", Script { steps: [say("ready")] + turn + turn + [:read_to_end] })
    simulate(only: [:crash, :power_loss], () => { _ = run_command("{run_jobs} worker") })

    result = run_command("{run_jobs} --json worker")
    expect result.exit_code <= 1
    jobs = json.decode<Report>(result.stdout).jobs
    expect jobs.map(job => job.id) == ["a", "b"]
      and jobs.count(job => job.status is :completed) >= 1
    for at, line in [job_a, job_b] {
      given = List.filled_by(Exec.calls.size, worker => Exec.stdin_of(worker).count(line)).sum()
      expect (given == 1 and jobs[at].status is :completed)
        or (given <= 1 and jobs[at].status is :uncertain)
    }
  })
}

// Process 11 is in every worker's tree, and from now on it outlives them.
fn leave_survivor() {
  write_file("/proc/11/stat", fake_proc.stat(10, 11, started: 500))
}

test "no worker starts while a process of the last one is left" {
  with_tool(() => {
    leave_survivor()
    next_worker([:sleep(1s)])
    next_worker_does("b")
    first = run_command("{run_jobs} worker")
    expect first.exit_code == 3 and first.stderr.contains("process 11 is still running")
    second = run_command("{run_jobs} worker")
    expect second.exit_code == 3 and second.stderr.contains("still running, as process 11")

    third = start_command("{run_jobs} worker")
    wait(30s)
    expect Exec.calls.size == 1
    remove_file("/proc/11/stat")
    expect third.wait_for_exit(5s) == 0 and Exec.stdin_of(1) == "{job_b}\n"
  })
}

test "a second signal ends the wait for a survivor" {
  with_tool(() => {
    leave_survivor()
    next_worker([:sleep(1s)])
    wrapper = start_command("{run_jobs} worker")
    for _ in 0..2 {
      wait(2s)
      wrapper.signal(:term)
    }

    expect wrapper.wait_for_exit(1s) == 143 and Exec.calls.size == 1
  })
}

test "there's no report for a folder that no run has used" {
  with_tool(() => {
    result = run_command("report --state typo")
    expect result.exit_code == 3 and result.stdout == "" and result.stderr.contains("typo")
  })
}

test "an id that was used for another job refuses the whole file" {
  with_tool(() => {
    next_worker_does("a")
    write_file("jobs", job_a)
    expect run_command("{run_jobs} worker").exit_code == 0
    write_file("jobs", "{job_b}\n{job_a.replace("resize", "crop")}")
    expect run_command("{run_jobs} worker") == CommandResult {
      exit_code: 2,
      stderr: "retire: the id a was already used for a different job\n",
    }

    expect run_command("report --state state").stdout.contains("1 job: 1 completed")
  })
}

test "bad input is refused before any job runs" {
  with_tool(() => {
    write_file("jobs", "{job_a}\nnonsense\n")
    expect run_command("{run_jobs} worker")
      == CommandResult { exit_code: 2, stderr: "retire: jobs, line 2: it isn't a JSON object\n" }
    for limit in ["0", "much", "-1"] {
      expect run_command("run --state state --limit={limit} worker").exit_code == 2
    }

    expect Exec.calls.is_empty()
  })
}
