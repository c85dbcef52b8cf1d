# retire
Feeds jobs to one leaky worker, one at a time, and replaces the worker between jobs when the next job wouldn't fit. It measures each job's peak and the memory that it leaves behind, and learns them for each job type. For Linux.

    stet build
    tmp/main run --state tmp/state --limit 256M --jobs demo/jobs.jsonl python3 demo/worker.py
    tmp/main report --state tmp/state --json

The run lists every job, and then ends like this:

    RESTART BEFORE  REASON                        DETAIL
    8               no room for the next job      113.8 MiB held + 135.0 MiB expected, limit 256.0 MiB
    13              job too large for any worker  46.8 MiB held + 310.0 MiB expected, limit 256.0 MiB

    TYPE       JOBS     LEAKED    PER JOB  LARGEST GROWTH
    thumbnail     5  125.0 MiB   25.0 MiB        65.0 MiB
    video         2   20.0 MiB   10.0 MiB       310.0 MiB
    ...

    13 jobs: 12 completed, 1 failed, 0 uncertain

Options go before the worker's command, and `run --help` lists them. A run exits with 0 if all of its jobs completed, 1 if any failed or is uncertain, 2 for bad input, and 3 if it couldn't go on, as when the worker won't start.

## Jobs and the worker
Each job is a line of JSON with an `id`, a `type` and whatever else your worker needs. The worker gets that line on standard input, and should exit when its input ends. It prints these lines on standard output, and flushes each one. Its other output goes to standard error. demo/worker.py is a pattern.

| Line | When |
|-|-|
| `@retire ready` | At the start, and after each answer, once it has cleaned up. What it then still holds was left behind |
| `@retire done ID` | The job completed |
| `@retire failed ID WHY` | The job failed |

A job is *uncertain* if it may have reached a worker but there's no answer, because the worker died, `--job-timeout` ran out or the wrapper was killed. It's never run again, so to retry it, give it a new id.

The state folder keeps the jobs, their endings and what has been learned. Another run skips the jobs that have ended and carries on with those that are *waiting*. Ctrl-C, SIGTERM or SIGHUP stops a run after the current job, and a second signal interrupts that job.

## When the worker is replaced
A type is expected to grow the worker by as much as the largest of its last 20 jobs did. If that, on top of what the worker holds now, would reach into the `--margin` (10% of the limit), the job gets a fresh worker. A job that's too large even for a fresh worker gets one restart at most, and then runs. With `--oversized refuse`, it fails without running.

The limit is planned for, and isn't enforced. A job that needs more than its type has before can go over it, and the report says so.

Memory is the anonymous and shared memory, in RAM or swap, of the worker and all that it starts. Mapped files don't count. It's read from /proc every 5 ms, or less often for a tree that's slow to read. The kernel's high-water mark catches a spike between two readings if that's the process's highest yet. A lower one can be missed.

## What's proved
- **Replacing.** A used worker is replaced before a job that's expected to overflow it and to fit a fresh one. One with room is kept. A job is only refused with `--oversized refuse`, and only if its type was seen to need too much. These are proved of the decision, and a job only runs after a decision that it may. That the decision gets the right figures is only tested.
- **No endless restarts.** A run starts no more workers than it has waiting jobs.
- **Between jobs.** A planned replacement only comes once the ending of every job that was handed over has been recorded.
- **No overlap.** A run only starts a worker after each of its earlier ones was reported gone.
- **Every job once.** A run that isn't stopped by an error or a signal ends every job. A job is saved as handed over before a worker gets it, and an ending never changes. The report's data lists each job once, as it ended.

## What's only tested
Everything that touches the system: measuring memory, reading the worker's answers, signals, that a worker's processes really are gone, and the lock that keeps workers apart from one run to the next. So are the 20-job history, the leak ranking, the printed report, and recovering from a crash or a power cut without repeating a job. The tests in src/ use fakes and simulated faults, and those in test/ use real processes and memory. That the journal's events come in a possible order is checked on every write and read.
