# retire
Feeds jobs to one leaky worker, one at a time, and replaces the worker between jobs when the next job wouldn't fit. It measures each job's peak and the memory that it leaves behind, and learns them for each job type. For Linux.

    stet build
    tmp/main run --state tmp/state --limit 256M --jobs demo/jobs.jsonl python3 demo/worker.py
    tmp/main report --state tmp/state --json

The run lists every job, and then ends like this:

    RESTART BEFORE  REASON                        DETAIL
    8               no room for the next job      113.8 MiB held + 135.0 MiB expected, limit 256.0 MiB
    13              job too large for any worker  46.8 MiB held + 310.0 MiB expected, limit 256.0 MiB

    TYPE       JOBS     LEAKED    PER JOB  LARGEST GROWTH
    thumbnail     5  125.0 MiB   25.0 MiB        65.0 MiB
    video         2   20.0 MiB   10.0 MiB       310.0 MiB
    ...

    13 jobs: 12 completed, 1 failed, 0 uncertain

Options go before the worker's command, and `run --help` lists them. A run exits with 0 if all of its jobs completed, 1 if any failed or is uncertain, 2 for bad input, and 3 if it couldn't go on, as when the worker won't start.

## Jobs and the worker
Each job is a line of JSON with an `id`, a `type` and whatever else your worker needs. The worker gets that line on standard input, and should exit when its input ends. It prints these lines on standard output, and flushes each one. Each has to begin a line, so end any other output with a newline. That output goes to standard error. demo/worker.py is a pattern.

| Line | When |
|-|-|
| `@retire ready` | At the start, and after each answer, once it has cleaned up. What it then still holds was left behind |
| `@retire done ID` | The job completed |
| `@retire failed ID WHY` | The job failed |

A job is *uncertain* if it may have reached a worker but there's no answer, because the worker died, `--job-timeout` ran out or the wrapper was killed. It's never run again, so to retry it, give it a new id.

The state folder keeps the jobs, their endings and what has been learned. Another run skips the jobs that have ended and carries on with those that are *waiting*. Ctrl-C, SIGTERM or SIGHUP stops a run after the current job, and a second signal interrupts that job.

## When the worker is replaced
A type is expected to grow the worker by as much as the largest of its last 20 jobs did. If that, on top of what the worker holds now, would reach into the `--margin` (10% of the limit), the job gets a fresh worker. A job that's too large even for a fresh worker gets one restart at most, and then runs. With `--oversized refuse`, it fails without running.

The limit is planned for, and isn't enforced. A job that needs more than its type has before can go over it, and the report says so.

Memory is the anonymous and shared memory, in RAM or swap, that the worker and all that it starts have mapped. Mapped files don't count. It's read from /proc every 5 ms, or less often if there are very many processes or threads. The kernel's high-water mark catches a spike between two readings if that's the highest yet of a process that's in both. The peak can still be off:
- **Too low,** if a lower spike, or a whole process, comes and goes between two readings. Adding up what several processes share takes about 10 ms for each GiB that each one maps, and up to a fifth of the time. Nothing else is read meanwhile, and only that shows a shared page being copied or new shared memory.
- **Too high,** if a file is mapped and unmapped between two readings, or a process that shares memory exits while the total is added up.

## What's proved
The proofs are about one run, and take the worker's answers and its measured memory as given.
- **Estimates.** A type's estimate is the largest growth of its jobs since the 20th latest that completed, taken from those jobs' recorded endings. So it covers each of the last 20 that were measured, however they ended. Until one has completed, it covers the last 20 of any type too. It's 0 or a growth that was measured, and a job that didn't complete never lowers one.
- **Replacing.** A used worker is replaced before a job that's expected to overflow it and to fit a fresh one, and before one that would reach into the margin if that frees over 1% of the limit. One with room is kept, unless it's lost. A job only fails unrun with `--oversized refuse`, and only if its type was seen to need too much. Each decision is made from the user's options, that job's type, and what the worker has been found to hold since its last job.
- **No endless restarts.** A run starts no more workers than it has waiting jobs.
- **Between jobs.** A planned replacement only comes once the ending of every job that was handed over has been recorded. While a job runs, the wrapper only gives up on it at a second signal or by `--job-timeout`. Timing the job is only tested.
- **No overlap.** A run only starts a worker after each of its earlier ones was reported gone, it has got the lock, and a search for an earlier worker's processes has found none. A worker is only reported gone after that search too. That the search finds them is only tested.
- **Every job once.** A run ends every job, unless it gets a signal, the journal fails, or a worker can't be started, measured or stopped. A job is saved as handed over before a worker gets it, and can't be handed over again. Its line is sent once. Its ending is the worker's answer, or uncertain if there's none, and never changes.
- **The journal.** Each event is appended to the log before it takes effect, and the same bytes have the same effect when they're replayed. A job that's found to have been handed over, with no ending, becomes uncertain and stays out of the queue. That the log gives back what was appended is only tested here.
- **The report's data** lists each job once, with its own figures: as it ended, or else as waiting, or as running or uncertain if it was handed over. It lists each restart that was recorded, with the reason that the decision or the lost worker gave. Types are ranked by the total that their jobs left behind.

That the journal's events come in a possible order is checked on every write and read.

## What's only tested
- **Everything that touches the system:** measuring memory, reading the worker's answers, signals, the lock, and finding the processes that survive a worker. Peaks are compared with a model that follows each page. The scripts in test/ use real processes and memory, and launchers that don't pass the lock on.
- **Crashes.** No job is repeated after any single fault that can be simulated in a run of four jobs, or after a power cut at any of its writes. Faults that come together are only sampled.
- **A report during a run.** It's held up at each of its file operations, and neither stops the run nor calls a running job uncertain.
- Reading the jobs file, the exit codes, the printed report and its JSON, and the detail of a restart.

## Where two workers could still overlap
A worker's processes normally end with the process that watches them, stet-exec. If that is killed, they're found by the lock and by a list in the state folder, and the next worker waits for them. The process that said it was ready is listed before it gets a job, as long as it's one that the worker's command started. But a process is missed if it starts after the last reading, leaves its process group, closes descriptor 100 and loses its parent before the next search. Only a control group would catch that one.
