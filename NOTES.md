# Notes

## Open questions
- **What is a job that never got its turn?** The spec lists every job as completed, failed or uncertain. If a run is stopped, or the worker won't start, the jobs that are left are listed as *waiting*, and the next run takes them up. Failing them would throw away a whole queue for a mistyped command.
- **Should a job that's too large for a fresh worker run at all?** By default it does, after at most one restart, since the prediction may be wrong. `--oversized refuse` fails it unrun.
- **Should the limit be enforced?** It's only planned for. A job that goes over it is left to finish, and is flagged in the report, since the spec says not to interrupt jobs.
- **Should a worker that survives its watcher be killed?** It's waited for, so that its job isn't interrupted, and a run gives up after `--ready-timeout`. A daemon that it starts while nothing is watching can escape notice, as README.md says. Ruling that out takes a control group, which not every user may make.
- **Should memory that no process of the worker's has mapped count?** It doesn't, so a worker that leaks memfd or /dev/shm files is never replaced, and nor is one that only talks to the real worker, as `docker run` does. A control group would count the files.
- **Should a type remember what it needed in a fresh worker?** An allocator that keeps freed memory makes a type's later jobs grow the worker by nothing. After 20 of those the type is expected to need nothing, and its first job in the next worker can go over the limit. Remembering that first figure would cost more restarts.
- **May the wrapper reset the worker's high-water marks before each job?** That would catch the lower spikes that README.md says can be missed. It doesn't, since it would have to write to /proc, and the worker's own figure for its peak would change.
- **Should the worker answer on a descriptor of its own?** It answers on standard output, so that any program can be a worker. But an answer that follows an unfinished line isn't heard, and its job is uncertain. An unfinished line is held in memory however long it gets. And while nobody reads the wrapper's standard error, the wrapper waits, and so do its timeouts and signals.

## Rules that must always hold
1. A planned replacement never interrupts a job.
2. Two workers never run at once for one state folder, even if the wrapper is killed and started again.
3. No job can cause endless restarts: a run starts no more workers than it has jobs.
4. Every job is listed once, and once it's completed, failed or uncertain, that never changes.
5. No job is handed to a worker twice, whatever crashes. One that may have run is uncertain.
6. A job that's expected to overflow a used worker, and to fit a fresh one, gets a fresh one.
7. A worker with room for the next job is kept.

## Other rules
- Jobs run in the order that they were queued. The whole file is read and checked first, and one bad line or repeated id refuses all of it.
- An id is a whole number or a string with no spaces, and `1` is the same id as `"1"`. Queuing an id again is ignored if its line is the same, and refuses the file if it isn't.
- `--limit` counts in powers of 1,024.
- Until a job of some type has completed, that type is expected to need as much as the largest of the last 20 jobs of any type.
- A failed or uncertain job can raise an estimate, but never lowers one. It doesn't use up one of the 20 places, so a job is forgotten once 20 later ones have completed, of its type or of any type.
- A restart that would free no more than 1% of the limit is skipped, unless it prevents an overflow.
- Under `--oversized refuse`, a refused type stays refused until the limit is raised or the option is dropped, since none of its jobs run.
- A worker that dies or isn't ready before its first job ends the run, and isn't tried again.
- A worker may exit after an answer, in place of saying that it's ready. That costs a restart, and no job.
- A worker that says that it's ready without having answered is replaced, and its job is uncertain. An answer for another id is logged and ignored.
- A worker is retired by closing its input. SIGTERM follows after `--grace`, and SIGKILL after as long again, which a second signal doesn't shorten. If SIGTERM ends a shell in front of the worker, the rest get 60 s at most. Whatever it started is killed when it exits.
- The worker inherits a lock as descriptor 100, and its processes are listed in the state folder, in worker.processes.
- If the process that watches the worker (stet-exec) is killed, the job is uncertain, and what's left of the worker is waited for and isn't killed. That's any process that has the lock, is listed, shares a listed one's process group, or descends from one that does either. After `--ready-timeout` the run exits with 3, and so does each later run until they're gone. A second signal ends the wait.
- A second run on a state folder that's in use exits with 3.
- Signals within 250 ms of the first count as one. A run that got a signal prints its report, and then ends by that signal.
- The report covers everything in the state folder, which is never trimmed. The exit code covers only this run's jobs, and one that a crash left uncertain. It's 101 if the report can't be written.
- Types are ranked by the total that their jobs left behind. Memory that a job frees counts against that, and a worker's warming up counts as a leak.
