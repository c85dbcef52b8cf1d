# Notes

## Open questions
- **What is a job that never got its turn?** The spec lists every job as completed, failed or uncertain. If a run is stopped, or the worker won't start, the jobs that are left are listed as *waiting*, and the next run takes them up. Failing them would throw away a whole queue for a mistyped command.
- **Should a job that's too large for a fresh worker run at all?** By default it does, after at most one restart, since the prediction may be wrong. `--oversized refuse` fails it unrun.
- **Should the limit be enforced?** It's only planned for. A job that goes over it is left to finish, and is flagged in the report, since the spec says not to interrupt jobs.

## Rules that must always hold
1. A planned replacement never interrupts a job.
2. Two workers never run at once for one state folder, even if the wrapper is killed and started again.
3. No job can cause endless restarts: a run starts no more workers than it has jobs.
4. Every job is listed once, and once it's completed, failed or uncertain, that never changes.
5. No job is handed to a worker twice, whatever crashes. One that may have run is uncertain.
6. A job that's expected to overflow a used worker, and to fit a fresh one, gets a fresh one.
7. A worker with room for the next job is kept.
