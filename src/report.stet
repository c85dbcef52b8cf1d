// The report on a ledger, as data. src/report_text.stet lays it out for people.
import json { Json }
import ./journal
import ./ledger { Ending, Ledger, Outcome }
import ./policy { Reason }

// A job is only waiting or running until a run has got to the end of it.
pub type Status = completed | failed | uncertain | running | waiting

// `peak_bytes` is the whole worker's. `growth_bytes` and `left_bytes` are on top of what it held
// before the job, and the second is negative if the job freed more than it kept.
pub data JobRow {
  id: Text,
  kind: Text,
  status: Status,
  note: Text? = none,
  peak_bytes: Size? = none,
  growth_bytes: Size? = none,
  left_bytes: Int? = none,
  over_limit: Bool = false,
}

pub data RestartRow { before_job: Text, reason: Reason, detail: Text }

// `jobs` counts those whose leak could be measured.
pub data KindRow {
  kind: Text,
  jobs: Int = 0,
  leaked_bytes: Int = 0,
  largest_growth_bytes: Size = 0,
}

// `kinds` begins with the type that has leaked the most.
pub data Report {
  jobs: List<JobRow>,
  workers: Int,
  restarts: List<RestartRow>,
  kinds: List<KindRow>,
}

pub Report is Json { kinds as "types" }
JobRow is Json { kind as "type" }
KindRow is Json { kind as "type" }

fn job_row(ledger: Ledger, at: Size, is_worker_alive: Bool) -> JobRow {
  require at < ledger.jobs.size

  job = ledger.jobs[at]
  var row = JobRow { id: job.id, kind: job.kind, status: :waiting }
  if at > ledger.endings.size or (at == ledger.endings.size and not ledger.is_handed_over) {
    return row
  }

  if at == ledger.endings.size and is_worker_alive { return JobRow { ..row, status: :running } }
  ending = ledger.endings.get(at) else journal.cut_off
  match ending.outcome {
    :completed => row.status = :completed
    :failed(why) => (row.status, row.note) = (:failed, why)
    :uncertain(why) => (row.status, row.note) = (:uncertain, why)
  }

  row.over_limit = ending.is_over_limit
  if ending.usage is some(usage) {
    row.peak_bytes = usage.peak
    row.growth_bytes = usage.peak - usage.before
    row.left_bytes = usage.after.map(after => after - usage.before)
  }

  row
}

spec fn is_counted_for(job: JobRow, kind: Str) -> Bool {
  job.kind == kind and job.growth_bytes is not none and job.left_bytes is not none
}

spec fn has_totals_of(row: KindRow, jobs: [JobRow]) -> Bool {
  row.jobs == jobs.count(job => is_counted_for(job, row.kind))
    and row.leaked_bytes
      == jobs.sum(job => if is_counted_for(job, row.kind) { job.left_bytes else 0 } else { 0 })
}

// Each type that has been measured is listed once, with its jobs' total, and the largest is first.
spec fn is_ranking_of(kinds: [KindRow], jobs: [JobRow]) -> Bool {
  (every job in jobs {
    job.growth_bytes is none or any row in kinds { row.kind == job.kind }
  })
    and (every row in kinds { has_totals_of(row, jobs) })
    and every later in 0..kinds.size {
      every earlier in 0..later {
        kinds[earlier].leaked_bytes >= kinds[later].leaked_bytes
          and kinds[earlier].kind != kinds[later].kind
      }
    }
}

fn rank_kinds(jobs: [JobRow]) -> List<KindRow> {
  claim is_ranking_of(result, jobs)

  var by_kind = Map<Text, KindRow>()
  for at, job in jobs {
    invariant every done in jobs[..at] { done.growth_bytes is none or by_kind.has(done.kind) }
    invariant every kind, row in by_kind { row.kind == kind and has_totals_of(row, jobs[..at]) }

    growth = job.growth_bytes else continue
    edit row = by_kind.get_or_insert(job.kind, KindRow { kind: job.kind })
    row.largest_growth_bytes = max(row.largest_growth_bytes, growth)
    if job.left_bytes is some(left) {
      row.jobs += 1
      row.leaked_bytes += left
    }
  }

  by_kind.values().sorted_by(row => -row.leaked_bytes)
}

spec fn is_status_of(status: Status, outcome: Outcome) -> Bool {
  match outcome {
    :completed => status is :completed
    :failed(_) => status is :failed
    :uncertain(_) => status is :uncertain
  }
}

spec fn is_unmeasured(row: JobRow) -> Bool {
  row.peak_bytes is none and row.growth_bytes is none and row.left_bytes is none
}

spec fn has_figures_of(row: JobRow, ending: Ending) -> Bool {
  if row.over_limit != ending.is_over_limit { return false }
  usage = ending.usage else return is_unmeasured(row)
  has_left = if usage.after is some(after) {
    row.left_bytes is some(left) and usage.before + left == after
  } else {
    row.left_bytes is none
  }

  has_left
    and row.peak_bytes == usage.peak
    and row.growth_bytes is some(growth)
    and usage.before + growth == usage.peak
}

pub fn Report.of(ledger: Ledger, is_worker_alive: Bool) -> Report {
  // Each job is listed once, and one that has ended is listed as it ended.
  claim result.jobs.size == ledger.jobs.size
  claim every at, row in result.jobs { row.id == ledger.jobs[at].id }
  claim every a, first in result.jobs {
    every b, second in result.jobs { a == b or first.id != second.id }
  }

  claim every at, ending in ledger.endings { is_status_of(result.jobs[at].status, ending.outcome) }

  // One that hasn't ended is waiting, unless it was handed over. Then it's running while there's a
  // worker, and otherwise uncertain, as the next run will record it.
  claim every at in ledger.endings.size..ledger.jobs.size {
    result.jobs[at].status
      == if at > ledger.endings.size or not ledger.is_handed_over {
        :waiting
      } else if is_worker_alive {
        :running
      } else {
        :uncertain
      }
  }

  // Each job has its own type and figures, and one that hasn't ended has no figures.
  claim every at, row in result.jobs { row.kind == ledger.jobs[at].kind }
  claim every at, ending in ledger.endings { has_figures_of(result.jobs[at], ending) }
  claim every row in result.jobs[ledger.endings.size..] {
    is_unmeasured(row) and not row.over_limit
  }

  // Each restart is listed once, in order, with its reason.
  claim result.workers == ledger.workers and result.restarts.size == ledger.restarts.size
  claim every at, restart in ledger.restarts {
    row = result.restarts[at]
    row.before_job == restart.before_job
      and row.reason == restart.reason
      and row.detail == restart.detail
  }

  claim is_ranking_of(result.kinds, result.jobs)

  jobs = List.filled_by(ledger.jobs.size, at => job_row(ledger, at, is_worker_alive))
  restarts = ledger.restarts.map(each => {
    RestartRow { before_job: each.before_job, reason: each.reason, detail: each.detail }
  })

  Report { kinds: rank_kinds(jobs), jobs, workers: ledger.workers, restarts }
}
