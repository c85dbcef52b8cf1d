// Lays out a report for people. The long lists come first, so that the summary stays in view.
import printf
import unicode
import ./policy { Reason }
import ./report { JobRow, KindRow, Report, Status }

fn size(bytes: Int?) -> Text {
  known = bytes else return "-"
  (if known < 0 { "-" } else { "" }) + printf.format_size(known.abs(), :binary)
}

fn section(take header: List<Text>, take rows: List<List<Text>>, aligns: [unicode.Align]) -> Text {
  if rows.is_empty() { return "" }
  rows.insert(0, header)
  unicode.format_table(rows, aligns) + "\n"
}

fn job_cells(job: JobRow) -> List<Text> {
  var notes = List<Text>()
  if job.over_limit { notes.push("went over the limit") }
  if job.note is some(note) { notes.push(note) }
  [job.id, job.kind, job.status.name, size(job.peak_bytes), size(job.left_bytes), notes.join("; ")]
}

fn kind_cells(row: KindRow) -> List<Text> {
  per_job = if row.jobs == 0 { none } else { row.leaked_bytes / row.jobs }
  [row.kind, "{row.jobs}", size(row.leaked_bytes), size(per_job), size(row.largest_growth_bytes)]
}

fn summary(report: Report) -> Text {
  statuses = Status.all.filter_map(status => {
    count = report.jobs.count(job => job.status == status)
    if count == 0 and status is :running | :waiting {
      none
    } else {
      "{count.with_commas()} {status.name}"
    }
  })

  var text = "{report.jobs.size.with_noun("job", "jobs")}: {statuses.join(", ")}\n"
  overflows = report.jobs.count(job => job.over_limit)
  if overflows > 0 {
    text.add("{overflows.with_noun("job", "jobs")} went over the limit\n")
  }

  text.add("{report.restarts.size.with_noun("restart", "restarts")}\n")
  for reason in Reason.all {
    count = report.restarts.count(restart => restart.reason == reason)
    if count > 0 {
      text.add("  {count.with_commas()} for: {reason.description}\n")
    }
  }

  text
}

pub fn render(report: Report) -> Text {
  jobs = section(
    ["JOB", "TYPE", "STATUS", "PEAK", "LEFT BEHIND", "NOTE"],
    report.jobs.map(job_cells),
    [:left, :left, :left, :right, :right],
  )
  restarts = section(
    ["RESTART BEFORE", "REASON", "DETAIL"],
    report.restarts.map(each => [each.before_job, each.reason.description, each.detail]),
    [],
  )
  kinds = section(
    ["TYPE", "JOBS", "LEAKED", "PER JOB", "LARGEST GROWTH"],
    report.kinds.map(kind_cells),
    [:left, :right, :right, :right, :right],
  )
  jobs + restarts + kinds + summary(report)
}
