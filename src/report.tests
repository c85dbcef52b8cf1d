import ./jobs { Job }
import ./ledger { Ending, Restart, Usage }
import ./report_text

fn end(edit ledger: Ledger, id: Str, ending: Ending) {
  ledger.apply(:handed_over(id))
  ledger.apply(:ended(id, ending))
}

fn used(before: Size, peak: Size, after: Size?) -> Usage { Usage { before, peak, after } }

// Jobs a to d have ended, e has been handed over, and f is waiting.
fn sample() -> Ledger {
  var ledger = Ledger.new()
  kinds = [("a", "mail"), ("b", "pdf"), ("c", "mail"), ("d", "pdf"), ("e", "pdf"), ("f", "pdf")]
  ledger.apply(:queued(kinds.map(((id, kind)) => Job { id, kind, line: "" })))
  ledger.apply(:worker_started(none))
  end(edit ledger, "a", Ending { outcome: :completed, usage: used(100, 150, 110) })
  end(edit ledger, "b", Ending { outcome: :completed, usage: used(110, 500, 310) })
  end(edit ledger, "c", Ending { outcome: :failed("no\u{1b}"), usage: used(310, 320, 280) })
  ledger.apply(:worker_started(Restart { reason: :no_room, detail: "full", before_job: "d" }))
  killed = Ending {
    outcome: :uncertain("killed"),
    usage: used(100, 900, none),
    is_over_limit: true,
  }

  end(edit ledger, "d", killed)
  ledger.apply(:handed_over("e"))
  ledger
}

test "the report lists the jobs, the restarts and the leakiest types" {
  expect report_text.render(Report.of(sample(), is_worker_alive: true)) == """
    JOB  TYPE  STATUS      PEAK  LEFT BEHIND  NOTE
    a    mail  completed  150 B         10 B
    b    pdf   completed  500 B        200 B
    c    mail  failed     320 B        -30 B  no\u{fffd}
    d    pdf   uncertain  900 B            -  went over the limit; killed
    e    pdf   running        -            -
    f    pdf   waiting        -            -

    RESTART BEFORE  REASON                    DETAIL
    d               no room for the next job  full

    TYPE  JOBS  LEAKED  PER JOB  LARGEST GROWTH
    pdf      1   200 B    200 B           800 B
    mail     2   -20 B    -10 B            50 B

    6 jobs: 2 completed, 1 failed, 1 uncertain, 1 running, 1 waiting
    1 job went over the limit
    1 restart
      1 for: no room for the next job

    """
}

test "a job whose worker has gone is uncertain" {
  expect Report.of(sample(), is_worker_alive: false).jobs[4].status == :uncertain
}

test "an empty ledger has a report" {
  report = Report.of(Ledger.new(), is_worker_alive: false)
  expect report_text.render(report) == "0 jobs: 0 completed, 0 failed, 0 uncertain\n0 restarts\n"
  expect json.encode(report) == `{"jobs":[],"workers":0,"restarts":[],"types":[]}`
}
