import system { FakeDisk, FakeLog }

with Fs, Disk, FileInfo, FileControl = FakeDisk.new(), Log = FakeLog.new()

fn job(id: Str, line: Str = "") -> Job { Job { id, kind: "resize", line } }

fn save(events: [Event]) {
  var journal = Journal.open("state")
  for event in events { journal.record(event) }
}

test "the job that was running at a power cut becomes uncertain, once" {
  save([:queued([job("a"), job("b")]), :handed_over("a")])
  for _ in 0..2 {
    Disk.restart(each(0..4))
    expect Journal.open("state").ledger.endings == [cut_off]
  }

  expect read("state").current()?.id == "b"
}

test "a job is queued once, and its id can't be given to another" {
  var journal = Journal.open("state")
  journal.enqueue([job("a")])
  journal.enqueue([job("a"), job("b")])
  expect journal.enqueue([job("c"), job("a", "changed")]) fails ReusedId { id: "a" }
  expect read("state").jobs == [job("a"), job("b")]
}

test "an event that couldn't be saved didn't happen" {
  var journal = Journal.open("state")
  Fs.free_bytes = 0
  expect journal.enqueue([job("a", "x".repeat(2 << 20))]) fails error.Error { .. }
  expect journal.ledger.jobs.is_empty()
}

fn contents(found: Ledger) -> (List<Job>, List<Ending>, Bool, Int, List<ledger.Restart>) {
  (found.jobs, found.endings, found.is_handed_over, found.workers, found.restarts)
}

test "each kind of event is read back as it was recorded" {
  restart = ledger.Restart { reason: :no_room, detail: "full", before_job: "b" }
  usage = ledger.Usage { before: 10, peak: 70, after: 15 }
  var journal = Journal.open("state")
  events: List<Event> = [
    :queued([job("a", "one"), job("b", "two")]),
    :worker_started(none),
    :handed_over("a"),
    :ended("a", Ending { outcome: :failed("no"), usage, is_over_limit: true }),
    :worker_started(restart),
    :handed_over("b"),
  ]

  for event in events {
    journal.record(event)
    expect contents(read("state")) == contents(journal.ledger)
  }
}

test "a journal with a record that makes no sense is refused, and not skipped over" {
  append_unchecked(each(bytes.encode(Event.handed_over("a")), [255, 255]))
  expect Journal.open("state") fails error.Error { .. }
  expect read("state") fails error.Error { .. }
}

fn append_unchecked(record: [u8]) {
  var journal = Journal.open("state")
  journal.log.append(record)
}
