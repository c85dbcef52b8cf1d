import system { FakeDisk, FakeLog }

with Fs, Disk, FileInfo, FileControl = FakeDisk.new(), Log = FakeLog.new()

fn job(id: Str, line: Str = "") -> Job { Job { id, kind: "resize", line } }

fn save(events: [Event]) {
  var journal = Journal.open("state")
  for event in events { journal.record(event) }
}

test "the job that was running at a power cut becomes uncertain, once" {
  save([:queued([job("a"), job("b")]), :handed_over("a")])
  for _ in 0..2 {
    Disk.restart(each(0..4))
    expect Journal.open("state").ledger.endings == [cut_off]
  }

  expect read("state").current()?.id == "b"
}

test "a job is queued once, and its id can't be given to another" {
  var journal = Journal.open("state")
  journal.enqueue([job("a")])
  journal.enqueue([job("a"), job("b")])
  expect journal.enqueue([job("c"), job("a", "changed")]) fails ReusedId { id: "a" }
  expect read("state").jobs == [job("a"), job("b")]
}

test "an event that couldn't be saved didn't happen" {
  var journal = Journal.open("state")
  Fs.free_bytes = 0
  expect journal.enqueue([job("a", "x".repeat(2 << 20))]) fails error.Error { .. }
  expect journal.ledger.jobs.is_empty()
}
