// The ledger, kept in the state folder as a log of its events.
import bytes
import error
import server/wal
import ./jobs { Job }
import ./ledger { Ending, Event, Ledger }

const log_name = "journal"

pub const cut_off = Ending { outcome: :uncertain("the wrapper stopped before the job was over") }

// `earlier_endings` counts the jobs that earlier runs saw to their end.
pub unique type Journal {
  pub readonly ledger: Ledger,
  pub readonly earlier_endings: Size,
  log: wal.BlockingLog,
}

// The state folder has a different job with this id.
pub data ReusedId { id: Text }

fn replay(edit ledger: Ledger, record: [u8]) -> Bool {
  event = bytes.try_decode<Event>(record) else return false
  if not ledger.allows(event) { return false }
  ledger.apply(event)
  true
}

// Reads the ledger without changing anything, even while a run is adding to it.
pub fn read(folder: Path) -> Ledger {
  var ledger = Ledger.new()
  wal.read(folder, log_name, record => replay(edit ledger, record))
  ledger
}

// A job that an earlier run handed over and didn't see to its end becomes uncertain.
pub fn Journal.open(folder: Path) -> Journal {
  claim if succeeds { not result.ledger.is_handed_over }

  var ledger = Ledger.new()
  log = wal.open_blocking(folder, log_name, record => replay(edit ledger, record))
  var journal = Journal { earlier_endings: ledger.endings.size, ledger, log }
  if journal.ledger.is_handed_over {
    id = journal.ledger.jobs[journal.ledger.endings.size].id
    journal.record(:ended(id, cut_off))
  }

  journal
}

// The event is on disk when this returns.
pub fn Journal.record(edit self, event: Event) {
  require @ledger.allows(event)
  claim if succeeds { wal.BlockingLog.append returned _ }

  @log.append(bytes.encode(event))
  @ledger.apply(event)
}

// Queues the jobs that are new. If any id was used for a different job, it queues none of them,
// since skipping that job would lose it silently.
pub fn Journal.enqueue(edit self, jobs: [Job]) {
  for job in jobs {
    if @ledger.find(job.id) is some(known) and known != job { fail ReusedId { id: job.id } }
  }

  added = jobs.filter(job => @ledger.find(job.id) is none)
  if not added.is_empty() { @record(:queued(added)) }
}
