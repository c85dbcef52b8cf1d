// The ledger, kept in the state folder as a log of its events.
import bytes
import error
import server/wal
import ./jobs { Job }
import ./ledger { Ending, Event, Ledger, follows }

const log_name = "journal"

pub const cut_off = Ending { outcome: :uncertain("the wrapper stopped before the job was over") }

// `earlier_endings` counts the jobs that earlier runs saw to their end.
pub unique type Journal {
  pub readonly ledger: Ledger,
  pub readonly earlier_endings: Size,
  log: wal.BlockingLog,
}

// The state folder has a different job with this id.
pub data ReusedId { id: Text }

fn replay(edit ledger: Ledger, record: [u8]) -> Bool {
  // What `record` saved has the same effect when it's read back.
  claim every event: Event {
    if bytes.spells(record, event) {
      result == (old ledger).allows(event) and (not result or follows(ledger, old ledger, event))
    }
  }

  event = bytes.try_decode<Event>(record) else return false
  if not ledger.allows(event) { return false }
  ledger.apply(event)
  true
}

// Reads the ledger without changing anything, even while a run is adding to it.
pub fn read(folder: Path) -> Ledger {
  var ledger = Ledger.new()
  wal.read(folder, log_name, record => replay(edit ledger, record))
  ledger
}

// The jobs and endings are as they were found, except that a job which was handed over is now
// uncertain. That takes it out of the queue, which is the jobs with no ending.
spec fn is_recovered(now: Ledger, found: Ledger) -> Bool {
  now.jobs == found.jobs
    and now.restarts == found.restarts
    and found.endings.is_prefix_of(now.endings)
    and now.endings.size == found.endings.size + (if found.is_handed_over { 1 } else { 0 })
    and every ending in now.endings[found.endings.size..] { ending.outcome is :uncertain(_) }
}

// Opens the journal as an earlier run left it.
fn load(folder: Path) -> Journal {
  claim if succeeds { result.earlier_endings == result.ledger.endings.size }

  var ledger = Ledger.new()
  log = wal.open_blocking(folder, log_name, record => replay(edit ledger, record))
  Journal { earlier_endings: ledger.endings.size, ledger, log }
}

// A job that an earlier run handed over and didn't see to its end becomes uncertain.
pub fn Journal.open(folder: Path) -> Journal {
  claim if succeeds { not result.ledger.is_handed_over }
  claim if succeeds {
    any load returned found { is_recovered(result.ledger, found.ledger) }
  }

  var journal = load(folder)
  if journal.ledger.is_handed_over {
    id = journal.ledger.jobs[journal.ledger.endings.size].id
    journal.record(:ended(id, cut_off))
  }

  journal
}

// The event is on disk when this returns.
pub fn Journal.record(edit self, event: Event) {
  require @ledger.allows(event)
  claim if succeeds { wal.BlockingLog.append returned _ }

  // What's appended is this event, once, and the ledger only changes if that succeeds.
  claim before wal.BlockingLog.append(_, saved) { bytes.spells(saved, event) }
  claim wal.BlockingLog.append.calls.size <= 1
  claim if succeeds {
    follows(@ledger, old @ledger, event)
  } else {
    identical(@ledger, old @ledger)
  }

  @log.append(bytes.encode(event))
  @ledger.apply(event)
}

// Queues the jobs that are new. If any id was used for a different job, it queues none of them,
// since skipping that job would lose it silently.
pub fn Journal.enqueue(edit self, jobs: [Job]) {
  claim if succeeds {
    every job in jobs { @ledger.find(job.id) is not none }
  }

  claim if succeeds {
    every job in jobs {
      if (old @ledger).find(job.id) is some(known) { known == job }
    }
  }

  // It's only refused if an id really was used for a different job.
  claim if fails ReusedId(_) {
    any job in jobs {
      any known in old @ledger.jobs { known.id == job.id and known != job }
    }
  }

  claim (old @ledger.jobs).is_prefix_of(@ledger.jobs)
  claim every job in @ledger.jobs[old @ledger.jobs.size..] { succeeds and jobs.has(job) }
  claim @ledger.endings == old @ledger.endings

  for job in jobs {
    if @ledger.find(job.id) is some(known) and known != job { fail ReusedId { id: job.id } }
  }

  added = jobs.filter(job => @ledger.find(job.id) is none)
  if not added.is_empty() { @record(:queued(added)) }
}
