// Works out one job's peak from readings of the worker's memory.
//
// Readings alone would miss a spike between two of them, so the kernel's high-water marks are used
// too. A mark covers a process's whole life, and so only tells about the time since the last
// reading if it has risen.
import ./ledger { Usage }
import ./procfs { ProcessMemory, Reading }

// What the job's readings have shown of one process. `record` is its latest mark, which includes
// the pages of a file even once that's unmapped.
type Seen { record: Size = 0, most_file_pages: Size = 0 }

// `seen` is by process ID.
pub type Meter {
  before: Size,
  latest: Reading,
  pub readonly peak: Size,
  seen: Map<Int, Seen> = Map(),
} where before <= peak

pub fn Meter.new(take start: Reading) -> Meter {
  var meter = Meter { before: start.total, latest: start, peak: start.total }
  meter.remember(start)
  meter
}

fn Meter.remember(edit self, take reading: Reading) {
  for process in reading.processes {
    edit seen = @seen.get_or_insert(process.pid, Seen {})
    seen.record = process.record
    seen.most_file_pages = max(seen.most_file_pages, process.file_pages)
  }

  @latest = reading
}

// Returns the process as it last was. A new one may have begun as a copy of any other.
fn Meter.last_state_of(self, pid: Int) -> ProcessMemory? {
  @latest.find(pid) else @latest.processes.max_by(process => process.held())
}

// Returns what the worker held when this process set its mark, if that was between the latest
// reading and `next`. The others are taken to have held the least that either reading shows.
fn Meter.total_at_mark(self, now: ProcessMemory, next: Reading) -> Int? {
  seen = @seen.get(now.pid) else Seen {}
  if now.record <= seen.record { return none }

  was = try @last_state_of(now.pid)
  highest = now.record - max(seen.most_file_pages, now.file_pages) + min(was.swapped, now.swapped)
  highest + min(@latest.total - was.held(), next.total - now.held())
}

pub fn Meter.add(edit self, reading: Reading) {
  claim @peak >= old @peak and @peak >= reading.total

  spike = reading.processes.filter_map(process => @total_at_mark(process, reading)).max() else 0
  @peak = max(@peak, max(reading.total, spike))
  @remember(reading)
}

// Returns the least that this process can have added to the total since the latest reading. Shared
// memory that it has mapped may have been counted already, as another's.
fn Meter.change_from(self, now: ProcessMemory) -> Int {
  was = @last_state_of(now.pid) else return 0
  change = now.held() - was.held() - max(now.shmem - was.shmem, 0)
  if was.pid == now.pid { change } else { max(change, 0) }
}

// Takes processes that there's no time to add up, and works out their total from the latest one.
// That may be too low until the next reading, but isn't too high.
pub fn Meter.add_listing(edit self, take processes: List<ProcessMemory>) {
  largest = processes.map(process => process.held()).max() else return
  pids = Set.of(processes.map(process => process.pid))
  ended = @latest.processes.sum(process => if pids.has(process.pid) { 0 } else { process.held() })
  total = @latest.total - ended + processes.sum(process => @change_from(process))
  @add(Reading { total: max(total, largest), processes })
}

// `last` is the reading after the job, or none if the worker is gone.
pub fn Meter.finish(edit self, last: Reading?) -> Usage {
  if last is some(reading) { @add(reading) }
  Usage { before: @before, peak: @peak, after: last?.total }
}
