// Works out one job's peak from readings of the worker's memory.
//
// Readings alone would miss a spike between two of them, so the kernel's high-water marks are used
// too. A mark covers a process's whole life, and so only tells about this job if it has risen.
import ./ledger { Usage }
import ./procfs { ProcessMemory, Reading }

// `most_file_pages` is by process ID. A mark includes those pages, even once the file is unmapped.
pub type Meter { start: Reading, pub readonly peak: Size, most_file_pages: Map<Int, Size> = Map() }
  where start.total <= peak

pub fn Meter.new(take start: Reading) -> Meter { Meter { peak: start.total, start } }

// Returns how far the process's high-water mark shows it to have grown during the job.
fn Meter.rise_of(self, now: ProcessMemory) -> Int {
  highest = now.record - (@most_file_pages.get(now.pid) else panic("`add` has noted it"))

  // What a new process holds may be its parent's, so only what it has given back is surely its own.
  at_start =
    @start.processes.first_where(process => process.pid == now.pid) else return highest - now.in_ram
  if now.record > at_start.record { highest - at_start.in_ram } else { 0 }
}

pub fn Meter.add(edit self, reading: Reading) {
  claim @peak >= old @peak and @peak >= reading.total

  for process in reading.processes {
    edit most = @most_file_pages.get_or_insert(process.pid, 0)
    most = max(most, process.file_pages)
  }

  rise = reading.processes.map(process => @rise_of(process)).max() else 0
  @peak = max(@peak, max(reading.total, @start.total + rise))
}

// `last` is the reading after the job, or none if the worker is gone.
pub fn Meter.finish(edit self, last: Reading?) -> Usage {
  if last is some(reading) { @add(reading) }
  Usage { before: @start.total, peak: @peak, after: last?.total }
}
