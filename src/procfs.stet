// Reads from /proc which processes are running, and the memory of a tree of them. What counts is
// memory that the kernel can't simply drop: anonymous and shared memory, in RAM or in swap, and not
// pages of mapped files.
import bytes { Bytes }
import io

// Up to this much may be counted twice, to save the slow reading that finds what's shared.
const negligible_bytes = 2 << 20

// One process, in bytes. `record` is the kernel's high-water mark for `in_ram + file_pages`.
pub data ProcessMemory {
  pid: Int,
  in_ram: Size,
  shmem: Size = 0,  // the part of `in_ram` that isn't anonymous
  swapped: Size,
  file_pages: Size,
  record: Size,
}

// `total` counts a page once, however many of the processes share it.
pub data Reading { total: Size, processes: List<ProcessMemory> }

// An ID can be reused, but with `started` it names one process, until the machine boots again.
pub data ProcessEntry { pid: Int, started: Int, parent: Int, group: Int }

pub ProcessEntry is Bytes

// `task` is the folder in /proc that this came from.
type Status { task: Path, memory: ProcessMemory, parent: Int, address_space_peak: Size }

pub fn Reading.pids(self) -> List<Int> { @processes.map(process => process.pid) }

pub fn Reading.find(self, pid: Int) -> ProcessMemory? {
  @processes.first_where(process => process.pid == pid)
}

pub fn ProcessMemory.held(self) -> Size { @in_ram + @swapped }

// Finds a line such as "VmSwap:   12 kB", and returns the part after the colon.
fn field(file: Str, name: Str) -> Str? {
  (_, rest) = file.cut_text("\n{name}:")
  (try rest).cut('\n').0.trim()
}

fn size_field(file: Str, name: Str) -> Size? {
  kilobytes = try (try (try field(file, name)).strip_suffix(" kB")).to_int()
  Size.of(try kilobytes.checked_mul(1024))
}

// Returns none for a thread that is exiting, since its status has no memory in it.
fn read_task_status(pid: Int, task: Path) -> Status? {
  file = read_entry(task, "status")
  shmem = try size_field(file, "RssShmem")
  memory = ProcessMemory {
    pid,
    in_ram: (try size_field(file, "RssAnon")) + shmem,
    shmem,
    swapped: try size_field(file, "VmSwap"),
    file_pages: try size_field(file, "RssFile"),
    record: try size_field(file, "VmHWM"),
  }

  parent = try (try field(file, "PPid")).to_int()
  Status { task, memory, parent, address_space_peak: try size_field(file, "VmPeak") }
}

// What the process has taken since it was listed is left out, so that a reading's total agrees with
// its processes. Otherwise the meter would count that again at the next listing.
fn parse_share(rollup: Str, listed: ProcessMemory) -> Size? {
  in_ram = (try size_field(rollup, "Pss_Anon")) + (try size_field(rollup, "Pss_Shmem"))
  taken = max((try size_field(rollup, "Anonymous")) - (listed.in_ram - listed.shmem), 0)
  max(in_ram + (try size_field(rollup, "SwapPss")) - taken, 0)
}

// Returns empty text if the process or thread has ended. A process's name needn't be UTF-8.
fn read_entry(task: Path, name: Str) -> Text {
  contents = io.read("{task}/{name}") catch e {
    if e.reason is :missing or not io.exists(task) { return "" }
    fail e
  }

  contents.utf8_lossy()
}

fn threads_of(pid: Int) -> List<Text> {
  io.list_names("/proc/{pid}/task") catch e {
    if e.reason is :missing or not io.exists("/proc/{pid}") { return [] }
    fail e
  }
}

// Once a process's first thread has exited, only the others show its memory.
fn read_status(pid: Int) -> Status? {
  if read_task_status(pid, "/proc/{pid}") is some(status) { return status }
  for thread in threads_of(pid) {
    if read_task_status(pid, "/proc/{pid}/task/{thread}") is some(status) { return status }
  }

  none
}

fn children_of(pid: Int) -> List<Int> {
  threads_of(pid).flat_map(thread => {
    read_entry("/proc/{pid}/task/{thread}", "children").words().filter_map(word => word.to_int())
  })
}

// Returns the process's part of its memory, with each shared page split among its users. The
// kernel won't say for a process that's exiting, or one that has made itself private.
fn read_share(listed: ProcessMemory) -> Size {
  status = read_status(listed.pid) else return 0
  rollup = read_entry(status.task, "smaps_rollup") catch _ { "" }
  parse_share(rollup, listed) else min(read_status(listed.pid)?.memory.held() else 0, listed.held())
}

// Whether `value` is in the range from `a` to `b`, or within 1% of it.
fn is_around(value: Size, a: Size, b: Size) -> Bool {
  min(a, b) - a / 100 <= value <= max(a, b) + a / 100
}

// Between vfork and exec, a child shows all of its parent's memory as its own. The parent's other
// threads may be at work, so what it holds is read both before and after the child.
fn Status.is_borrowing(self, before: Status) -> Bool {
  if @address_space_peak != before.address_space_peak { return false }
  if @memory.file_pages != before.memory.file_pages { return false }
  after = read_status(before.memory.pid) else return false
  is_around(@memory.held(), before.memory.held(), after.memory.held())
}

pub fn parent_of(pid: Int) -> Int? { read_status(pid)?.parent }

// Lists the processes below `ancestor`, which is quick however much they hold.
pub fn list_descendants(ancestor: Int) -> List<ProcessMemory> {
  var found = Map<Int, Status>(), pending = children_of(ancestor)
  while pending.pop() is some(pid) {
    if found.has(pid) { continue }
    pending.append(children_of(pid))
    status = read_status(pid) else continue
    if found.get(status.parent) is some(parent) and status.is_borrowing(parent) { continue }
    found[pid] = status
  }

  found.map((_, status) => status.memory)
}

// Adds up the processes, which may visit every page of each. Returns none if there aren't any.
pub fn Reading.of(take processes: List<ProcessMemory>) -> Reading? {
  largest = try processes.map(process => process.held()).max()
  sum = processes.sum(process => process.held())
  if sum - largest <= negligible_bytes { return Reading { total: sum, processes } }
  Reading { total: processes.sum(process => read_share(process)), processes }
}

pub fn read_descendants(ancestor: Int) -> Reading? { Reading.of(list_descendants(ancestor)) }

fn parse_stat(pid: Int, file: Str) -> ProcessEntry? {
  // The fields follow the name, which is in parentheses and may have any characters.
  fields = (try file.cut_last(')').1).words().list()

  // A process whose first thread has exited shows as a zombie, though its others may be at work.
  if (try fields.first()) is "Z" | "X" and (try (try fields.get(17)).to_int()) <= 1 { return none }
  ProcessEntry {
    pid,
    started: try (try fields.get(19)).to_int(),
    parent: try (try fields.get(1)).to_int(),
    group: try (try fields.get(2)).to_int(),
  }
}

// Returns none if the process has ended, even if nobody has collected its exit status.
pub fn find_running(pid: Int) -> ProcessEntry? {
  parse_stat(pid, read_entry("/proc/{pid}", "stat"))
}

// Lists the machine's processes, apart from any that /proc hides from this user.
pub fn all_running() -> List<ProcessEntry> {
  var found = List<ProcessEntry>(), listed = Set<Int>(), is_complete = false
  while not is_complete {
    is_complete = true
    for pid in io.list_names("/proc").filter_map(name => name.to_int()) {
      if not listed.add(pid) { continue }
      entry = find_running(pid) catch io.Error { reason: :denied, .. } { continue }

      // One that has ended since the listing may have left a child that isn't in it.
      if entry is some(running) { found.push(running) } else { is_complete = false }
    }
  }

  found
}

// Returns a text that's different each time that the machine boots.
pub fn boot_id() -> Text { read_entry("/proc/sys/kernel/random", "boot_id").trim() }
