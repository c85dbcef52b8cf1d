// The worker's processes, listed in the state folder so that any which survive it can be found.
//
// They normally end with the process that watches them. If that one is killed they carry on, and
// the lock only shows those that kept its descriptor, which most launchers don't pass on.
import bytes { Bytes }
import io
import ./procfs { ProcessEntry }

data Saved { boot_id: Text, members: List<ProcessEntry> }

Saved is Bytes { is_saved = true }

pub type Roster { file: Path, saved: Saved }

fn is_same_process(a: ProcessEntry, b: ProcessEntry) -> Bool {
  a.pid == b.pid and a.started == b.started
}

// Returns the members that are still running, and the processes that they seem to have started.
fn survivors_among(running: [ProcessEntry], members: [ProcessEntry]) -> List<ProcessEntry> {
  // A member is found whatever has become of its parent and its group.
  claim every process in running {
    if members.any(member => member.pid == process.pid and member.started == process.started) {
      result.has(process)
    }
  }

  // So is every process below one that's found.
  claim every process in running {
    if result.any(found => found.pid == process.parent) { result.has(process) }
  }

  claim if members.is_empty() { result.is_empty() }

  (alive, others) = (
    running.filter(process => members.any(member => is_same_process(member, process))),
    running.filter(process => not members.any(member => is_same_process(member, process))),
  )

  // A member may have made a group since it was listed, which then has its ID. If a stranger has
  // a group's ID, that group has ended and the number has been reused.
  groups = (members.map(member => member.group) + members.map(member => member.pid)).filter(
    group => not others.any(process => process.pid == group)
  )
  var found = alive + others.filter(process => groups.has(process.group))
  loop {
    children = running.filter(process => {
      found.any(parent => parent.pid == process.parent) and not found.has(process)
    })

    if children.is_empty() { return found }
    found.extend(children)
  }
}

pub fn Roster.open(folder: Path) -> Roster {
  file: Path = "{folder}/worker.processes"
  boot_id = procfs.boot_id()
  contents = io.read(file) catch io.Error { reason: :missing, .. } { [] }

  // Only a power cut can leave the file unfinished, and no process outlasts one.
  members = match bytes.try_decode<Saved>(contents) {
    some(saved) if saved.boot_id == boot_id => saved.members
    else => []
  }

  Roster { file, saved: Saved { boot_id, members } }
}

fn Roster.save(edit self, take members: List<ProcessEntry>) {
  if members == @saved.members { return }
  saved = Saved { boot_id: @saved.boot_id, members }
  io.save(@file, bytes.encode(saved), durable: false)
  @saved = saved
}

// Lists these processes. One that was listed before stays for as long as it runs, since a reading
// of the tree misses whatever has been cut off from it.
pub fn Roster.note(edit self, pids: [Int]) {
  if pids.sorted() == @saved.members.map(member => member.pid) { return }
  var found = pids.filter_map(pid => procfs.find_running(pid))
  for member in @saved.members {
    if pids.has(member.pid) { continue }
    if procfs.find_running(member.pid) is some(now) and is_same_process(now, member) {
      found.push(now)
    }
  }

  // The last members' groups are still needed, to find what they've left behind.
  if not found.is_empty() { @save(found.sorted_by(member => member.pid)) }
}

// Returns the IDs of the processes that are left, which become the members.
pub fn Roster.find_survivors(edit self) -> List<Int> {
  if @saved.members.is_empty() { return [] }
  survivors = survivors_among(procfs.all_running(), @saved.members).sorted_by(each => each.pid)
  @save(survivors)
  survivors.map(process => process.pid)
}
