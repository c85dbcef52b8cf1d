import system { FakeDisk }
import ./fake_proc { exited, rollup, stat, status }

with Fs, Disk, FileInfo, FileControl = FakeDisk.new()

fn put(path: Str, contents: Str) { Fs.files["/proc/{path}"] = contents.bytes }

// Process 10 is the ancestor, and 11 is a worker that holds 100 MiB.
fn put_worker(children: Str) {
  put("10/task/10/children", "11 ")
  put("11/status", status(parent: 10, anonymous: 90, swapped: 10))
  put("11/task/11/children", "")
  put("11/task/15/children", children)
}

fn total_mib() -> Int? { (try read_descendants(10)).total >> 20 }

test "swap counts, and mapped files don't" {
  put_worker("")
  expect total_mib() == 100 and parent_of(11) == 10
}

test "the child of any thread counts" {
  put_worker("12 ")
  put("12/status", status(parent: 11, anonymous: 50, file_pages: 1))
  expect total_mib() == 150
}

test "pages that a forked child shares count once" {
  put_worker("12 ")
  put("12/status", status(parent: 11, anonymous: 90, file_pages: 1))
  put("11/smaps_rollup", rollup(55))
  put("12/smaps_rollup", rollup(47))
  expect total_mib() == 102
}

test "what a process takes while the tree is added up is left for the next listing" {
  put_worker("12 ")
  put("12/status", status(parent: 11, anonymous: 90, file_pages: 1))
  put("11/smaps_rollup", rollup(45, others: 45))
  put("12/smaps_rollup", rollup(45 + 30, others: 45))
  expect total_mib() == 90
}

test "a child between vfork and exec doesn't count" {
  put_worker("12 ")
  put("12/status", status(parent: 11, anonymous: 90, swapped: 10))
  expect total_mib() == 100
}

test "a forked child counts, even if it has mapped just what its parent has" {
  put_worker("12 ")
  put("12/status", status(parent: 11, anonymous: 400))
  expect total_mib() == 500
}

test "a process counts after its first thread has exited" {
  put_worker("12 ")
  put("12/status", exited(parent: 11))
  put("12/task/12/status", exited(parent: 11))
  put("12/task/13/status", status(parent: 11, anonymous: 50, file_pages: 1))
  expect total_mib() == 150
}

test "processes that have ended don't count" {
  expect total_mib() is none
  put_worker("12 13 ")
  put("12/status", exited(parent: 11))
  expect total_mib() == 100
}

test "a process that can't be read isn't taken to be empty" {
  put_worker("")
  Fs.denied = ["/proc/11/status"]
  expect total_mib() fails io.Error { reason: :denied, .. }
}

test "a process is running until its last thread has exited" {
  put("11/stat", stat(parent: 10, group: 9, started: 500))
  put("12/stat", stat(parent: 11, group: 9, started: 501, state: "Z"))
  put("13/stat", stat(parent: 11, group: 13, started: 502, state: "Z", threads: 2))
  put("meminfo", "")
  expect find_running(each(12, 14)) is none
  expect all_running() == [
    ProcessEntry { pid: 11, started: 500, parent: 10, group: 9 },
    ProcessEntry { pid: 13, started: 502, parent: 11, group: 13 },
  ]
}

test "other users' hidden processes are passed over" {
  for pid in [11, 12] { put("{pid}/stat", stat(parent: 10, group: 9, started: 500)) }
  Fs.denied = ["/proc/11/stat"]
  expect all_running().map(entry => entry.pid) == [12]
}

// A forked child here has mapped just what its parent has.
type Origin = executed | forked | vforked | ended
data Child { parent: u8, origin: Origin, has_first_thread: Bool }
type Children = List<Child> where it.size <= 8

// Returns the folder whose files show the process's memory.
fn put_threads(pid: Int, parent: Int, has_first_thread: Bool, contents: Str) -> Text {
  for folder in ["{pid}", "{pid}/task/{pid}"] {
    put("{folder}/status", if has_first_thread { contents } else { exited(parent) })
  }

  put("{pid}/task/{pid + 100}/status", contents)
  if has_first_thread { "{pid}" } else { "{pid}/task/{pid + 100}" }
}

test "every process with memory of its own counts, once" (children: Children) {
  // These are the IDs, MiB and file pages of those processes. Each shares half of what it holds.
  var owners: List<(Int, Int, Int)> = [(11, 10, 3)]
  put("10/task/10/children", "11 ")
  put("11/status", status(parent: 10, anonymous: 10))
  put("11/smaps_rollup", rollup(5))
  for at, child in children {
    pid = 12 + at
    (parent, parent_mib, parent_files) = owners[Int(child.parent) % owners.size]
    put("{parent}/task/{pid + 200}/children", "{pid} ")
    (mib, files) = match child.origin {
      :executed => (10 * (at + 2), pid)
      :forked => (10 * (at + 2), parent_files)
      :vforked | :ended => (parent_mib, parent_files)
    }

    contents = if child.origin is :ended { exited(parent) } else { status(parent, mib, files) }
    folder = put_threads(pid, parent, child.has_first_thread, contents)
    put("{folder}/smaps_rollup", rollup(mib / 2))
    if child.origin is :executed | :forked { owners.push((pid, mib, files)) }
  }

  expect read_descendants(10)?.pids().sorted() == owners.map(owner => owner.0)
  expect total_mib() == if owners.size == 1 { 10 } else { owners.sum(owner => owner.1 / 2) }
}
