import system { FakeDisk }
import ./fake_proc

with Fs, Disk, FileInfo, FileControl = FakeDisk.new()

fn put(pid: Int, parent: Int, group: Int, started: Int = 500) {
  Fs.files["/proc/{pid}/stat"] = fake_proc.stat(parent, group, started).bytes
}

fn end(pid: Int) { io.remove_tree("/proc/{pid}") }

fn boot(id: Str) { Fs.files["/proc/sys/kernel/random/boot_id"] = id.bytes }

// Process 11 is a launcher, 12 is the worker that it started, and 30 has nothing to do with them.
fn noted_worker() -> Roster {
  boot("first")
  put(11, parent: 10, group: 11)
  put(12, parent: 11, group: 11)
  put(30, parent: 1, group: 30)
  io.make_folders("state")
  var roster = Roster.open("state")
  roster.note([12, 11])
  roster
}

// Each call stands for a new run.
fn survivors() -> List<Int> {
  var roster = Roster.open("state")
  roster.find_survivors()
}

test "a worker that outlives its launcher is found until it ends" {
  _ = noted_worker()
  end(11)
  put(12, parent: 1, group: each(11, 12, 30))
  expect survivors() == [12]
  end(12)
  expect survivors() == []
}

test "a process that's cut off from the tree stays listed" {
  var roster = noted_worker()
  put(12, parent: 1, group: 30)
  roster.note([11])
  end(11)
  expect survivors() == [12]
}

test "a process that was never seen is found by its group" {
  var roster = noted_worker()
  for pid in [11, 12] { end(pid) }
  roster.note([11])
  put(13, parent: 1, group: each(11, 12))
  expect survivors() == [13]
}

test "a survivor's child is followed into a group of its own" {
  _ = noted_worker()
  end(11)
  put(13, parent: 12, group: 13)
  expect survivors() == [12, 13]
  end(12)
  put(13, parent: 1, group: 13)
  expect survivors() == [13]
}

test "a survivor's grandchild is found before its parent can exit" {
  _ = noted_worker()
  put(13, parent: 12, group: 13)
  put(14, parent: 13, group: 14)
  _ = survivors()
  for pid in [11, 12, 13] { end(pid) }
  put(14, parent: 1, group: 14)
  expect survivors() == [14]
}

test "a stranger with a reused ID isn't a survivor, and nor are its group or its children" {
  _ = noted_worker()
  end(12)
  put(11, parent: 1, group: 11, started: 900)
  put(13, parent: 11, group: 11, started: 901)
  expect survivors() == []
}

test "once a worker is gone, its IDs are forgotten" {
  _ = noted_worker()
  for pid in [11, 12] { end(pid) }
  expect survivors() == []
  put(13, parent: 1, group: 11)
  expect survivors() == []
}

test "nothing survives a new boot, whatever it left of the file" {
  _ = noted_worker()
  Disk.restart(each(0..6))
  boot("second")
  put(12, parent: 11, group: 11)
  expect survivors() == []
}

test "a list that couldn't be saved is saved the next time" {
  var roster = noted_worker()
  put(13, parent: 1, group: 13)
  Fs.denied = ["state/worker.processes"]
  expect roster.note([11, 12, 13]) fails io.Error { reason: :denied, .. }
  Fs.denied = []
  roster.note([11, 12, 13])
  expect survivors() == [11, 12, 13]
}
