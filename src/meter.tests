import ./fake_tree { FakeTree, Step }

// The process also has 7 bytes of file pages, which the kernel's mark includes.
fn process(pid: Int, in_ram: Size, highest: Size) -> ProcessMemory {
  ProcessMemory { pid, in_ram, swapped: 0, file_pages: 7, record: highest + 7 }
}

fn alone(in_ram: Size, highest: Size) -> Reading {
  Reading { total: in_ram, processes: [process(1, in_ram, highest)] }
}

test "a spike that no reading saw is found by the high-water mark" {
  var meter = Meter.new(alone(100, 100))
  expect meter.finish(alone(110, 400)) == Usage { before: 100, peak: 400, after: 110 }
}

test "an earlier job's mark isn't blamed on this one" {
  var meter = Meter.new(alone(100, 400))
  meter.add(alone(150, 400))
  expect meter.finish(alone(90, 400)) == Usage { before: 100, peak: 150, after: 90 }
}

test "a file that was mapped for a while isn't taken for a spike" {
  var meter = Meter.new(alone(100, 100))
  mapped = ProcessMemory { ..process(1, 100, 600), file_pages: 507 }
  meter.add(Reading { total: 100, processes: [mapped] })
  expect meter.finish(alone(100, 600)) == Usage { before: 100, peak: 100, after: 100 }
}

test "a new child's spike counts, but not what it shares with its parent" {
  forked = Reading { total: 101, processes: [process(1, 100, 100), process(2, 100, 130)] }
  var meter = Meter.new(alone(100, 100))
  expect meter.finish(forked) == Usage { before: 100, peak: 130, after: 101 }
}

test "a worker that dies leaves the peak that was seen" {
  var meter = Meter.new(alone(100, 100))
  meter.add(alone(700, 700))
  expect meter.finish(none) == Usage { before: 100, peak: 700, after: none }
}

test "a file that was mapped before the job isn't taken for a spike when it's unmapped" {
  mapped = ProcessMemory { ..process(1, 100, 600), file_pages: 507 }
  var meter = Meter.new(Reading { total: 100, processes: [mapped] })
  expect meter.finish(alone(102, 602)).peak == 102
}

test "a forked child that frees what it inherited hasn't grown the worker" {
  var meter = Meter.new(alone(300, 300))
  meter.add(Reading { total: 300, processes: [process(1, 300, 300), process(2, 300, 300)] })
  meter.add(Reading { total: 300, processes: [process(1, 300, 300), process(2, 0, 300)] })
  expect meter.finish(alone(300, 300)).peak == 300
}

test "an old mark isn't blamed on this job when one reading misses its process" {
  both = Reading { total: 110, processes: [process(1, 10, 10), process(2, 100, 900)] }
  var meter = Meter.new(both)
  meter.add(alone(10, 10))
  expect meter.finish(both).peak == 110
}

fn tree_after(steps: [Step]) -> FakeTree {
  var tree = FakeTree.new()
  for step in steps { tree.apply(step) }
  tree.begin_job()
  tree
}

test "whatever the processes do, the peak is no more than they held" (
  earlier: List<Step>,
  job: List<Step>,
) {
  var tree = tree_after(earlier), meter = Meter.new(tree.reading())
  for step in job {
    tree.apply(step)
    meter.add(tree.reading())
    expect tree.total() <= meter.peak <= tree.peak
  }
}

test "a spike that's a process's highest yet counts on top of all the others" (
  earlier: List<Step>,
  job: List<Step>,
  who: u8,
) {
  var tree = tree_after(earlier), meter = Meter.new(tree.reading())

  // A file that was unmapped can't be told from a spike of its size, so none is unmapped here.
  for step in job.filter(each => each.action is not :grow_and_unmap(_) | :exec) {
    tree.apply(step)
    meter.add(tree.reading())
  }

  before = tree.reading()
  tree.apply(Step { who, action: :spike(9) })
  after = tree.reading()
  meter.add(after)
  if after != before { expect meter.peak >= after.total + 9 }
}

test "processes that aren't added up aren't taken to hold more than they do" (
  earlier: List<Step>,
  job: List<(Step, Bool)>,
) {
  var tree = tree_after(earlier), meter = Meter.new(tree.reading())
  for (step, is_added_up) in job {
    tree.apply(step)
    if is_added_up {
      meter.add(tree.reading())
    } else {
      meter.add_listing(tree.reading().processes)
    }

    expect meter.peak <= tree.peak
  }
}

test "all that the processes take is seen without adding them up" (
  earlier: List<Step>,
  job: List<Step>,
) {
  var tree = tree_after(earlier), meter = Meter.new(tree.reading())
  for step in job.filter(each => each.action is :grow(_) | :fork | :map_file(_) | :swap_out) {
    tree.apply(step)
    meter.add_listing(tree.reading().processes)
  }

  expect meter.peak == tree.peak
}
