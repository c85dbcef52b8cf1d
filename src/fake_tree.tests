// A model of a worker's processes that follows each page, and so knows the true peak.
import ./procfs { ProcessMemory, Reading }

type Pages = Int where 1 <= it <= 9

// What one process does between two readings.
pub type Action =
  | grow(Pages)
  | shrink(Pages)
  | spike(Pages)  // It grows, and shrinks again.
  | rewrite       // It writes to all of its anonymous pages, and so shares none.
  | map_file(Pages)
  | grow_and_unmap(Pages)
  | make_shared(Pages)
  | touch_shared  // It maps the shared memory of all the others.
  | swap_out
  | swap_in
  | fork
  | fork_and_shrink(Pages)  // It's the child that shrinks.
  | exec
  | exit

// `who` chooses one of the processes.
pub data Step { who: u8, action: Action }

// The lists hold the numbers of pages. The first `swapped` anonymous ones aren't in RAM.
type Process {
  pid: Int,
  anonymous: List<Int> = [],
  shmem: List<Int> = [],
  swapped: Size = 0,
  file_pages: Size = 0,
  record: Size = 0,
}

fn Process.in_ram(self) -> Size { @anonymous.size + @shmem.size - @swapped }

pub type FakeTree { processes: List<Process>, last_number: Int, pub readonly peak: Size }

pub fn FakeTree.new() -> FakeTree {
  FakeTree { processes: [Process { pid: 0 }], last_number: 0, peak: 0 }
}

pub fn FakeTree.total(self) -> Size {
  Set.of(@processes.flat_map(process => process.anonymous + process.shmem)).size
}

pub fn FakeTree.begin_job(edit self) { @peak = @total() }

pub fn FakeTree.reading(self) -> Reading {
  processes = @processes.map(process => ProcessMemory {
    pid: process.pid,
    in_ram: process.in_ram(),
    shmem: process.shmem.size,
    swapped: process.swapped,
    file_pages: process.file_pages,
    record: process.record,
  })

  Reading { total: @total(), processes }
}

fn FakeTree.new_numbers(edit self, count: Size) -> List<Int> {
  first = @last_number + 1
  @last_number += count
  List.filled_by(count, at => first + at)
}

pub fn FakeTree.apply(edit self, step: Step) { @act(Int(step.who) % @processes.size, step.action) }

fn FakeTree.act(edit self, at: Int, action: Action) {
  was = copy @processes[at]
  match action {
    :grow(pages) => @processes[at].anonymous = was.anonymous + @new_numbers(pages)
    :shrink(pages) => {
      kept = max(was.anonymous.size - pages, 0)
      @processes[at].anonymous.truncate(kept)
      @processes[at].swapped = min(was.swapped, kept)
    }
    :spike(pages) => {
      @act(at, :grow(pages))
      @act(at, :shrink(pages))
    }
    :rewrite => @processes[at].anonymous = @new_numbers(was.anonymous.size)
    :map_file(pages) => @processes[at].file_pages += pages
    :grow_and_unmap(pages) => {
      @act(at, :grow(pages))
      @processes[at].file_pages = 0
    }
    :make_shared(pages) => @processes[at].shmem = was.shmem + @new_numbers(pages)
    :touch_shared => {
      @processes[at].shmem = Set.of(@processes.flat_map(process => copy process.shmem)).keys()
    }
    :swap_out => @processes[at].swapped = was.anonymous.size
    :swap_in => @processes[at].swapped = 0
    :fork => {
      pid = @new_numbers(1)[0]
      @processes.push(Process { pid, anonymous: was.anonymous, swapped: was.swapped })
    }
    :fork_and_shrink(pages) => {
      @act(at, :fork)
      @act(@processes.size - 1, :shrink(pages))
    }
    :exec => @processes[at] = Process { pid: was.pid }
    :exit => if @processes.size > 1 { _ = @processes.remove(at) }
  }

  @peak = max(@peak, @total())
  for edit process in @processes {
    process.record = max(process.record, process.in_ram() + process.file_pages)
  }
}
