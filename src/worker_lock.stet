// The lock that lets only one worker exist for a state folder.
//
// Each worker is given the locked file, so the kernel keeps the lock until the last of its
// processes is gone, even if the wrapper is killed first.
import io

fn path_in(folder: Path) -> Path { "{folder}/worker.lock" }

// Returns none if an earlier worker still has the lock when `keep_waiting` returns false.
pub fn acquire(folder: Path, keep_waiting: fn() -> Bool) -> io.File? {
  file = io.open_to_write(path_in(folder), durable: false)
  loop {
    file.lock(0s) catch io.Error { reason: :busy, .. } {
      if keep_waiting() { continue }
      return none
    }

    return file
  }
}

// Whether there's a worker at this moment.
pub fn is_held(folder: Path) -> Bool {
  file = io.open(path_in(folder)) catch io.Error { reason: :missing, .. } { return false }
  file.lock(0s, shared: true) catch io.Error { reason: :busy, .. } { return true }
  false
}
