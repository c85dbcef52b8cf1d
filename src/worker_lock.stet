// The lock that lets only one worker exist for a state folder.
//
// Each worker is given the locked file, so the kernel keeps the lock until the last of its
// processes is gone, even if the wrapper is killed first.
import io

fn path_in(folder: Path) -> Path { "{folder}/worker.lock" }

// Returns none if an earlier worker still has the lock after `wait`.
pub fn acquire(folder: Path, wait: Duration) -> io.File? {
  file = io.open_to_write(path_in(folder), durable: false)
  file.lock(wait) catch io.Error { reason: :busy, .. } { return none }
  file
}

// Whether there's a worker at this moment.
pub fn is_held(folder: Path) -> Bool {
  file = io.open(path_in(folder)) catch io.Error { reason: :missing, .. } { return false }
  file.lock(0s, shared: true) catch io.Error { reason: :busy, .. } { return true }
  false
}
